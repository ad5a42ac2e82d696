// signs PLAN
//
// Places direction signs on a ship's deck plans, and finds where a passenger is left guessing.
import cli
import io
import json
import ./editor { Editor }
import ./export
import ./options { Options }
import ./plan_file { PlanFile }
import ./sample
import ./session
import ./ship { Ship }
import ./survey { Survey }
import ./wording

// A file is written only by these, so nothing can go round the checks that they make.
claim never uses files except [files.read, plan_file.PlanFile.save, plan_file.rescue, export.write]

data Failure { message: LogLine }

fn open(options: Options) -> (Ship, PlanFile) {
  path = options.plan.path()
  var file = PlanFile.open(path) catch e { fail Failure { message: "can't read the plan: {e}" } }
  saved = file.plan() catch e {
    reason: LogLine = match e {
      json.Error(problem) => "{problem}"
      ship.Flaw(flaw) => "{flaw}"
    }

    fail Failure { message: "{options.plan} isn't a valid plan: {reason}" }
  }

  if saved is some(plan) {
    if options.sample {
      fail Failure { message: "{options.plan} is there already, so leave out --sample" }
    }

    return (plan, file)
  }

  if options.print and not options.sample { fail Failure { message: "there's no {options.plan}" } }

  // A new plan is saved at once, so that nobody draws a ship before learning that it can't be.
  plan = if options.sample { sample.ferry() } else { Ship.new() }
  file.save(path, plan) catch e { fail Failure { message: "can't create the plan: {e}" } }
  (plan, file)
}

fn print_or_edit(options: Options) -> u8 {
  (plan, file) = open(options)
  if options.print {
    io.write_stdout(wording.schedule(plan, Survey.new(plan))) catch e {
      fail Failure { message: "can't print the wording: {e}" }
    }

    return 0
  }

  session.run(Editor.new(plan, file), options)
}

fn main() -> u8 {
  options = cli.read<Options>("signs") catch e { return cli.report(e) }
  print_or_edit(options) catch failure { io.report(1, "signs: {failure.message}") }
}
