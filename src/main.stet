// signs PLAN
//
// Places direction signs on a ship's deck plans, and finds where a passenger is left guessing.
import cli
import io
import json
import screen_io { ScreenIo }
import system
import tasks
import terminal
import unix { SignalKind }
import extra/term_ui as ui
import ./app { App }
import ./terminal_output
import ./keyboard
import ./plan_file { PlanFile }
import ./sample
import ./ship { Ship }
import ./stopping
import ./survey { Survey }
import ./view
import ./wording

// Edits a ship's deck plans and direction signs. The file PLAN is made if it isn't there, and is
// saved as you work.
data Options {
  plan: cli.File,
  export: cli.File?,  // where the key e writes the signs' wording (default: signs.txt)
  print: Bool,        // print the signs' wording, and don't open the editor
  sample: Bool,       // start the new PLAN as a small ferry
}

Options is cli.Cli { plan as "PLAN" }

// How long a stalled terminal is waited for after a signal, once the plan is in a file.
const stalled_terminal_wait = 5s

// How long the terminal gets to show where the plan is, before Ctrl-C can clear that again.
const time_to_show = 100ms
const save_delay = 500ms

// With the mouse off, a sign's wording can be selected and copied.
const screen_options = ui.Options { uses_mouse: false, uses_alt: false }

// A file is written only by these, so nothing can go round the checks that they make.
claim never uses files except [files.read, plan_file.PlanFile.save, plan_file.rescue, export]

data Failure { message: LogLine }

// Why the last save failed, and where the plan was rescued to, if it could be.
data Mishap { reason: io.Error, copy_name: Text? }

type Editor {
  app: App,
  file: PlanFile,
  // The version of the draft that the file holds.
  saved_version: Size = 0,
  // These two are only set as the program ends.
  mishap: Mishap? = none,
  exit_code: u8 = 0,
}

fn open(options: Options) -> (Ship, PlanFile) {
  path = options.plan.path()
  var file = PlanFile.open(path) catch e { fail Failure { message: "can't read the plan: {e}" } }
  saved = file.plan() catch e {
    reason: LogLine = match e {
      json.Error(problem) => "{problem}"
      ship.Flaw(flaw) => "{flaw}"
    }

    fail Failure { message: "{options.plan} isn't a valid plan: {reason}" }
  }

  if saved is some(plan) {
    if options.sample {
      fail Failure { message: "{options.plan} is there already, so leave out --sample" }
    }

    return (plan, file)
  }

  if options.print and not options.sample { fail Failure { message: "there's no {options.plan}" } }

  // A new plan is saved at once, so that nobody draws a ship before learning that it can't be.
  plan = if options.sample { sample.ferry() } else { Ship.new() }
  file.save(path, plan) catch e { fail Failure { message: "can't create the plan: {e}" } }
  (plan, file)
}

fn Editor.is_saved(self) -> Bool { @saved_version == @app.draft.version }

fn Editor.save(edit self, path: Path) {
  claim if succeeds {
    @is_saved()
      and any PlanFile.save(_, _, saved) returned _ { identical(saved, @app.draft.plan.value) }
  }

  claim if fails { @saved_version == old @saved_version }
  claim identical(@app.draft, old @app.draft)

  @file.save(path, @app.draft.plan.value)
  @saved_version = @app.draft.version
  @app.save_failure = none
}

// A save that fails is tried again, and the user can work on meanwhile.
fn Editor.autosave(edit self, path: Path) {
  claim @saved_version == old @saved_version or Editor.save returned _

  if not @is_saved() and ui.every("save", save_delay) {
    @save(path) catch e {
      @app.save_failure = if e.reason is :changed {
        "another program changed the file. When you quit, your plan goes in unsaved-plans/."
      } else {
        "{e}"
      }
    }
  }
}

// Whether no file would take the plan.
fn Editor.is_stranded(self) -> Bool { @mishap is some(mishap) and mishap.copy_name is none }

fn Editor.save_or_rescue(edit self, path: Path) {
  // Unsaved work ends up in the plan's file or in a rescued copy, or else is left to be printed.
  spec work = old @app.draft.plan.value
  claim old @saved_version == old @app.draft.version
    or any PlanFile.save(_, _, saved) returned _ { identical(saved, work) }
    or any plan_file.rescue(rescued) returned _ { identical(rescued, work) }
    or @is_stranded()
  claim @is_saved() or @mishap is not none
  claim identical(@app.draft, old @app.draft)

  if @is_saved() { return }

  @save(path) catch reason {
    copy_name: Text? = plan_file.rescue(@app.draft.plan.value) catch _ { none }
    @mishap = Mishap { reason, copy_name }
  }
}

// Prints a plan that's stranded. If the plan isn't in its own file, this fails with where it is.
fn Editor.account_for_plan(self) {
  claim if @is_stranded() { Console.print(@app.draft.plan.to_json()) called }
  claim if succeeds { @mishap is none }

  Mishap { reason, copy_name } = @mishap else return
  if copy_name is some(name) {
    fail Failure {
      message: "can't save the plan, so it's in {system.unquoted_line(name)}: {reason}",
    }
  }

  Console.print(@app.draft.plan.to_json())
  fail Failure { message: "can't save the plan, so it's printed above: {reason}" }
}

// Returns what to tell the user.
fn export(state: App, options: Options) -> Text {
  claim before plan_file.replace_unless_plan(target, _) {
    last io.is_same_file(target, options.plan.path()) returned false
  }

  claim never uses files except [files.read, plan_file.replace_unless_plan]

  path: Path = if options.export is some(file) { file.path() } else { "signs.txt" }
  {
    if io.is_same_file(path, options.plan.path()) {
      return "Not exported: that would replace the plan. Name another file with --export."
    }

    schedule = wording.schedule(state.draft.plan.value, state.draft.survey.value)
    plan_file.replace_unless_plan(path, schedule)
  } catch e {
    return match e {
      plan_file.IsPlan(_) =>
        "Not exported: that would replace a plan. Name another file with --export."
      io.Error(problem) => "Not exported: {problem}"
    }
  }

  count = state.draft.survey.signage.signs.size
  "Wrote the wording of {count.with_noun("sign", "signs")} to {path.display()}."
}

fn Editor.run_view(edit self, options: Options) {
  path = options.plan.path()
  ending = ui.run(
    edit self,
    screen_options,
    (edit current, edit provider) => with ui.View = edit provider {
      view.show(edit current.app)
      current.autosave(path)
      if replace(edit current.app.wants_export, false) {
        current.app.notice = export(current.app, options)
      }
    },
  )

  if ending is :interrupted { @exit_code = 130 }  // as a shell reports Ctrl-C
}

// Runs the view until it ends, the terminal closes or a signal comes. Returns that signal.
fn run_until_stopped(edit editor: Editor, options: Options) -> SignalKind? {
  with keyboard.Waiting = keyboard.Backlog {}, ScreenIo = stopping.StoppableScreen {} {
    stopping.until_signal(() => {
      tasks.cancel_when_with(edit editor, keyboard.listen, (edit it) => it.run_view(options))
    })
  }
}

// The work is saved before the screen is closed, since closing it waits for the terminal.
fn edit_and_save(edit editor: Editor, options: Options) -> SignalKind? {
  claim before tasks.Exit.quit(_) {
    any Editor.save_or_rescue(left, _) returned _ { not left.is_stranded() }
  }

  signal = run_until_stopped(edit editor, options)
  editor.save_or_rescue(options.plan.path())
  if signal is some(kind)
      and not editor.is_stranded()
      and not terminal_output.finish(stalled_terminal_wait) {
    Signals.exit_with_signal(kind)
    tasks.quit(kind.exit_code())
  }

  _ = terminal_output.finish()
  signal
}

// Takes over the terminal, runs the editor, and then puts the terminal back. Returns the signal
// that came, if one did.
fn run_on_screen(edit editor: Editor, options: Options) -> SignalKind? {
  // However the view ends, the work is then saved or rescued.
  claim after Editor.run_view(_, _) returned _ { Editor.save_or_rescue called }

  // At a signal, `full_screen` must neither cancel the save nor give it a time limit.
  (stopped_by, received) = with Signals = stopping.NoForcedExit {} {
    terminal.full_screen(forever, screen => tasks.uncanceled(forever, () => {
      with ScreenIo = screen.io(), terminal_output.Unwritten = terminal_output.Output {} {
        tasks.cancel_when(() => edit_and_save(edit editor, options), terminal_output.keep_writing)
      }
    }))
  }

  stopped_by else received
}

fn edit_plan(edit editor: Editor, options: Options) -> u8 {
  // However the screen ends, work that no file would take is then printed.
  claim after Editor.save_or_rescue(left, _) returned _ {
    not left.is_stranded() or Console.print(left.app.draft.plan.to_json()) called
  }

  // In its normal mode, a terminal throws away the output that it hasn't shown at each Ctrl-C. So
  // the screen closes into this mode, which lasts until the program ends.
  _ = Terminal.set_input_mode(:no_echo)
  signal = run_on_screen(edit editor, options) catch e {
    editor.exit_code = io.report(1, "signs: can't use the terminal: {e}")
    none
  }

  editor.account_for_plan() catch failure {
    editor.exit_code = report(failure)
    _ = tasks.sleep(time_to_show)
  }

  // If a signal stopped the program, it exits by that signal once main has returned. This starts a
  // grace period, so it comes last.
  if signal is some(kind) { Signals.exit_with_signal(kind) }
  editor.exit_code
}

fn run(options: Options) -> u8 {
  (plan, file) = open(options)
  if options.print {
    io.write_stdout(wording.schedule(plan, Survey.new(plan))) catch e {
      fail Failure { message: "can't print the wording: {e}" }
    }

    return 0
  }

  var editor = Editor { app: App.new(plan), file }
  stopping.despite_signals(() => edit_plan(edit editor, options))
}

fn report(failure: Failure) -> u8 { io.report(1, "signs: {failure.message}") }

fn main() -> u8 {
  options = cli.read<Options>("signs") catch e { return cli.report(e) }
  run(options) catch failure { report(failure) }
}
