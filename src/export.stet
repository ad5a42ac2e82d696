// Writes the signs' wording to a file, but never over a plan.
import io
import ./app { App }
import ./options { Options }
import ./plan_file
import ./wording

// Returns what to tell the user.
pub fn write(state: App, options: options.Options) -> Text {
  claim before plan_file.replace_unless_plan(target, _) {
    last io.is_same_file(target, options.plan.path()) returned false
  }

  claim never uses files except [files.read, plan_file.replace_unless_plan]

  path: Path = if options.export is some(file) { file.path() } else { "signs.txt" }
  {
    if io.is_same_file(path, options.plan.path()) {
      return "Not exported: that would replace the plan. Name another file with --export."
    }

    schedule = wording.schedule(state.draft.plan.value, state.draft.survey.value)
    plan_file.replace_unless_plan(path, schedule)
  } catch e {
    return match e {
      plan_file.IsPlan(_) =>
        "Not exported: that would replace a plan. Name another file with --export."
      io.Error(problem) => "Not exported: {problem}"
    }
  }

  count = state.draft.survey.signage.signs.size
  "Wrote the wording of {count.with_noun("sign", "signs")} to {path.display()}."
}
