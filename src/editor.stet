// The editor with its file. It runs the view, and saves the plan as the user works.
import io
import extra/term_ui as ui
import ./app { App }
import ./export
import ./options { Options }
import ./plan_file { PlanFile }
import ./ship { Ship }
import ./view

const save_delay = 500ms

// With the mouse off, a sign's wording can be selected and copied.
const screen_options = ui.Options { uses_mouse: false, uses_alt: false }

pub type Editor {
  pub readonly app: App,
  file: PlanFile,
  // The version of the draft that the file holds.
  saved_version: Size = 0,
}

// Where the last save left the plan. `reason` is why its own file wouldn't take it, and it's
// stranded if no other would either.
pub type Whereabouts =
  | own_file
  | rescued(copy_name: Text, reason: io.Error)
  | stranded(reason: io.Error)

// `file` has to hold `plan`.
pub fn Editor.new(take plan: Ship, take file: PlanFile) -> Editor {
  Editor { app: App.new(plan), file }
}

pub fn Editor.run_view(edit self, options: Options) -> ui.Ending {
  path = options.plan.path()
  ui.run(edit self, screen_options, (edit current, edit provider) => with ui.View = edit provider {
    view.show(edit current.app)
    current.autosave(path)
    if replace(edit current.app.wants_export, false) {
      current.app.notice = export.write(current.app, options)
    }
  })
}

fn Editor.is_saved(self) -> Bool { @saved_version == @app.draft.version }

fn Editor.save(edit self, path: Path) {
  claim if succeeds {
    @is_saved()
      and any PlanFile.save(_, _, saved) returned _ { identical(saved, @app.draft.plan.value) }
  }

  claim if fails { @saved_version == old @saved_version }
  claim identical(@app.draft, old @app.draft)

  @file.save(path, @app.draft.plan.value)
  @saved_version = @app.draft.version
  @app.save_failure = none
}

// A save that fails is tried again, and the user can work on meanwhile.
fn Editor.autosave(edit self, path: Path) {
  claim @saved_version == old @saved_version or Editor.save returned _

  if not @is_saved() and ui.every("save", save_delay) {
    @save(path) catch e {
      @app.save_failure = if e.reason is :changed {
        "another program changed the file. When you quit, your plan goes in unsaved-plans/."
      } else {
        "{e}"
      }
    }
  }
}

pub fn Editor.save_or_rescue(edit self, path: Path) -> Whereabouts {
  // Unsaved work ends up in the plan's file or in a rescued copy, or else is said to be stranded.
  spec work = old @app.draft.plan.value
  claim old @saved_version == old @app.draft.version
    or any PlanFile.save(_, _, saved) returned _ { identical(saved, work) }
    or any plan_file.rescue(rescued) returned _ { identical(rescued, work) }
    or result is :stranded(_)
  claim @is_saved() or result is not :own_file
  claim identical(@app.draft, old @app.draft)

  if @is_saved() { return :own_file }

  @save(path) catch reason {
    copy_name = plan_file.rescue(@app.draft.plan.value) catch _ { return :stranded(reason) }
    return :rescued(copy_name, reason)
  }

  :own_file
}
