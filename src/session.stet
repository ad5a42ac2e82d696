// Runs the editor on the terminal, and then ends the program without losing work.
import io
import screen_io { ScreenIo }
import system
import tasks
import terminal { Screen }
import unix { SignalKind }
import ./editor { Editor, Whereabouts }
import ./keyboard
import ./options { Options }
import ./stopping
import ./terminal_output { Output, Unwritten }

// How long a stalled terminal is waited for after a signal, once the plan is in a file.
const stalled_terminal_wait = 5s

// How long the terminal gets to show where the plan is, before Ctrl-C can clear that again.
const time_to_show = 100ms

// `interrupted` is Ctrl-C, or the end of the input.
type Cause = quit | interrupted | signal(SignalKind) | terminal_failed

// How the session ended. The steps of `run` fill this in.
data Ending { cause: Cause = :quit, whereabouts: Whereabouts = :own_file }

type Session { editor: Editor, ending: Ending = Ending {} }

// Returns the exit code. Every ending takes these steps, in this order:
// 1. The editor stops taking keys.
// 2. The work is saved or rescued. That comes before anything that waits for the terminal.
// 3. The terminal takes the last of the output, and the screen closes.
// 4. If the plan isn't in its own file, the user is told where it is.
// 5. The program exits. Until then, no signal that can be caught ends it.
pub fn run(take editor: Editor, options: Options) -> u8 {
  // However the view ends, the work is then saved or rescued.
  claim after Editor.run_view(_, _) returned _ { Editor.save_or_rescue called }

  // However the screen ends, work that no file would take is then printed.
  claim after Editor.save_or_rescue(left, _) returned whereabouts {
    whereabouts is not :stranded(_) or Console.print(left.app.draft.plan.to_json()) called
  }

  // The last steps are skipped only once the work is in a file.
  claim before tasks.Exit.quit(_) {
    any Editor.save_or_rescue(_, _) returned whereabouts { whereabouts is not :stranded(_) }
  }

  var session = Session { editor }
  stopping.despite_signals(() => with Signals = stopping.NoForcedExit {} {
    session.with_screen((edit it, screen) => with ScreenIo = screen.io(), Unwritten = Output {} {
      terminal_output.while_writing(() => {
        it.take_keys(options)
        it.ending.whereabouts = it.editor.save_or_rescue(options.plan.path())
        it.ending.wait_for_terminal()
      })
    })

    session.say_where_plan_is()
    session.ending.exit()
  })
}

// Takes over the terminal for these steps, and then puts it back.
fn Session.with_screen(edit self, steps: fn(edit Session, Screen)) {
  // In its normal mode, a terminal throws away the output that it hasn't shown at each Ctrl-C. So
  // the screen closes into this mode, which lasts until the program ends.
  _ = Terminal.set_input_mode(:no_echo)

  // At a signal, `full_screen` must neither cancel the save nor give it a time limit.
  (_, received) = terminal.full_screen(forever, screen => {
    tasks.uncanceled(forever, () => steps(edit self, screen))
  }) catch e {
    _ = io.report(1, "signs: can't use the terminal: {e}")
    @ending.cause = :terminal_failed
    return
  }

  if received is some(kind) and @ending.cause is not :signal(_) { @ending.cause = :signal(kind) }
}

// Returns once the user quits, the terminal closes or a signal comes.
fn Session.take_keys(edit self, options: Options) {
  signal = with keyboard.Waiting = keyboard.Backlog {}, ScreenIo = stopping.StoppableScreen {} {
    stopping.until_signal(() => tasks.cancel_when_with(edit self, keyboard.listen, (edit it) => {
      if it.editor.run_view(options) is :interrupted { it.ending.cause = :interrupted }
    }))
  }

  if signal is some(kind) { @ending.cause = :signal(kind) }
}

// After a signal, a terminal that has stalled isn't waited for long, unless the plan has to be
// printed there. The program then ends here, since closing the screen would wait for it too.
fn Ending.wait_for_terminal(self) {
  if @cause is :signal(_)
      and @whereabouts is not :stranded(_)
      and not terminal_output.finish(stalled_terminal_wait) {
    tasks.quit(@exit())
  }

  _ = terminal_output.finish()
}

// Says nothing if it's in its own file. A plan that's stranded is printed.
fn Session.say_where_plan_is(self) {
  claim if @ending.whereabouts is :stranded(_) {
    Console.print(@editor.app.draft.plan.to_json()) called
  }

  claim @ending.whereabouts is :own_file or io.report called

  message: LogLine = match @ending.whereabouts {
    :own_file => return
    :rescued(copy_name, reason) => "it's in {system.unquoted_line(copy_name)}: {reason}"
    :stranded(reason) => {
      Console.print(@editor.app.draft.plan.to_json())
      "it's printed above: {reason}"
    }
  }

  _ = io.report(1, "signs: can't save the plan, so {message}")
  _ = tasks.sleep(time_to_show)
}

// Returns the exit code. If a signal stopped the program, it exits by that signal once main has
// returned. This starts a grace period, so it comes last.
fn Ending.exit(self) -> u8 {
  if @cause is :signal(kind) { Signals.exit_with_signal(kind) }
  exit_code(@cause, @whereabouts)
}

// A shell reports Ctrl-C as 130.
table exit_code(cause: Cause, whereabouts: Whereabouts) -> u8 {
  :signal(kind) | _         => kind.exit_code()
  :quit         | :own_file => 0
  :interrupted  | :own_file => 130
  _             | _         => 1
}
