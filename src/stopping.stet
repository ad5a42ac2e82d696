// Lets a signal stop the editor at any time, but not end the program before its work is safe.
import screen_io { ScreenIo }
import sockets
import tasks
import unix { SignalKind }
import ./terminal_output
import ./keyboard

// Every signal that would end the program, and that it can catch.
const stop_signals: List<SignalKind> = SignalKind.all.filter(kind => {
  kind.can_be_received and not (kind is :winch | :cont | :tstp | :chld | :urg)
})

// Runs `f`, and meanwhile drops the signals that nothing inside it is waiting for.
pub fn despite_signals(f: fn() -> u8) -> u8 { sockets.receive_signals(stop_signals, _ => f()) }

// Runs `f`, and cancels it if a signal comes, with no grace period. Returns that signal.
pub fn until_signal(f: fn()) -> SignalKind? {
  sockets.receive_signals(stop_signals, signals => tasks.race(f, () => signals.next()).1)
}

// If `terminal.full_screen` catches SIGINT, one that follows another signal ends the program at
// once, whatever the grace period. Under this provider it leaves SIGINT to the functions above. It
// still has to see the others, or `kill` wouldn't end an editor that Ctrl-Z has suspended.
pub data NoForcedExit {}

pub NoForcedExit is Signals {
  forward open_queue, release, received, exit_with_signal

  fn catch(self, these: [SignalKind], mutes: Bool, ms: Int) -> Signals.catch {
    Signals.catch(these.filter(kind => kind != :int), mutes, ms)
  }
}

// A screen whose view ends soon after it's canceled, however many keys are waiting, and even if the
// terminal has stopped taking output.
pub data StoppableScreen {}

pub StoppableScreen is ScreenIo {
  forward size, palette, is_full_screen, hold, release, wait_for_resize

  fn read(self, max_bytes: Size) -> ScreenIo.read { keyboard.next_key(max_bytes) }

  fn write(self, text: Str) { terminal_output.send(text) }

  fn draw(self, text: Str) -> ScreenIo.draw {
    if not terminal_output.finish() { return :canceled }

    // Once it's sent it will be written, even if this is canceled.
    terminal_output.send(text)
    _ = terminal_output.finish()
    :done
  }

  fn suspend(self) -> ScreenIo.suspend {
    if terminal_output.finish() { ScreenIo.suspend() } else { :canceled }
  }
}
