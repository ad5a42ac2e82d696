// Reads keys as they're typed, and keeps them until the editor is ready for them.
import cores
import screen_io { ScreenIo }
import tasks
import extra/term_ui as ui
import extra/tui

const key_typed = tasks.Notify.new()

// A terminal sends Esc as the byte that also begins an arrow. This spelling can only mean Esc.
const escape = "\x1b[27u"

// Each key or paste that's waiting, as the bytes that stand for it.
pub data Backlog { keys: Deque<List<u8>> = Deque() }

pub locked port Waiting = Backlog { add, next }

fn Backlog.add(edit self, key: [u8]) { @keys.push_back(copy key) }

// A long paste comes out in pieces.
fn Backlog.next(edit self, max_bytes: Size) -> List<u8>? {
  var key = try @keys.pop_front()
  if key.size > max_bytes { @keys.push_front(key.split_off(max_bytes)) }
  key
}

// Answers as `ScreenIo.read` does, but with just one key, so that the editor can be stopped between
// any two.
pub fn next_key(max_bytes: Size) -> ScreenIo.read {
  if not tasks.yield_now() { return :canceled }
  :ok(key) = key_typed.wait_for_item(() => Waiting.next(max_bytes)) else return :canceled
  :bytes(key)
}

// Returns when the terminal closes or the task is canceled.
//
// Only the pauses between them tell Esc, [ and A from ↑. So keys are read on a core of their own,
// which no edit or save can hold up.
pub fn listen() {
  cores.each(2, core => if core == 1 { read_keys() })
}

fn read_keys() {
  var parser = tui.InputParser.new(ui.Options {}.max_paste_bytes)
  loop {
    match tasks.limit_waits(parser.next_timeout() else forever, () => Stdin.read(4096)) {
      :ok(bytes) => parser.push(bytes)
      :timed_out => parser.flush()
      :closed | :failed(_) | :canceled | :malformed => return
    }

    while parser.next_without_alt() is some(event) {
      match event {
        :key(:escape, :plain) => Waiting.add(escape)
        // The parser takes Esc and a quick [ or O for one key, if nothing that follows ends it.
        :key(:char(char), :alt) => {
          Waiting.add(escape)
          Waiting.add("{char}")
        }
        :key(_, _) => Waiting.add(parser.last_bytes())
        :paste(text) => Waiting.add("\x1b[200~{text}\x1b[201~")
        :mouse(_) | :focus_gained | :focus_lost | :answer(_, _) | :unknown(_) => {}
      }
    }

    key_typed.wake_all()
  }
}
