// Writes to the terminal from a task of its own. A write that has begun can't be canceled, so the
// editor couldn't be stopped and saved if it were writing to a terminal that had stalled.
import screen_io { ScreenIo }
import tasks

const output_changed = tasks.Notify.new()

// What the terminal hasn't taken yet.
pub data Output { pieces: Deque<Text> = Deque() }

pub shared port Unwritten = Output { add, first, remove_first }

fn Output.add(edit self, text: Str) { @pieces.push_back(text) }

fn Output.first(self) -> Text? { @pieces.first() }

fn Output.remove_first(edit self) { _ = @pieces.pop_front() }

pub fn send(text: Str) {
  Unwritten.add(text)
  output_changed.wake_all()
}

// Waits until the terminal has taken all that was sent. Returns false if it gave up or was
// canceled.
pub fn finish(timeout: Duration = forever) -> Bool {
  output_changed.wait_until(timeout, () => Unwritten.first() is none)
}

// Runs `f`, and meanwhile writes whatever is sent.
pub fn while_writing(f: fn()) { tasks.cancel_when(f, keep_writing) }

fn keep_writing() {
  while output_changed.wait_for_item(() => Unwritten.first()) is :ok(text) {
    _ = ScreenIo.draw(text)
    Unwritten.remove_first()
    output_changed.wake_all()
  }
}
