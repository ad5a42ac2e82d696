// Keeps a plan in its file.
import file_changes { Snapshot }
import io
import ./ship { Ship }

// What the file held when it was last read or written.
pub type PlanFile { contents: Frozen<Snapshot> }

pub fn PlanFile.open(path: Path) -> PlanFile {
  PlanFile { contents: Frozen.of(file_changes.snapshot(path)) }
}

// Returns none if there was no such file, and fails as `Ship.from_json` does.
pub fn PlanFile.plan(self) -> Ship? { Ship.from_json(try @contents.bytes) }

// Fails with `:changed`, and writes nothing, if someone else has changed the file.
pub fn PlanFile.save(edit self, path: Path, plan: Ship) {
  claim never uses files except [files.read, Snapshot.replace_if_unchanged]
  claim if succeeds { Snapshot.replace_if_unchanged returned _ }

  // It's this plan that's written, and only over what was last read or written.
  claim before Snapshot.replace_if_unchanged(expected, target, written, _) {
    expected.bytes == old @contents.bytes and target == path and written == plan.to_json().bytes
  }

  bytes = plan.to_json().into_bytes()
  @contents.value.replace_if_unchanged(path, bytes) catch e {
    // A save can fail after its bytes are in place, and the next mustn't take them for someone
    // else's.
    current = file_changes.snapshot(path) catch _ { fail e }
    if current.bytes == bytes { @contents = Frozen.of(current) }
    fail e
  }

  @contents = Frozen.of(Snapshot { bytes })
}

// Saves a plan that its own file won't take under a name that's free, and returns that name.
pub fn rescue(plan: Ship) -> Text {
  claim never uses files except [io.make_folders, io.save_new]
  claim if succeeds { io.save_new returned _ }
  claim before io.save_new(_, written) { written == plan.to_json().bytes }

  io.make_folders("unsaved-plans")
  var number = 0
  loop {
    number += 1
    io.save_new(
      "unsaved-plans/{number}.json",
      plan.to_json(),
    ) catch io.Error { reason: :exists, .. } {
      continue
    }

    return "unsaved-plans/{number}.json"
  }
}

pub data IsPlan {}

// Fails with IsPlan, and writes nothing, if the file holds any ship's plan. It takes turns with
// `PlanFile.save`, so a plan can't arrive between the look and the write.
pub fn replace_unless_plan(path: Path, text: Str) {
  claim never uses files except [io.update]
  claim before io.update(target, _, _, _) { target == path }

  io.update(path, had => {
    if had is some(bytes) and is_plan(bytes) { fail IsPlan {} }
    copy text.bytes
  })
}

// A plan that has a flaw is still somebody's work.
fn is_plan(bytes: [u8]) -> Bool {
  _ = Ship.from_json(bytes) catch e { return e is ship.Flaw(_) }
  true
}
