import system { FakeDisk }
import tasks
import ./sample { ferry }
import ./sketch { empty_ship }

with Fs, Disk, FileInfo, FileControl = FakeDisk.new()

test "a power cut during a save leaves the old plan or the new one" {
  var file = PlanFile.open("ship.json")
  file.save("ship.json", Ship.new())
  Disk.power_loss_after = each(0..8)
  var is_saved = true
  file.save("ship.json", ferry()) catch _ { is_saved = false }
  Disk.restart(each(0..4))
  found = PlanFile.open("ship.json").plan()
  expect found == ferry() or (found == Ship.new() and not is_saved)
}

test "a save that fails at any point doesn't stop the next one" {
  var file = PlanFile.open("ship.json")
  file.save("ship.json", Ship.new())
  Fs.failing_changes = [each(0..8)]
  file.save("ship.json", ferry()) catch _ {}
  Fs.failing_changes = []
  file.save("ship.json", Ship.new())
  expect PlanFile.open("ship.json").plan() == Ship.new()
}

test "of saves that race, one wins and the others are told that the file has changed" {
  plans = [empty_ship(["Lido"]), empty_ship(["Sun"]), empty_ship(["Sky"])]
  var first = PlanFile.open("ship.json")
  first.save("ship.json", Ship.new())
  are_saved = simulate(only: [], () => tasks.map(plans, plan => {
    var file = copy first
    file.save("ship.json", plan) catch io.Error { reason: :changed, .. } { return false }
    true
  }))

  expect are_saved.count(is_saved => is_saved) == 1
  expect PlanFile.open("ship.json").plan() == plans[are_saved.find(true) else panic("one won")]
}

test "of an export and a new plan that race for one file, only one is written" {
  empty = PlanFile.open("ship.json")
  are_written = simulate(only: [], () => tasks.map([true, false], is_save => {
    if is_save {
      var file = copy empty
      file.save("ship.json", ferry()) catch io.Error { reason: :changed, .. } { return false }
    } else {
      replace_unless_plan("ship.json", "wording") catch IsPlan(_) { return false }
    }

    true
  }))

  expect are_written.count(is_written => is_written) == 1
  expect io.read_text("ship.json") == if are_written[0] { ferry().to_json() } else { "wording" }
}

test "a plan that has a flaw isn't replaced either" {
  io.save("ship.json", `{"decks":[{"name":"A"},{"name":"a"}]}`)
  expect replace_unless_plan("ship.json", "wording") fails IsPlan {}
}
