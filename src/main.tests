// These tests run the real main on a simulated machine. Waiting takes no time there.
import extra/tui
import server/scenarios {
  HostProcess, main_host, becomes_true, read_file, run_command, start_command, write_file,
}
import unix { SignalKind }
import ./screen { Desk }
import ./sketch { maze, shop_tee, stairwell, tee }

fn screen(process: HostProcess) -> Text {
  var pane = tui.Pane.new(80, 24, 0)
  _ = pane.push(process.terminal_output().bytes)
  pane.frame(0).text()
}

// Types the keys, and waits for the screen to show the text.
fn press(process: HostProcess, keys: Str, expected: Str) {
  process.type_text(keys)
  expect becomes_true(3s, () => screen(process).contains(expected))
}

fn start(arguments: Str) -> HostProcess {
  process = start_command(arguments, has_terminal: true)
  press(process, "", "Square")
  process
}

fn deck_names(path: Str) -> List<Text> {
  saved = Ship.from_json(read_file(path) else panic("there's no {path}")) catch _ {
    panic("{path} is damaged")
  }

  saved.decks.map(deck => deck.name)
}

// The ways to end the program. Each is a key, or else the signal of that name. The exit code is
// for a plan that's saved in its own file.
table Stop | key: Str? | exit_code: Int {
  q        | "q"       | 0
  ctrl_c   | "\x03"    | 130
  hup      | none      | 129
  int      | none      | 130
  quit     | none      | 131
  usr1     | none      | 138
  term     | none      | 143
}

fn send(process: HostProcess, stop: Stop) {
  if stop.key is some(key) {
    process.type_text(key)
  } else {
    process.signal(SignalKind.from_name(stop.name) else panic("it's a signal"))
  }
}

test "the plan is saved however the program ends, and is there the next time" with scenarios {
  stop = each(Stop.all)
  scenarios.run(main, autostart: false, () => {
    first = start("ship.json")
    press(first, "ALido\r", "Lido (2 of 2)")
    send(first, stop)
    expect first.wait_for_exit(10s) == stop.exit_code
    press(start("ship.json"), "]", "Lido (2 of 2)")
  })
}

test "a change is saved within a second, with the program still running" with scenarios {
  scenarios.run(main, autostart: false, () => {
    press(start("ship.json"), "ALido\r", "Lido (2 of 2)")
    expect becomes_true(1s, () => deck_names("ship.json") == ["Deck 1", "Lido"])
  })
}

test "a paste of any length is a name, and never commands" with scenarios {
  name = "Xé".repeat(each(1, 40_000))
  scenarios.run(main, autostart: false, () => {
    process = start("ship.json")
    process.type_text("\x1b[200~ALido\r\x1b[201~A\x1b[200~{name}\x1b[201~\rq")
    expect process.wait_for_exit(10s) == 0
    expect deck_names("ship.json") == ["Deck 1", name]
  })
}

test "copies that edit one plan at the same time all keep their work" with scenarios {
  scenarios.run(main, autostart: false, () => {
    (first, second, third) = (start("ship.json"), start("ship.json"), start("ship.json"))
    press(first, "ALido\r", "Lido (2 of 2)")
    expect becomes_true(1s, () => deck_names("ship.json").size == 2)
    press(second, "ASun\r", "Not saved: another program")
    press(third, "ASky\r", "Not saved: another program")
    for process in [second, third] {
      process.type_text("q")
      expect process.wait_for_exit(10s) == 1
    }

    expect deck_names("ship.json") == ["Deck 1", "Lido"]
    expect deck_names("unsaved-plans/1.json") == ["Deck 1", "Sun"]
    expect deck_names("unsaved-plans/2.json") == ["Deck 1", "Sky"]
  })
}

test "of copies that save at the same moment, one has the file and the rest are rescued"
    with scenarios {
  scenarios.run(main, autostart: false, () => {
    names = ["Lido", "Sun", "Sky"]
    copies = [start("ship.json"), start("ship.json"), start("ship.json")]
    codes = simulate(only: [], () => {
      for index, process in copies { process.type_text("A{names[index]}\rq") }
      copies.map(process => process.wait_for_exit(10m))
    })

    expect codes.count(code => code == 0) == 1 and codes.count(code => code == 1) == 2
    kept =
      ["ship.json", "unsaved-plans/1.json", "unsaved-plans/2.json"].map(path => deck_names(path)[1])
    expect kept.sorted() == ["Lido", "Sky", "Sun"]
    expect codes[names.find(kept[0]) else panic("it's one of them")] == 0
  })
}

test "an undo, a redo, and a change in place of an undone one are each saved" with scenarios {
  scenarios.run(main, autostart: false, () => {
    process = start("ship.json")
    for (keys, top_deck) in [
      ("ALido\r", "Lido"),
      ("u", "Deck 1"),
      ("U", "Lido"),
      ("uASun\r", "Sun"),
    ] {
      process.type_text(keys)
      expect becomes_true(1s, () => deck_names("ship.json").last() == top_deck)
    }
  })
}

test "groups are edited, undone, saved and printed" with scenarios {
  scenarios.run(main, autostart: false, () => {
    write_file("tee.json", tee(2).to_json())
    process = start("tee.json")
    press(process, "llkkg\x15food\r", "● Cafe, in Food")
    press(process, "kd\x15Diner\r", "● Diner, in Food")
    press(process, "jg\x15\r", "5 of 6 walks guided")
    press(process, "jj", "← Food")
    expect screen(process).contains("→ Sport")
    press(process, "u", "6 of 6 walks guided")
    process.type_text("q")
    expect process.wait_for_exit(10s) == 0

    press(start("tee.json"), "", "6 of 6 walks guided")
    expect run_command("tee.json --print").stdout.ends_with("""
        ← Food
        → Sport

      Group Food:
        Bar (Main)
        Cafe (Main)
        Diner (Main)

      Group Sport:
        Gym (Main)
        Pool (Main)
        Spa (Main)

      """)
  })
}

test "a plan that can't be saved is rescued however the program ends" with scenarios {
  stop = each(Stop.all)
  scenarios.run(main, autostart: false, () => {
    process = start("ship.json")
    write_file("ship.json", "someone else's")
    press(process, "ALido\r", "Not saved: another program")
    send(process, stop)
    expect process.wait_for_exit(10s) == if stop.key is none { stop.exit_code } else { 1 }
    expect read_file("ship.json") == "someone else's"
    expect deck_names("unsaved-plans/1.json") == ["Deck 1", "Lido"]
  })
}

test "a plan whose folder has gone is rescued, and isn't printed" with scenarios {
  scenarios.run(main, autostart: false, () => {
    write_file("plans/ship.json", shop_tee().to_json())
    process = start("plans/ship.json")
    main_host().edit_disk(disk => {
      _ = (disk.files.swap_remove("plans/ship.json"), disk.folders.swap_remove("plans"))
    })

    write_file("plans", "")
    press(process, "d\x15Sickbay\r", "Not saved")
    expect not screen(process).contains("another program")
    process.type_text("q")
    expect process.wait_for_exit(10s) == 1
    expect read_file("unsaved-plans/1.json") == shop_tee().to_json().replace("Shop", "Sickbay")
    said = process.terminal_output() + process.stderr()
    expect said.contains("it's in unsaved-plans/1.json") and not said.contains(`"decks"`)
  })
}

test "a plan that can't be read isn't taken for a new one" with scenarios {
  scenarios.run(main, autostart: false, () => {
    write_file("ship.json", sample.ferry().to_json())
    main_host().edit_disk(disk => disk.denied = ["ship.json"])
    refused = run_command("ship.json")
    expect refused.exit_code == 1 and refused.stderr.contains("can't read the plan")
    main_host().edit_disk(disk => disk.denied = [])
    expect read_file("ship.json") == sample.ferry().to_json()
  })
}

test "a full disk is reported, and the plan is saved once there's room" with scenarios {
  scenarios.run(main, autostart: false, () => {
    process = start("ship.json")
    main_host().edit_disk(disk => disk.free_bytes = 0)
    press(process, "ALido\r", "Not saved")
    main_host().edit_disk(disk => disk.free_bytes = 1_000_000)
    expect becomes_true(2s, () => not screen(process).contains("Not saved"))
    expect deck_names("ship.json") == ["Deck 1", "Lido"]
  })
}

test "a plan that can't be saved anywhere is printed" with scenarios {
  scenarios.run(main, autostart: false, () => {
    process = start("ship.json")
    main_host().edit_disk(disk => disk.free_bytes = 0)
    process.type_text("ALido\rq")
    expect process.wait_for_exit(10s) == 1
    expect process.terminal_output().contains(`"name": "Lido"`)
  })
}

test "a file that's damaged, or that --sample would replace, is left alone" with scenarios {
  scenarios.run(main, autostart: false, () => {
    write_file("notes.txt", "hello")
    damaged = run_command("notes.txt")
    expect damaged.exit_code == 1 and damaged.stderr.contains("isn't a valid plan")
    expect read_file("notes.txt") == "hello"

    write_file("ship.json", Ship.new().to_json())
    expect run_command("ship.json --sample").stderr.contains("leave out --sample")
    expect deck_names("ship.json") == ["Deck 1"]
  })
}

test "it says so if there's no terminal, or nowhere to keep the plan" with scenarios {
  scenarios.run(main, autostart: false, () => {
    piped = run_command("ship.json")
    expect piped.exit_code == 1 and piped.stderr.contains("can't use the terminal")
    expect run_command("nowhere/ship.json").stderr.contains("can't create the plan")
  })
}

test "e exports what --print prints, with the latest change in it" with scenarios {
  (arguments, exported) = each(("", "signs.txt"), ("--export out.txt", "out.txt"))
  scenarios.run(main, autostart: false, () => {
    process = start("ferry.json --sample {arguments}")
    press(process, "ns\re", "Wrote the wording of 7 signs to {exported}.")
    process.type_text("q")
    expect process.wait_for_exit(10s) == 0
    printed = run_command("ferry.json --print")
    expect printed.exit_code == 0 and read_file(exported) == printed.stdout
    expect printed.stdout.contains("Promenade, square 6,4, facing forward, holds 4 lines:")
  })
}

test "the ferry's worst gap is closed and exported as README.md shows" with scenarios {
  scenarios.run(main, autostart: false, () => {
    process = start("ferry.json --sample")
    press(process, "n", "Gap 1 of 8. s and then Enter hangs a sign facing forward.")
    press(process, "s\r", "5 of 19 walks guided all the way, guessing at 5 junctions")
    press(process, "e", "Wrote the wording of 7 signs to signs.txt.")
    expect read_file("signs.txt") is some(exported) and exported.contains("""
      Promenade, square 6,4, facing forward, holds 4 lines:
        ↑ Restaurant
        ← Toilets
        → Muster A


      """)
  })
}

test "an export never replaces the plan, and says if it fails" with scenarios {
  scenarios.run(main, autostart: false, () => {
    press(start("signs.txt"), "e", "would replace the plan")
    press(start("signs.txt --export nowhere/out.txt"), "e", "Not exported")
    expect deck_names("signs.txt") == ["Deck 1"]
  })
}

test "an export doesn't replace the plan under another name for it" with scenarios {
  name = each("ship.json", "./ship.json", "plans/../ship.json")
  scenarios.run(main, autostart: false, () => {
    write_file("plans/notes.txt", "")
    press(start("ship.json --export {name}"), "e", "would replace the plan")
    expect deck_names("ship.json") == ["Deck 1"]
  })
}

test "an export doesn't replace another ship's plan" with scenarios {
  scenarios.run(main, autostart: false, () => {
    write_file("ferry.json", sample.ferry().to_json())
    press(start("ship.json --export ferry.json"), "e", "Not exported: that would replace a plan.")
    expect read_file("ferry.json") == sample.ferry().to_json()
  })
}

test "an export replaces any file but a plan, whoever has that open" (
  seed: u64,
  other_text: Text?,
  is_open: Bool,
  has_option: Bool,
) with scenarios {
  (path, option) = if has_option {
    ("old/out", "--export old/../old/out")
  } else {
    ("signs.txt", "")
  }

  contents = other_text else maze(seed).to_json()
  scenarios.run(main, autostart: false, () => {
    write_file(path, contents)
    if is_open and other_text is none { _ = start(path) }
    process = start("ferry.json --sample {option}")
    process.type_text("eq")
    expect process.wait_for_exit(10s) == 0
    exported = run_command("ferry.json --print").stdout
    expect read_file(path) == if other_text is none { contents } else { exported }
  })
}

test "--print doesn't make a plan that's missing" with scenarios {
  scenarios.run(main, autostart: false, () => {
    expect run_command("ship.json --print").exit_code == 1 and read_file("ship.json") is none
  })
}

test "--print makes the sample that it's asked for, and ignores --export" with scenarios {
  scenarios.run(main, autostart: false, () => {
    first = run_command("ferry.json --sample --print")
    expect first.exit_code == 0 and read_file("ferry.json") == sample.ferry().to_json()
    expect first.stdout.lines()[0]
      == "6 signs. 3 of 19 walks guided all the way, guessing at 6 junctions."
    expect run_command("ferry.json --print --export out.txt") == first
    expect read_file("out.txt") is none
  })
}

// Each stop, with the pause before it in hundredths of a second.
type Stops = List<(u8, Stop)> where it.size <= 6

test "whatever keys or signals stop it, and however slow the disk, what the screen has shown is kept" (
  first: Stop,
  later: Stops,
  slowness: u8,
  is_changed: Bool,
) with scenarios {
  scenarios.run(main, autostart: false, () => {
    process = start("ship.json")
    if is_changed { write_file("ship.json", "someone else's") }
    scenarios.set_disk_fault(:slow(20ms * Int(slowness)), optional: true)
    press(process, "ALido\r", "Lido (2 of 2)")
    send(process, first)
    for (pause, stop) in later {
      scenarios.wait(10ms * Int(pause))
      send(process, stop)
    }

    expect process.wait_for_exit(1h) is not none
    scenarios.set_disk_fault(:ok)
    kept_in = if is_changed { "unsaved-plans/1.json" } else { "ship.json" }
    expect deck_names(kept_in) == ["Deck 1", "Lido"]
    said = process.terminal_output() + process.stderr()
    expect said.contains("it's in unsaved-plans/1.json") == is_changed
  })
}

// Keys that can begin an escape sequence, carry one on or end one, and some that edit the plan.
table Key     | bytes: Str {
  escape      | "\x1b"
  deck_down   | "["
  deck_up     | "]"
  capital_o   | "O"
  add_above   | "A"
  add_below   | "B"
  destination | "d"
  two         | "2"
  space       | " "
  enter       | "\r"
  left        | "\x1b[D"
}

// Each key, and whether Esc is typed before it.
type Typing = List<(Bool, Key)> where it.size <= 20

test "keys that are typed separately do the same while the editor is held up" (typing: Typing)
    with scenarios {
  var keys = List<Key>()
  for (follows_escape, key) in typing {
    if follows_escape { keys.push(:escape) }
    keys.push(key)
  }

  // The last keys leave a mark that shows where the cursor is, and whether it's drawing.
  keys.extend([:enter, :left, :destination, :two, :enter, :escape])
  var caught_up = Desk.new(Ship.new())
  _ = caught_up.press("ALido\r ")
  for key in keys { _ = caught_up.press(key.bytes) }

  scenarios.run(main, autostart: false, () => {
    process = start("ship.json")
    scenarios.set_disk_fault(:stalled("ship.json"))
    process.type_text("ALido\r ")
    scenarios.wait(1s)
    for key in keys {
      process.type_text(key.bytes)
      scenarios.wait(100ms)
    }

    scenarios.set_disk_fault(:ok)
    process.type_text("q")
    expect process.wait_for_exit(1h) == 0
    expect read_file("ship.json") == caught_up.plan().to_json()
  })
}

test "Alt with a key counts as Esc and then that key" with scenarios {
  (key, expected) = each(("[", "Main (1 of 3)"), ("]", "Top (3 of 3)"), ("O", "Upper (2 of 3)"))
  scenarios.run(main, autostart: false, () => {
    write_file("ship.json", stairwell().to_json())
    process = start("ship.json")
    press(process, "] ", "Drawing")
    press(process, "\x1b{key}", "Space draw")
    expect becomes_true(1s, () => screen(process).contains(expected))
  })
}
