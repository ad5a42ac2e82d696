import ./compass { BySide }
import ./deck { LineCount, Start }
import ./model
import ./sample { draw, ferry }
import ./screen { Desk, desk_after, screen_after }
import ./ship { Ship, Spot }
import ./sketch { at, crossroads, empty_ship, shop_tee, stairwell, tee }
import ./wording

test "arrows and letters move the cursor, and brackets change deck" {
  expect desk_after(ferry(), "\x1b[C\x1b[C\x1b[B\x1b[Dljk]").state.cursor == at(3, 3, 1)
  expect screen_after(ferry(), "]]]").contains("This is the top deck.")
  expect not screen_after(ferry(), "]]]l").contains("This is the top deck.")
}

test "Page Up and Page Down change deck too" {
  (up, down) = ("\x1b[5~", "\x1b[6~")
  expect screen_after(stairwell(), up).contains("Upper (2 of 3)")
  expect screen_after(stairwell(), up.repeat(2)).contains("Top (3 of 3)")
  expect screen_after(stairwell(), up.repeat(3)).contains("This is the top deck.")
  expect screen_after(stairwell(), up.repeat(3) + down).contains("Upper (2 of 3)")
}

test "the map scrolls to follow the cursor" {
  expect screen_after(ferry(), "").contains("Gangway")
  expect not screen_after(ferry(), "l".repeat(30)).contains("Gangway")
}

test "n visits each gap in turn, and says who is guessing there" {
  gaps = App.new(ferry()).draft.survey.gaps
  for count in 1..=gaps.size + 1 {
    desk = desk_after(ferry(), "n".repeat(count))
    gap = gaps[(count - 1) % gaps.size]
    expect desk.state.cursor == gap.spot and desk.state.side == gap.from
  }

  expect screen_after(crossroads(), "n").contains("3 walks to Bar, Gym, Spa")
}

test "the panel shows a sign's wording, and Tab shows the next sign" {
  var plan = crossroads()
  plan.apply(:set_sign(at(0, 0), :aft, 3))
  plan.apply(:set_sign(at(0, 0), :fore, 3))
  expect screen_after(plan, "ll").contains("← Bar")
  expect screen_after(plan, "ll\t").contains("→ Bar")
}

fn plan_after(plan: Ship, keys: Str) -> Ship { desk_after(plan, keys).plan() }

test "moving draws a corridor between two presses of Space" {
  var expected = Ship.new()
  draw(edit expected, at(2, 4), "ffs")
  expect plan_after(Ship.new(), "l llj hh") == expected
}

test "stairs take the cursor with them, and Enter carries on the same stairwell" {
  var expected = empty_ship(["A", "B", "C"])
  for level in 0..2 { expected.apply(:draw_stairs(at(1, 4, level), :port, :up)) }
  desk = desk_after(empty_ship(["A", "B", "C"]), ">k>\r>")
  expect desk.plan() == expected and desk.state.cursor == at(1, 4, 2)
  expect desk.screen.contains("Stairs to A, B")
    and desk.screen.contains("There's no deck to go up to.")
}

test "a corridor stops at stairs, and says why" {
  desk = desk_after(empty_ship(["A", "B"]), ">l l")
  expect desk.state.cursor == at(1, 4, 1) and desk.screen.contains("There are stairs in the way.")
}

test "c cuts one side, x erases a square, and Esc cancels" {
  expect screen_after(crossroads(), "llck").contains("1 with no route")
  expect screen_after(crossroads(), "llx").contains("3 with no route")
  expect plan_after(crossroads(), "llc\x1bk") == crossroads()
}

test "undo takes the cursor to what it puts back" {
  desk = desk_after(crossroads(), "llxjjju")
  expect desk.plan() == crossroads() and desk.state.cursor == at(0, 0)
  expect plan_after(crossroads(), "llxuU") == plan_after(crossroads(), "llx")
}

test "there's nothing to undo or redo at first, and Delete is an erase that can be undone" {
  expect screen_after(shop_tee(), "u").contains("There's nothing to undo.")
  expect screen_after(shop_tee(), "uU").contains("There's nothing to redo.")
  expect screen_after(shop_tee(), "uUllk\x1b[3~").contains("1 of 1 walk guided all the way")
  expect screen_after(shop_tee(), "uUllk\x1b[3~u").contains("2 of 2 walks guided all the way")
}

const clear_name = "\x15"

test "a destination and a start are named, and a blank name removes them" {
  desk = desk_after(Ship.new(), "oGangway\rl ll d  Quiet room \r")
  expect desk.state.square().destination == "Quiet room"
  expect desk.screen.contains("1 of 1 walk guided all the way")
  expect screen_after(desk.plan(), "").contains("○ Gangway, looking forward")
  expect screen_after(desk.plan(), "o{clear_name}\r").contains("No walks yet")
  expect screen_after(desk.plan(), "lld{clear_name}\r").contains("No walks yet")
}

test "a new start is offered the name of the destination that's there" {
  expect desk_after(shop_tee(), "llko").state.typed_name == "Bar"
  expect screen_after(shop_tee(), "llko\r\r")
    .contains("2 of 4 walks guided all the way, guessing at 1 junction")
}

test "naming a place doesn't stop the corridor that's being drawn, but Esc does" {
  expect plan_after(Ship.new(), " ldBar\rl\x1bll") == plan_after(Ship.new(), " ll hdBar\r")
}

test "i changes a destination's importance, which it keeps when it's renamed" {
  expect screen_after(crossroads(), "llki").contains("● Bar (busy)")
  expect screen_after(crossroads(), "llkiid{clear_name}Pub\r").contains("● Pub (vital)")
  expect plan_after(crossroads(), "llkiid{clear_name}Gym\r").importance_of("Gym") == :normal
  expect plan_after(crossroads(), "llkiii").importance_of("Bar") == :normal
}

test "a vital destination that's moved onto a busy one's square stays vital" {
  expect screen_after(crossroads(), "llkiid{clear_name}\rjllid{clear_name}Bar\r")
    .contains("● Bar (vital)")
}

test "two destinations that swap squares keep their importance, if the door is cleared first" {
  half_swapped = "llkiijlld{clear_name}Bar\rhhk"
  plan = plan_after(crossroads(), "{half_swapped}d{clear_name}\rdGym\r")
  expect plan.importance_of("Bar") == :vital and plan.importance_of("Gym") == :normal
  expect screen_after(crossroads(), "{half_swapped}d{clear_name}Gym\r").contains("Gym is vital")
}

// These keys go from the T's start to the Cafe.
const to_cafe = "llkk"

test "g asks for a destination's group, which the panel shows, and a blank answer takes it out" {
  expect screen_after(crossroads(), "llkigFood\r").contains("● Bar (busy), in Food")
  expect desk_after(tee(2), "{to_cafe}g").state.typed_name == "Food"
  expect plan_after(tee(2), "{to_cafe}g{clear_name}\r").group_of("Cafe") is none
  expect plan_after(tee(2), "{to_cafe}g{clear_name}\ru") == tee(2)
  expect plan_after(tee(2), "{to_cafe}g{clear_name}\ruU").group_of("Cafe") is none
  expect plan_after(tee(2), "{to_cafe}g{clear_name}food\r") == tee(2)
  expect plan_after(tee(2), "{to_cafe}gx\x1b") == tee(2)

  desk = desk_after(tee(2), "g")
  expect desk.state.mode is :editing and desk.screen.contains("There's no destination here.")
}

test "a name that a group and a destination would share is refused, with the reason" {
  (keys, name) = each(
    ("g{clear_name}gym\r", "gym"),
    ("d{clear_name}SPORT\r", "Sport"),
    ("d{clear_name}Food\r", "Food"),
    ("hdSPORT\r", "Sport"),
  )
  desk = desk_after(tee(2), to_cafe + keys)
  expect desk.screen.contains("A group and a destination can't both be called {name}.")
  expect desk.plan() == tee(2) and desk.state.mode is :asking_name(_)
}

test "a destination keeps its group when it's renamed or moved" {
  expect screen_after(tee(2), "{to_cafe}kd{clear_name}Diner\r").contains("● Diner, in Food")
  expect screen_after(tee(2), "{to_cafe}xjjjd{clear_name}\rdCafe\r").contains("● Cafe, in Food")
  expect screen_after(tee(2), "{to_cafe}xjjjd{clear_name}Cafe\r").contains("● Cafe, in Sport")
}

// All that's exported after the first sign's heading, with a slash between the lines.
fn exported(desk: Desk) -> Text {
  schedule = wording.schedule(desk.plan(), desk.state.draft.survey.value)
  lines = schedule.cut_text("holds 4 lines:").1 else panic("there's a sign")
  lines.lines().map(line => line.trim()).filter(line => line != "").join(" / ")
}

fn rename(name: Str) -> Text { "d{clear_name}{name}\r" }

test "a destination with two doors keeps its importance and group as each is renamed" {
  plan = plan_after(shop_tee(), "{rename("Muster A")}iigSafety\rldMuster A\r")
  desk = desk_after(plan, rename("Muster 1"))
  expect desk.screen.contains("Muster 1 is vital, in Safety.")
  expect exported(desk).starts_with("← Bar / → Gym / ↓ Muster A / ↓ Muster 1 / Group")

  both = "{rename("Muster 1")}l{rename("Muster 1")}"
  expect exported(desk_after(plan, both))
    == "← Bar / → Gym / ↓ Muster 1 / Group Safety: / Muster 1 (Main)"
  expect exported(desk_after(plan, "{both}uu")).starts_with("← Bar / → Gym / ↓ Muster A / Group")
  expect plan_after(plan, "{both}uu") == plan
}

test "a name that was once busy is vital when it's typed over a vital destination" {
  desk = desk_after(shop_tee(), "{rename("Muster A")}iillki{rename("Pub")}jhh{rename("Bar")}")
  expect desk.screen.contains("Bar is vital, in no group.")
  expect exported(desk) == "← Pub / → Gym / ↓ Bar"
}

test "an old name gets its old group back only on a square that has no destination" {
  renamed = "gFood\r{rename("Pub")}g{clear_name}Drinks\r{rename("Shop")}"
  expect screen_after(shop_tee(), renamed).contains("Shop is normal, in Drinks.")
  moved = "{renamed}ii{rename("")}ldShop\r"
  expect screen_after(shop_tee(), moved).contains("● Shop (vital), in Drinks")
  expect screen_after(shop_tee(), "{moved}{rename("")}lk{rename("Shop")}")
    .contains("Shop is vital, in no group.")
}

test "a rename isn't refused for the sake of an old group that the name is leaving" {
  keys = "gFood\r{rename("")}ldFood\rlk{rename("Shop")}"
  expect screen_after(shop_tee(), keys).contains("Shop is normal, in no group.")
}

test "a name that can't be seen is refused, and the question stays open" {
  (key, name) = each(("d", "\u{200b}"), ("g", "\u{200b} \u{2060}"), ("R", "\u{200b} \u{2060}"))
  desk = desk_after(shop_tee(), "llk{key}{clear_name}{name}\r")
  expect desk.screen.contains("A name needs something that can be seen")
    and desk.state.mode is :asking_name(_)
  expect desk.plan() == shop_tee() and exported(desk) == "← Bar / → Gym"
}

test "a name with a control character is refused, and any spaces at its ends are dropped" {
  refused = "llk{rename("A\u{202e}B")}"
  desk = desk_after(shop_tee(), refused)
  expect desk.screen.contains("A name can't have control characters in it.")
  expect desk.state.mode is :asking_name(_) and desk.plan() == shop_tee()
  expect screen_after(shop_tee(), "{refused}{clear_name}\u{a0}Pub\u{3000}\r")
    .contains("Pub is normal, in no group.")
}

table Glyph          | typed: Str  | can_be_seen: Bool {
  space              | " "         | false
  no_break_space     | "\u{a0}"    | false
  wide_space         | "\u{3000}"  | false
  zero_width_space   | "\u{200b}"  | false
  joiner             | "\u{200d}"  | false
  word_joiner        | "\u{2060}"  | false
  byte_order_mark    | "\u{feff}"  | false
  soft_hyphen        | "\u{ad}"    | false
  accent             | "\u{301}"   | false
  variation_selector | "\u{fe0f}"  | false
  tag                | "\u{e0041}" | false
  hangul_filler      | "\u{3164}"  | false
  braille_blank      | "\u{2800}"  | false
  letter             | "e"         | true
  dot                | "."         | true
  ideograph          | "厕"        | true
}

type Glyphs = List<Glyph> where it.size <= 5

test "each question takes a name if it can be seen, and only ordinary spaces for a blank" (
  glyphs: Glyphs,
) {
  question = "llk{each("d", "g", "o", "R", "A", "B")}{clear_name}"
  desk = desk_after(tee(2), "{question}{glyphs.map(glyph => glyph.typed).join("")}\r")
  if glyphs.any(glyph => glyph.can_be_seen) {
    expect desk.plan() != tee(2) or desk.state.mode is :asking_side(:start(_))
  } else if glyphs.all(glyph => glyph is :space) {
    blank = desk_after(tee(2), "{question}\r")
    expect desk.plan() == blank.plan() and desk.state.notice == blank.state.notice
    expect not desk.screen.contains("can be seen")
  } else {
    expect desk.plan() == tee(2) and desk.state.mode is :asking_name(_)
    expect desk.screen.contains("A name needs something that can be seen")
  }
}

test "a name may have a combining accent" {
  expect exported(desk_after(shop_tee(), "llk{rename("Cafe\u{301}")}")) == "← Cafe\u{301} / → Gym"
}

test "a saved plan that has an invisible name opens, and that can be typed over" {
  plan = Ship.from_json(shop_tee().to_json().replace("Bar", "\u{200b}"))
  expect exported(Desk.new(plan)) == "← \u{200b} / → Gym"
  expect exported(desk_after(plan, "llkd{each(clear_name, "")}Bar\r")) == "← Bar / → Gym"
  expect plan_after(plan, "llkd\r") == plan
}

test "decks are added, renamed and removed" {
  plan = plan_after(Ship.new(), "ALido\rBMain\r[R{clear_name}Hold\r")
  expect plan.decks.map(deck => deck.name) == ["Hold", "Main", "Lido"]
  expect screen_after(plan, "]]X").contains("Main (2 of 2)")
  expect plan_after(plan, "]]XuUu") == plan
  expect screen_after(plan, "XXX").contains("A ship needs at least one deck.")
}

test "a deck's name that's refused stays open, to be corrected" {
  expect screen_after(Ship.new(), "Adeck 1\r").contains("Another deck has that name.")
  expect screen_after(Ship.new(), "A\r").contains("A deck needs a name.")
  expect screen_after(Ship.new(), "Adeck 1\r0\r").contains("deck 10 (2 of 2)")
}

test "a sign that's hung at a gap closes it" {
  expect screen_after(crossroads(), "ns\r").contains("3 of 3 walks guided all the way")
  expect screen_after(crossroads(), "nsl").contains("0 of 3 walks guided all the way")
  expect screen_after(crossroads(), "ns\rn").contains("Nobody is left guessing.")
}

// The key, what the question calls it, the side that it means, and where it takes the cursor.
const arrow_keys: [(Str, Str, Side, Spot)] = [
  ("\x1b[C", "→ forward", :fore, at(1, 0)),
  ("\x1b[B", "↓ starboard", :starboard, at(0, 1)),
  ("\x1b[D", "← aft", :aft, at(-1, 0)),
  ("\x1b[A", "↑ port", :port, at(0, -1)),
]

test "an arrow key means the side that the question says, which is where it points on the map" {
  (key, hint, side, neighbor) = arrow_keys[each(0..4)]
  question = screen_after(crossroads(), "ns")
  expect question.contains(hint) and question.contains("bow →")
  expect question.contains("Point toward where its readers come from.")
  expect desk_after(crossroads(), "n{key}").state.cursor == neighbor
  expect desk_after(crossroads(), "ns{key}").state.square().signs.sides() == [side]
  expect desk_after(crossroads(), "noCabin\r{key}").state.square().start?.looking == side
  expect not desk_after(crossroads(), "nc{key}").state.square().exits.sides().has(side)

  words = model.side_words(side)
  expect screen_after(crossroads(), "ns{key}").contains("Sign facing {words}")
  expect screen_after(crossroads(), "noCabin\r{key}").contains("○ Cabin, looking {words}")
}

test "at a gap, the sign that's offered is the one that Enter hangs, and it faces the strangers" {
  looking = each(Side.all)
  var plan = crossroads()
  plan.apply(:set_start(at(-2, 0), none))
  plan.apply(:set_start(at(0, 0), Start { name: "Cabin", looking }))
  words = model.side_words(looking.opposite())
  expect screen_after(plan, "n").contains("hangs a sign facing {words}.")
  expect screen_after(plan, "ns").contains("Enter {words} ")
  expect screen_after(plan, "ns\r").contains("Sign facing {words}")
  expect screen_after(plan, "ns\r").contains("3 of 3 walks guided")
}

test "each digit is that many lines" {
  digit = each(1..=9)
  expect desk_after(crossroads(), "nsh{digit}").state.square().signs.aft == LineCount.of(digit)
}

test "a digit sets a sign's size, and the next sign's, but hanging it again doesn't" {
  expect screen_after(crossroads(), "nsh2").contains("2 of 3 walks guided")
  expect desk_after(crossroads(), "nsh2sk5sh").state.square().signs == BySide { aft: 2, port: 5 }
  expect desk_after(crossroads(), "nsh2sk").state.square().signs == BySide { aft: 2, port: 2 }
  expect screen_after(crossroads(), "2").contains("There's no sign here.")
}

test "r turns a sign past the others, and t takes it down" {
  expect desk_after(crossroads(), "nsk1sh2r").state.square().signs == BySide { fore: 2, port: 1 }
  expect screen_after(crossroads(), "nshsjskslr").contains("facing each way already")
  expect plan_after(crossroads(), "nshrt") == crossroads()
}

test "the list of walks says how each one goes" {
  rows = screen_after(crossroads(), "nsh2w").lines().map(line => line.words().list().join(" "))
  expect rows.any(row => row.contains("Gangway Bar guided"))
  expect rows.any(row => row.contains("Gangway Spa 1 guess"))
  expect screen_after(crossroads(), "nxw\r").contains("No corridors or stairs join those two.")
  expect screen_after(Ship.new(), "w").contains("A walk needs a starting point")
}

test "a walk is watched from its start to its end" {
  expect screen_after(crossroads(), "w\rh").contains("Looking forward, with 3 squares")
  expect screen_after(crossroads(), "w\rl").contains("The only way on is ahead.")
  expect screen_after(crossroads(), "w\r ").contains("They have to guess")
  expect screen_after(crossroads(), "nshw\r ").contains("The sign says to go left.")
  desk = desk_after(crossroads(), "w\r    l")
  expect desk.state.cursor == at(0, -1) and desk.screen.contains("They've arrived.")
}

test "leaving a walk at a guess readies the sign that it needs" {
  expect screen_after(crossroads(), "w\r \x1bs\r").contains("3 of 3 walks guided")
}

test "all of the help fits on a small terminal" {
  screen = screen_after(ferry(), "?")
  expect screen.contains("the next sign here") and not screen.contains("…")
  expect screen.contains("g     its group") and screen.contains("One line can stand for a group")
  expect screen_after(ferry(), "?\x1b").contains("Gangway")
}

test "no keys can break the editor, or the plan that it would save" (choices: List<u8>) {
  var desk = Desk.new(ferry(), rows: 24)
  for choice in choices {
    events = desk.session.active_events() + [:key(:char('z'), :plain), :key(:enter, :plain)]
    desk.session.send_event(events[choice % events.size])
    desk.render()
  }

  expect Ship.from_json(desk.plan().to_json()) == desk.plan()
}

test "a screen of any size can be drawn" (columns: u8, rows: u8) {
  var desk = Desk { state: App.new(ferry()), session: ui.Session.new((Int(columns), Int(rows))) }
  _ = desk.press("n")
  expect desk.screen.lines().size <= rows
}
