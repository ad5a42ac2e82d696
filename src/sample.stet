// A small ferry to try the program on. Its signs aren't finished.
import ./compass { Side }
import ./deck { LineCount, Name, Point, Start }
import ./ship { Ship, Spot }

const corridors: [(Spot, Str)] = [
  (at(0, 1, 2), "fffffffffffssssaaaaaaaaaaapppp"),
  (at(0, 6, 0), "ssssss"),
  (at(0, 12, 4), "f"),
  (at(1, 1, 4), "fffff"),
  (at(1, 6, 4), "ppfffffssff"),
  (at(1, 6, 4), "ssfffffpp"),
  (at(1, 6, 6), "aaa"),
  (at(2, 3, 2), "fffffffffssssaaaaaaaaapppp"),
  (at(2, 12, 4), "f"),
  (at(2, 1, 4), "fffff"),
]

// Each stairwell serves all three decks.
const stairwells: [(Point, Side)] = [(Point { x: 6, y: 4 }, :fore), (Point { x: 13, y: 4 }, :port)]

const destinations: [(Spot, Name)] = [
  (at(0, 3, 6), "Cabins"),
  (at(0, 10, 6), "Medical"),
  (at(0, 9, 2), "Reception"),
  (at(1, 1, 4), "Restaurant"),
  (at(1, 3, 6), "Toilets"),
  (at(1, 9, 2), "Muster A"),
  (at(2, 1, 4), "Pool"),
  (at(2, 8, 6), "Toilets"),
]

const starts: [(Spot, Name, Side)] = [
  (at(0, 6, 0), "Gangway", :starboard),
  (at(0, 3, 6), "Cabins", :fore),
  (at(1, 1, 4), "Restaurant", :fore),
]

const signs: [(Spot, Side, LineCount)] = [
  (at(0, 6, 2), :port, 4),
  (at(0, 6, 4), :port, 6),
  (at(0, 3, 6), :aft, 6),
  (at(0, 6, 6), :aft, 6),
  (at(1, 6, 4), :aft, 6),
  (at(1, 6, 6), :fore, 2),
]

fn at(level: Size, x: i32, y: i32) -> Spot { Spot { deck: level, point: Point { x, y } } }

pub fn ferry() -> Ship {
  draw_ferry() catch _ { panic("the sample can be drawn") }
}

fn draw_ferry() -> Ship {
  var plan = Ship.new()
  plan.apply(:rename_deck(0, "Main"))
  plan.apply(:insert_deck(1, "Promenade"))
  plan.apply(:insert_deck(2, "Lido"))
  for (from, steps) in corridors { draw(edit plan, from, steps) }
  for (point, side) in stairwells {
    for level in 0..2 {
      plan.apply(:draw_stairs(Spot { deck: level, point }, side, :up))
    }
  }

  for (spot, name) in destinations { plan.apply(:set_destination(spot, name)) }
  for (spot, name, looking) in starts { plan.apply(:set_start(spot, Start { name, looking })) }
  for (spot, facing, line_count) in signs { plan.apply(:set_sign(spot, facing, line_count)) }
  plan.apply(:set_importance("Muster A", :vital))
  plan.apply(:set_importance("Restaurant", :busy))
  plan
}

// Draws a corridor from a spot, with a letter for each step: f(ore), a(ft), p(ort) or s(tarboard).
pub fn draw(edit plan: Ship, from: Spot, steps: Str) {
  var spot = from
  for letter in steps.bytes {
    side = Side.all.first_where(side => side.name[0] == letter) else panic("that's not a side")
    plan.apply(:draw_corridor(spot, side))
    spot.point = spot.point.next(side) else panic("the corridor was drawn")
  }
}
