// Directions aboard, and the arrows that stand for them on a sign.
import json { Json }

// A direction aboard. They're in clockwise order, seen from above. On a plan the bow is to the
// right, so x grows toward the bow and y toward starboard.
pub table Side | dx: Int | dy: Int | toward: Str {
  fore         | 1       | 0       | "forward"
  starboard    | 0       | 1       | "to starboard"
  aft          | -1      | 0       | "aft"
  port         | 0       | -1      | "to port"
}

pub Side is Json

// They're in the order that a sign lists them. `awkwardness` settles a tie between two ways.
pub table Arrow | glyph: Str | words: Str | quarter_turns: Int | awkwardness: Int {
  ahead         | "↑"        | "ahead"    | 0                  | 0
  left          | "←"        | "left"     | 3                  | 1
  right         | "→"        | "right"    | 1                  | 1
  back          | "↓"        | "back"     | 2                  | 2
}

// Where someone who was looking this way is looking, once they've turned as the arrow says.
pub fn Side.turned(self, arrow: Arrow) -> Side {
  // The same again by geometry, which doesn't depend on the order of the cases.
  claim (result.dx, result.dy) == match arrow {
    :ahead => (@dx, @dy)
    :left => (@dy, -@dx)
    :right => (-@dy, @dx)
    :back => (-@dx, -@dy)
  }

  Side.all[(Int(self) + arrow.quarter_turns) % 4]
}

// Someone who looks toward the bow has port on their left.
claim Side.fore.turned(:left) == :port and Side.fore.turned(:right) == :starboard

pub fn Side.opposite(self) -> Side {
  claim result.dx == -@dx and result.dy == -@dy

  @turned(:back)
}

// The arrow that sends someone who is looking this way toward `goal`.
pub fn Side.arrow_to(self, goal: Side) -> Arrow {
  claim @turned(result) == goal

  Arrow.all.first_where(arrow => @turned(arrow) == goal) else panic("the arrows point every way")
}

// At most one value for each side of a square.
pub data BySide<T> { fore: T? = none, starboard: T? = none, aft: T? = none, port: T? = none }

pub BySide<T: Json> is Json

pub fn BySide.get<T: Copy>(self, side: Side) -> T? {
  match side {
    :fore => @fore
    :starboard => @starboard
    :aft => @aft
    :port => @port
  }
}

pub fn BySide.set<T>(edit self, side: Side, take value: T?) {
  match side {
    :fore => @fore = value
    :starboard => @starboard = value
    :aft => @aft = value
    :port => @port = value
  }
}

// The sides that have a value.
pub fn BySide.sides<T: Copy>(self) -> List<Side> { Side.all.filter(side => @get(side) is not none) }
