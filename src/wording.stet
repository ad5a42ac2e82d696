// The words on the signs, for the screen and for the sign maker.
import ./chart { Chart }
import ./ship { Ship }
import ./sign { Landing, Line, Sign }
import ./survey { Survey }

// Such as "← Pool (up to Lido)" or "↑ Food (by stairs)".
pub fn line_text(plan: Ship, found: Survey, node: Size, line: Line) -> Text {
  ways = found.signage.chart
  (text, landing) = match line {
    :name(own) => (
      "{own.arrow.glyph} {ways.destinations[own.destination].name}",
      own.stairs_to.map(level => Landing.deck(level)),
    )
    :group(shared) => ("{shared.arrow.glyph} {ways.groups[shared.group].name}", shared.landing)
  }

  match landing else return text {
    :deck(level) => "{text} ({climb(plan, ways.walkways.nodes[node].spot.deck, level)})"
    :own_deck => "{text} (by stairs)"
  }
}

pub fn climb(plan: Ship, from: Size, to: Size) -> Text {
  "{if to > from { "up" } else { "down" }} to {plan.decks[to].name}"
}

// A sign's lines from top to bottom, with those that point the same way together. Groups come after
// names.
pub fn in_reading_order(written: Sign) -> List<Line> {
  claim is_permutation(result, written.lines())

  written.lines().sorted_by(line => match line {
    :name(own) => (Int(own.arrow), false, own.stairs_to else -1)
    :group(shared) => (Int(shared.arrow), true, Int(shared.group))
  })
}

const preamble = """
  Each arrow is as seen by someone who stands facing the sign: ↑ is ahead and ↓ is behind them.
  A sign that faces aft is read by people who are looking forward.
  A square is given as x,y. x grows toward the bow, and y toward starboard.
  """

// Every sign, deck by deck from the bottom up, and on each deck from the stern to the bow. Then
// comes the directory.
pub fn schedule(plan: Ship, found: Survey) -> Text {
  var text =
    "{found.signage.signs.size.with_noun("sign", "signs")}. {found.summary()}.\n{preamble}\n"
  for _, written in found.signage.signs {
    node = found.signage.chart.walkways.nodes[written.node]
    text.add("\n{plan.decks[node.spot.deck].name}, square {node.spot.point}, ")
    text.add(
      "facing {written.facing.toward}, holds {written.line_count.with_noun("line", "lines")}"
    )
    text.add(if written.lines().is_empty() { ", blank\n" } else { ":\n" })
    for line in in_reading_order(written) {
      text.add("  {line_text(plan, found, written.node, line)}\n")
    }
  }

  text + directory(plan, found.signage.chart)
}

// What passengers have to know to follow a group's line. It's empty if there are no groups.
fn directory(plan: Ship, ways: Chart) -> Text {
  var text = ""
  for group in ways.groups {
    text.add("\nGroup {group.name}:\n")
    for member in group.members {
      destination = ways.destinations[member]
      decks = destination.decks.map(level => Text(plan.decks[level].name))
      text.add("  {destination.name} ({decks.join(", ")})\n")
    }
  }

  text
}
