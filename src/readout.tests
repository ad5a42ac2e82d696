// Helpers that say in words what the program makes of a plan.
import ./ship { Ship }
import ./survey { Survey }
import ./wording { in_reading_order, line_text }

// Each sign's lines from top to bottom, in the order of the export.
pub fn readings(plan: Ship) -> List<Text> {
  found = Survey.new(plan)
  found.signage.signs.values().map(written => {
    in_reading_order(written).map(line => line_text(plan, found, written.node, line)).join(" / ")
  })
}

pub fn summary(plan: Ship) -> Text { Survey.new(plan).summary() }
