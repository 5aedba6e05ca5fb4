// Chooses which of a contradiction's records to quote, when there's no room for them all.
import ./amounts { Pounds }
import ./ledger { Event, LineId }

// The records that a shortened list may have to keep.
pub type Suspects {
  surveys: Set<LineId> = Set(),
  weights: Map<LineId, Pounds> = Map(),  // the greatest lower end, for each move that has a weight
}

pub fn Suspects.among(events: [Event]) -> Suspects {
  var suspects = Suspects {}
  for event in events {
    match event.action {
      :survey(_, _) => suspects.surveys.add(event.line)
      :move(move) => if move.weights.max_by(weight => weight.low) is some(heaviest) {
        suspects.weights[event.line] = heaviest.low
      }
    }
  }

  suspects
}

// Keeps up to `limit` of these lines, in the order that they were read.
//
// Two surveys may have hundreds of moves between them. The heaviest is chosen first, since it may
// have lost its decimal point, then the surveys, and then the first lines.
pub fn Suspects.short_list(self, lines: [LineId], limit: Size) -> List<LineId> {
  weighed = lines.filter(id => @weights.has(id))
  heaviest = weighed.max_by(id => (@weights[id], -id))
  ranked = lines.sorted_by(id => (heaviest != id, not @surveys.has(id)))
  ranked.first_items(limit).sorted()
}
