// Works out all that can be guaranteed from a ledger.
import ./amounts { Pounds, Range }
import ./buckets { Bucket }
import ./flow { Flow }
import ./ledger { Ledger, LineId }
import ./solver { Conflict }
import ./timeline { Role, Timeline }

// Records that can't all be true, unless one is missing. They're at least `gap` apart.
pub data Contradiction { lines: List<LineId>, gap: Pounds }

pub data Totals { in_county: Range, on_roads: Range }

// A figure is missing if it would rest on records that contradict each other.
pub data Assessment {
  held: Map<Text, Range> = Map(),      // by shed or truck
  buckets: Map<Text, Bucket> = Map(),  // by loader
  totals: Totals? = none,
  contradictions: List<Contradiction> = [],
}

pub fn assess(ledger: Ledger) -> Assessment {
  sizes = buckets.calibrate(ledger)
  timeline = Timeline.of(ledger, sizes)
  match solver.balance(timeline.network) {
    :impossible(conflicts) => Assessment {
      contradictions: conflicts.map(conflict => explain(timeline, conflict)),
    }
    :balanced(flow) => {
      var held = Map<Text, Range>()
      for name, _ in ledger.places {
        held[name] =
          range_where(timeline, flow, role => role is :remains_in(place) and place == name)
      }

      // Adding up the places' ranges would count the doubt about each load twice.
      in_county = range_where(timeline, flow, role => role is :remains_in(_))
      on_roads = range_where(timeline, flow, role => role is :spread)
      Assessment { held, buckets: sizes, totals: Totals { in_county, on_roads } }
    }
  }
}

fn range_where(timeline: Timeline, flow: Flow, is_chosen: fn(Role) -> Bool) -> Range {
  solver.range_of(timeline.network, flow, timeline.roles.map(is_chosen))
}

fn explain(timeline: Timeline, conflict: Conflict) -> Contradiction {
  var lines = Set<LineId>()
  for edge in conflict.too_low { lines.extend(timeline.readings[edge].high_from) }
  for edge in conflict.too_high {
    // It takes no record to know that an amount is at least zero.
    reading = timeline.readings[edge]
    if reading.range.low > 0 { lines.extend(reading.low_from) }
  }

  Contradiction { lines: lines.keys().sorted(), gap: conflict.gap }
}
