// Works out all that can be guaranteed from a ledger.
import ./amounts { Pounds, Range }
import ./buckets { Bucket }
import ./flow { Flow }
import ./groups
import ./ledger { Ledger, LineId }
import ./solver { Conflict }
import ./stock { Question }
import ./timeline { Timeline }

// Records that can't all be true, unless one is missing. They're at least `gap` apart.
pub data Contradiction { lines: List<LineId>, gap: Pounds }

pub data Totals { in_county: Range, on_roads: Range }

// A figure is missing if it would rest on records that contradict each other.
pub data Assessment {
  held: Map<Text, Range> = Map(),      // by shed or truck
  buckets: Map<Text, Bucket> = Map(),  // by loader
  totals: Totals? = none,
  contradictions: List<Contradiction> = [],
}

pub fn assess(ledger: Ledger) -> Assessment {
  sizes = buckets.calibrate(ledger)
  var found = Assessment { buckets: sizes }
  var totals = Totals { in_county: Range.exactly(0), on_roads: Range.exactly(0) }
  for part in groups.split(ledger) {
    timeline = Timeline.of(ledger, sizes, part)
    match solver.balance(timeline.network) {
      :impossible(conflicts) => {
        for conflict in conflicts { found.contradictions.push(explain(timeline, conflict)) }
        for loader in part.loaders() { found.buckets.swap_remove(loader) }
      }
      :balanced(flow) => {
        for name in part.places { found.held[name] = range_for(timeline, flow, :held_in(name)) }

        totals.add(timeline, flow)
      }
    }
  }

  found.contradictions.sort_by(contradiction => contradiction.lines[..])
  if found.contradictions.is_empty() { found.totals = totals }
  found
}

// A part's total is bounded as a whole. Adding up its places' ranges would count the doubt about a
// load twice, once in the shed and once in the truck.
fn Totals.add(edit self, timeline: Timeline, flow: Flow) {
  @in_county = @in_county.plus(range_for(timeline, flow, :in_county))
  @on_roads = @on_roads.plus(range_for(timeline, flow, :on_roads))
}

fn range_for(timeline: Timeline, flow: Flow, question: Question) -> Range {
  solver.range_of(timeline.network, flow, timeline.chosen(question))
}

fn explain(timeline: Timeline, conflict: Conflict) -> Contradiction {
  var lines = Set<LineId>()
  for edge in conflict.too_low { lines.extend(timeline.readings[edge].high_from) }
  for edge in conflict.too_high {
    // It takes no record to know that an amount is at least zero.
    reading = timeline.readings[edge]
    if reading.range.low > 0 { lines.extend(reading.low_from) }
  }

  Contradiction { lines: lines.keys().sorted(), gap: conflict.gap }
}
