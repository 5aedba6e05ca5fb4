// Starts again after bad records, by setting them aside and assessing those that remain.
import ./assessment { Assessment, Contradiction, assess }
import ./breaks { Break }
import ./buckets
import ./groups
import ./ledger { Event, Ledger }

// Which of a place's records are used, once it has started again.
pub type Start = from(Moment) | after(Moment)

fn Start.keeps(self, at: Moment) -> Bool {
  match self {
    :from(restart) => at >= restart
    :after(last_break) => at > last_break
  }
}

spec fn is_set_aside(event: Event, starts: Map<Text, Start>) -> Bool {
  match starts.get(event.place()) {
    some(:from(restart)) => event.at < restart
    some(:after(last_break)) => event.at <= last_break
    none => false
  }
}

pub data Outcome {
  starts: Map<Text, Start>,  // by shed or truck, for those that have started again
  breaks: List<Break>,
  remaining: Ledger,
  found: Assessment,  // from the remaining records alone
}

// Starts again at the latest restart, and if it's to `recover`, after each group's last break.
pub fn Outcome.of(ledger: Ledger, recover: Bool) -> Outcome {
  // The figures rest on the declarations, on every record that isn't set aside, and on no other.
  claim result.found.is_right(result.remaining, buckets.calibrate(result.remaining))
  claim identical(result.remaining, Ledger { ..ledger, events: result.remaining.events })
  claim result.remaining.events
    == ledger.events.filter(event => not is_set_aside(event, result.starts))

  // A restart sets aside all that's earlier, and unless there's a break, nothing else is set aside.
  claim every event in ledger.events {
    is_before_restart = ledger.restart is some(at) and event.at < at
    if is_before_restart or result.breaks.is_empty() {
      is_set_aside(event, result.starts) == is_before_restart
    }
  }

  claim recover or result.breaks.is_empty()

  var starts = Map<Text, Start>(), all_breaks = List<Break>()
  if ledger.restart is some(at) { start_all(edit starts, ledger.places.keys(), :from(at)) }
  if recover {
    restarted = kept(ledger, starts)
    spec by_hand = starts
    for group in groups.split(restarted) {
      invariant if all_breaks.is_empty() { identical(starts, by_hand) }
      invariant if ledger.restart is some(at) {
        every name, _ in ledger.places {
          starts.get(name) is some(:from(since) | :after(since)) and since >= at
        }
      }

      // A break has the time of one of the group's records, so it brings none back from before
      // the restart.
      prove if ledger.restart is some(at) {
        every event in restarted.events { event.at >= at }
      }

      own = breaks.find(restarted, group)
      if own.last() is some(last) { start_all(edit starts, group.places, :after(last.at)) }
      all_breaks.append(own)
    }
  }

  remaining = kept(ledger, starts)
  found = assess(remaining)
  Outcome { starts, breaks: all_breaks, remaining, found }
}

fn start_all(edit starts: Map<Text, Start>, places: [Text], start: Start) {
  claim every name: Text {
    starts.get(name) == if places.has(name) { some(start) } else { (old starts).get(name) }
  }

  for name in places { starts[name] = start }
}

fn kept(ledger: Ledger, starts: Map<Text, Start>) -> Ledger {
  claim result.events == ledger.events.filter(event => not is_set_aside(event, starts))

  events = ledger.events.filter(event => starts.get(event.place())?.keeps(event.at) else true)
  Ledger { ..ledger, events }
}

pub fn Outcome.has_started_again(self) -> Bool {
  @remaining.restart is not none or not @breaks.is_empty()
}

// Those among the remaining records, or else those of the breaks, from the latest.
pub fn Outcome.contradictions(self) -> List<Contradiction> {
  var dated = @breaks.flat_map(each => each.contradictions.map(one => (each.at, one)))
  dated.sort_by(((at, contradiction)) => (-at.ms(), contradiction.lines[..]))
  @found.contradictions + dated.map(((_, contradiction)) => contradiction)
}
