// Starts again after bad records, by setting them aside and assessing those that remain.
import ./assessment { Assessment, Contradiction, assess }
import ./breaks { Break }
import ./groups
import ./ledger { Ledger }

// Which of a place's records are used, once it has started again.
pub type Start = from(Moment) | after(Moment)

fn Start.keeps(self, at: Moment) -> Bool {
  match self {
    :from(restart) => at >= restart
    :after(last_break) => at > last_break
  }
}

pub data Outcome {
  starts: Map<Text, Start>,  // by shed or truck, for those that have started again
  breaks: List<Break>,
  remaining: Ledger,
  found: Assessment,  // from the remaining records alone
}

// Starts again at the latest restart, and if it's to `recover`, after each group's last break.
pub fn Outcome.of(ledger: Ledger, recover: Bool) -> Outcome {
  var starts = Map<Text, Start>(), all_breaks = List<Break>()
  if ledger.restart is some(at) { start_all(edit starts, ledger.places.keys(), :from(at)) }
  if recover {
    restarted = kept(ledger, starts)
    for group in groups.split(restarted) {
      own = breaks.find(restarted, group)
      if own.last() is some(last) { start_all(edit starts, group.places, :after(last.at)) }
      all_breaks.append(own)
    }
  }

  remaining = kept(ledger, starts)
  found = assess(remaining)
  Outcome { starts, breaks: all_breaks, remaining, found }
}

fn start_all(edit starts: Map<Text, Start>, places: [Text], start: Start) {
  for name in places { starts[name] = start }
}

fn kept(ledger: Ledger, starts: Map<Text, Start>) -> Ledger {
  events = ledger.events.filter(event => starts.get(event.place())?.keeps(event.at) else true)
  Ledger { ..ledger, events }
}

pub fn Outcome.has_started_again(self) -> Bool {
  @remaining.restart is not none or not @breaks.is_empty()
}

// Those among the remaining records, or else those of the breaks, from the latest.
pub fn Outcome.contradictions(self) -> List<Contradiction> {
  var dated = @breaks.flat_map(each => each.contradictions.map(one => (each.at, one)))
  dated.sort_by(((at, contradiction)) => (-at.ms(), contradiction.lines[..]))
  @found.contradictions + dated.map(((_, contradiction)) => contradiction)
}
