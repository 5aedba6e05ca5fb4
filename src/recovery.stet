// Starts again after bad records, by setting them aside and assessing those that remain.
import ./assessment { Assessment, assess }
import ./ledger { Ledger }

// Which of a place's records are used, once it has started again.
pub type Start = from(Moment)

fn Start.keeps(self, at: Moment) -> Bool {
  match self {
    :from(restart) => at >= restart
  }
}

pub data Outcome {
  starts: Map<Text, Start>,  // by shed or truck, for those that have started again
  remaining: Ledger,
  found: Assessment,  // from the remaining records alone
}

pub fn Outcome.of(ledger: Ledger) -> Outcome {
  var starts = Map<Text, Start>()
  if ledger.restart is some(at) {
    for name, _ in ledger.places { starts[name] = :from(at) }
  }

  remaining = kept(ledger, starts)
  Outcome { starts, remaining, found: assess(remaining) }
}

pub fn Outcome.has_started_again(self) -> Bool { @remaining.restart is not none }

fn kept(ledger: Ledger, starts: Map<Text, Start>) -> Ledger {
  events = ledger.events.filter(event => starts.get(event.place())?.keeps(event.at) else true)
  ledger.with_events(events)
}
