import ./amounts { Range }
import ./ledger { Ledger }
import ./reader

// Reads the declarations, and then events that all happen in the same minute.
pub fn ledger_of(declarations: Str, events: [Text]) -> Ledger {
  log = events.map(event => "2027-01-04 04:10 {event}").join("\n")
  reader.read([
    reader.File { name: "county", text: declarations },
    reader.File { name: "log", text: log },
  ])
}

pub fn tons(low: Int, high: Int) -> Range { Range { low: low * 2000, high: high * 2000 } }
