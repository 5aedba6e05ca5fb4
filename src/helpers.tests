import ./amounts { Range }
import ./ledger { Ledger }
import ./reader

// Reads the declarations, and then events that happen a minute apart.
pub fn ledger_of(declarations: Str, events: [Text]) -> Ledger {
  log = List
    .filled_by(
      events.size,
      i => "2027-01-04 {(i / 60).zero_pad(2)}:{(i % 60).zero_pad(2)} {events[i]}",
    )
    .join("\n")
  reader.read([
    reader.File { name: "county", text: declarations },
    reader.File { name: "log", text: log },
  ])
}

pub fn tons(low: Int, high: Int) -> Range { Range { low: low * 2000, high: high * 2000 } }
