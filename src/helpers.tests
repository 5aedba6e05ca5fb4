// Helpers that the tests of several modules share.
import ./amounts { Range }
import ./inputs { File }
import ./ledger { Ledger }
import ./reader
import ./recovery { Outcome }
import ./report

// Reads the declarations, and then events that happen a minute apart.
pub fn ledger_of(declarations: Str, events: [Text]) -> Ledger {
  log = List
    .filled_by(
      events.size,
      i => "2027-01-04 {(i / 60).zero_pad(2)}:{(i % 60).zero_pad(2)} {events[i]}",
    )
    .join("\n")
  reader.read([File { name: "county", text: declarations }, File { name: "log", text: log }])
}

// The county's file, and then a file for each log, which is named by its number.
pub fn files_of(declarations: Str, logs: [List<Text>]) -> List<File> {
  var files: List<File> = [File { name: "county", text: declarations }]
  for number, log in logs { files.push(File { name: "{number}", text: log.join("\n") }) }
  files
}

// The other five orders in which three logs can be named.
pub fn other_orders(logs: [File]) -> List<List<File>> {
  require logs.size == 3

  orders = [[0, 2, 1], [1, 0, 2], [1, 2, 0], [2, 0, 1], [2, 1, 0]]
  orders.map(order => order.map(index => logs[index]))
}

// The report up to its first gap. That shows whether there's a contradiction, but not its records.
pub fn report_before_quotes(ledger: Ledger, outcome: Outcome) -> Text {
  report.write(ledger, outcome, 1).cut_text("by at least").0
}

// Takes what it can of a route's need from its truck and then its shed, and returns whether it
// found all of it.
pub fn send_out(need: Int, truck: Str?, shed: Str, edit left: Map<Text, Int>) -> Bool {
  var lacking = need
  if truck is some(named) { lacking -= take_up_to(lacking, edit left[named]) }
  lacking -= take_up_to(lacking, edit left[shed])
  lacking == 0
}

fn take_up_to(wanted: Int, edit held: Int) -> Int {
  taken = min(wanted, held)
  held -= taken
  taken
}

pub fn tons(low: Int, high: Int) -> Range { Range { low: low * 2000, high: high * 2000 } }
