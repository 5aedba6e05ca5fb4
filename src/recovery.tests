// Draws logs that are full of mistakes, and compares what's made of them with a slow model.
import random
import time
import ./helpers { files_of, other_orders, report_before_quotes }
import ./inputs { File }
import ./reader
import ./report

const county = """
  shed north capacity 9t
  shed south capacity 6t
  truck t1 capacity 4t
  truck t2 capacity 3t
  loader cat bucket 1..3t
  loader deere bucket 1..3t
  route hill from north needs 2t
  route mill from south needs 1t
  """

const sheds: List<Text> = ["north", "south"]
const trucks: List<Text> = ["t1", "t2"]
const loaders: List<Text> = ["cat", "deere"]
const minutes = 10
const logs = 3

data Record { minute: Int, words: Text, log: Int }

fn Record.written(self) -> Text { "2027-01-04 00:{@minute.zero_pad(2)} {@words}" }

fn Record.names(self) -> List<Text> {
  (sheds + trucks + loaders).filter(name => @words.words().has(name))
}

// Most records keep to one of the two depots, so that there are often several groups.
fn draw_words(edit rng: random.Rng) -> Text {
  depot = rng.below(2)
  shed = sheds[depot]
  truck = trucks[if rng.below(15) == 0 { 1 - depot } else { depot }]
  loader = loaders[if rng.below(15) == 0 { 1 - depot } else { depot }]
  least = rng.below(5)
  weight = "{least}..{least + rng.below(2)}t"
  count = "1±0 buckets by {loader}"
  amounts: List<Text> = [weight, count, "{count} {weight}", "?"]
  amount = amounts[rng.below(amounts.size)]
  match rng.below(40) {
    0 => "restart"
    1..=12 => "survey {shed} {weight}"
    13..=17 => "survey {truck} {weight}"
    18..=23 => "delivery {shed} {amount}"
    24..=30 => "load {shed} {truck} {amount}"
    31..=33 => "unload {truck} {shed} all"
    else => "spread {truck} {amount}"
  }
}

// They're in no order, and often share a time. One that would be refused as a tie is left out.
fn draw_records(seed: u64) -> List<Record> {
  var rng = random.new(seed), records = List<Record>()
  for _ in 0..rng.below(30) {
    words = draw_words(edit rng)
    records.push(Record { minute: rng.below(minutes), words, log: rng.below(logs) })
    _ = ledger_from(records) catch _ { _ = records.pop() }
  }

  records
}

fn written_logs(records: [Record]) -> List<List<Text>> {
  var written = List.filled(logs, List<Text>())
  for record in records { written[record.log].push(record.written()) }
  written
}

fn ledger_from(records: [Record], declared: Str = county) -> Ledger {
  reader.read(files_of(declared, written_logs(records)))
}

// They aren't read again by themselves, since part of a log may run backward when the whole
// doesn't.
fn with_only(whole: Ledger, records: [Record]) -> Ledger {
  wanted = Set.of(records.map(record => "{record.log}: {record.written()}"))
  whole.with_events(whole.events.filter(event => {
    line = whole.lines[event.line]
    wanted.has("{line.file}: {line.text}")
  }))
}

fn moment_of(minute: Int) -> Moment {
  midnight = time.parse("2027-01-04T00:00:00Z") else panic("that's a time")
  midnight + 1m * minute
}

fn linked_to(place: Str, records: [Record]) -> Set<Text> {
  var members = Set<Text>()
  members.add(place)
  for _ in records {
    for record in records {
      if record.names().any(name => members.has(name)) { members.extend(record.names()) }
    }
  }

  members
}

fn quoted(ledger: Ledger, contradiction: Contradiction) -> Text {
  "{contradiction.gap}: {contradiction.lines.map(id => ledger.lines[id].text)}"
}

data Model {
  remaining: List<Record>,
  starts: Map<Text, Start> = Map(),
  quotes: List<List<Text>> = List.filled(minutes, List<Text>()),  // by the minute of their break
}

// Follows README.md's words, and tries every minute in turn.
fn Model.of(records: [Record], recover: Bool) -> Model {
  var model = Model { remaining: records.filter(record => record.words != "restart") }
  restarts = records.filter(record => record.words == "restart")
  if restarts.map(record => record.minute).max() is some(minute) {
    model.remaining.retain(record => record.minute >= minute)
    for name in sheds + trucks { model.starts[name] = :from(moment_of(minute)) }
  }

  if recover {
    // A group that comes up again has no break left.
    linked = (sheds + trucks).map(name => linked_to(name, model.remaining))
    whole = ledger_from(records)
    for members in linked { model.recover(whole, members) }
  }

  model
}

fn Model.recover(edit self, whole: Ledger, members: Set<Text>) {
  for minute in 0..minutes {
    so_far = @remaining.filter(record => record.minute <= minute and members.has(record.names()[0]))
    ledger = with_only(whole, so_far)
    contradictions = assess(ledger).contradictions
    if contradictions.is_empty() { continue }
    @quotes[minute].append(contradictions.map(each => quoted(ledger, each)))
    @remaining.retain(record => not so_far.has(record))
    for name in sheds + trucks {
      if members.has(name) { @starts[name] = :after(moment_of(minute)) }
    }
  }
}

test "the starts, figures and contradictions are those of the model" (seed: u64) {
  set_time_limit(120s)
  records = draw_records(seed)
  ledger = ledger_from(records)
  for recover in [false, true] {
    outcome = Outcome.of(ledger, recover)
    model = Model.of(records, recover)
    remaining = with_only(ledger, model.remaining)
    expected = assess(remaining)
    expect outcome.starts == model.starts
    expect outcome.found.held == expected.held and outcome.found.totals == expected.totals
    for name in loaders {
      expect outcome.found.buckets.get(name)?.size.range == expected.buckets.get(name)?.size.range
      expect outcome.found.buckets.get(name)?.weighed_loads
        == expected.buckets.get(name)?.weighed_loads
    }

    var listed = outcome.contradictions().map(each => quoted(ledger, each))
    for quotes in model.quotes {
      expect listed.split_off(listed.size - quotes.size).sorted() == quotes.sorted()
    }

    expect listed == expected.contradictions.map(each => quoted(remaining, each))
  }
}

test "recovering leaves nothing disputed, uses nothing that it quotes, and keeps the exit code" (
  seed: u64,
) {
  set_time_limit(120s)
  ledger = ledger_from(draw_records(seed))
  outcome = Outcome.of(ledger, true)
  expect outcome.found.contradictions.is_empty()
  for contradiction in outcome.contradictions() {
    expect outcome.remaining.events.all(event => not contradiction.lines.has(event.line))
  }

  // Only what was disputed gets new figures.
  plain = Outcome.of(ledger, false)
  expect plain.found.held.all((name, range) => outcome.found.held[name] == range)
  expect outcome.contradictions().is_empty() == plain.contradictions().is_empty()
}

fn tables_and_breaks(files: [File], recover: Bool) -> (Text, List<Moment>) {
  ledger = reader.read(files)
  outcome = Outcome.of(ledger, recover)
  (report_before_quotes(ledger, outcome), outcome.breaks.map(each => each.at))
}

test "the order of the files changes no break, figure or verdict" (seed: u64, recover: Bool) {
  set_time_limit(120s)
  files = files_of(county, written_logs(draw_records(seed)))
  expected = tables_and_breaks(files, recover)
  for order in other_orders(files[1..]) {
    expect tables_and_breaks([files[0]] + order, recover) == expected
  }
}

fn report_sections(ledger: Ledger, recover: Bool) -> List<Text> {
  text = report.write(ledger, Outcome.of(ledger, recover), 1000)
  text.split_text("\n\n").map(section => copy section)
}

test "naming trucks changes nothing outside the routes' table" (seed: u64, recover: Bool) {
  set_time_limit(120s)
  records = draw_records(seed)

  // Each is from the other depot, so a link would join two groups.
  named = county.replace("needs 2t", "needs 2t with t2").replace("needs 1t", "needs 1t with t1")
  before = report_sections(ledger_from(records), recover)
  after = report_sections(ledger_from(records, declared: named), recover)
  expect after.size == before.size
  for index, section in before {
    expect (after[index] != section) == section.starts_with("Route ")
  }
}

test "groups that break at one time are listed in the order of their lines" {
  wrong: List<Text> = ["delivery south 1±0t 2±0t", "delivery north 1±0t 2±0t"]
  ledger = ledger_from(wrong.map(words => Record { minute: 0, words, log: 0 }))
  expect Outcome.of(ledger, true).contradictions() == assess(ledger).contradictions
}
