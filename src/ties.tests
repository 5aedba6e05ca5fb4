// Draws logs whose records often have the same time, and checks what's made of them.
import random
import ./helpers { files_of, other_orders, report_before_quotes }
import ./inputs { File }
import ./reader { Mistake }
import ./recovery { Outcome }
import ./refusals

const county = """
  shed north capacity 9t
  shed south capacity 6t
  truck t1 capacity 4t
  truck t2 capacity 3t
  loader cat bucket 1..2t
  route hill from north needs 2t
  route mill from south needs 1t
  """

type Shed = north | south
type Truck = t1 | t2
type Place = north | south | t1 | t2

type Deed =
  | survey(Place)
  | delivery(Place)
  | load(Shed, Truck, is_all: Bool)
  | unload(Truck, Shed, is_all: Bool)
  | spread(Truck, is_all: Bool)
  | loss(Place, is_all: Bool)
  | restart

type Amount = unknown | weighed | counted | counted_and_weighed
type Small = Int where 0 <= it <= 3
type Choice = Size where it < 2
type Time = Size where it < 3

// Each inner list is two ways to write one time.
const written_times = [["08:00", "08:00:00"], ["08:00:01", "08:00:01.000"], ["09:00", "09:00:00"]]

data Record {
  deed: Deed,
  time: Time = 0,
  spelling: Choice = 0,
  amount: Amount = :unknown,
  least: Small = 0,
  slack: Small = 0,
}

// The kind of record, and its places.
fn Deed.written(self) -> Text {
  match self {
    :survey(place) => "survey {place}"
    :delivery(place) => "delivery {place}"
    :load(shed, truck, _) => "load {shed} {truck}"
    :unload(truck, shed, _) => "unload {truck} {shed}"
    :spread(truck, _) => "spread {truck}"
    :loss(place, _) => "loss {place}"
    :restart => "restart"
  }
}

fn Deed.says_all(self) -> Bool {
  self is :load(_, _, true) | :unload(_, _, true) | :spread(_, true) | :loss(_, true)
}

fn Record.written(self) -> Text {
  start = "2027-01-04 {written_times[@time][@spelling]} {@deed.written()}"
  if @deed is :restart { return start }
  weight = "{@least}..{@least + @slack}t"
  count = "1..{1 + @slack} buckets by cat"
  var said: List<Text> = match @amount {
    _ if @deed is :survey(_) => [weight]
    :unknown => []
    :weighed => [weight]
    :counted => [count]
    :counted_and_weighed => [count, weight]
  }

  if @deed.says_all() { said.push("all") }
  if said.is_empty() { said.push("?") }
  "{start} {said.join(" ")}"
}

type Log = List<Record>

fn files_for(logs: [Log]) -> List<File> {
  files_of(county, logs.map(log => log.map(record => record.written())))
}

fn mistakes_in(logs: [Log]) -> List<Mistake> {
  _ = reader.read(files_for(logs)) catch e { return e.mistakes }
  []
}

fn is_one_move(first: Record, second: Record) -> Bool {
  first.time == second.time
    and first.deed is not :survey(_) | :restart
    and first.deed.written() == second.deed.written()
}

fn Deed.names(self, place: Place) -> Bool { @written().words().has(place.name) }

fn Deed.puts_into(self, place: Place) -> Bool {
  match self {
    :delivery(taker) => taker == place
    :load(_, truck, _) => truck.name == place.name
    :unload(_, shed, _) => shed.name == place.name
    :survey(_) | :spread(_, _) | :loss(_, _) | :restart => false
  }
}

fn Deed.takes_from(self, place: Place) -> Bool {
  match self {
    :loss(giver, _) => giver == place
    :load(shed, _, _) => shed.name == place.name
    :unload(truck, _, _) | :spread(truck, _) => truck.name == place.name
    :survey(_) | :delivery(_) | :restart => false
  }
}

// The three ways in which two files may name one place at one time.
fn is_excepted(pair: [Deed], place: Place) -> Bool {
  pair.all(deed => deed is :survey(_))
    or pair.all(deed => deed.puts_into(place))
    or pair.all(deed => deed.takes_from(place) and not deed.says_all())
}

fn falls_more_than_it_rises(log: Log) -> Bool {
  var falls = 0, rises = 0
  for index in 1..log.size {
    if log[index].time < log[index - 1].time { falls += 1 }
    if log[index].time > log[index - 1].time { rises += 1 }
  }

  falls > rises
}

data Entry { record: Record, log: Size, is_in_backward_log: Bool, position: Text }

fn entries_of(logs: [Log]) -> List<Entry> {
  var entries = List<Entry>()
  for log, records in logs {
    is_in_backward_log = falls_more_than_it_rises(records)
    for index, record in records {
      entries.push(Entry { record, log, is_in_backward_log, position: "{log}:{index + 1}" })
    }
  }

  entries
}

// What a line may be told, if it can't go with an earlier one.
fn complaints(earlier: Entry, later: Entry) -> List<Text> {
  if is_one_move(earlier.record, later.record) { return [refusals.repeated_move(earlier.position)] }

  if earlier.record.time != later.record.time { return [] }
  if earlier.log == later.log and not later.is_in_backward_log { return [] }
  why = if earlier.log == later.log { "a file that runs backward" } else { "different files" }
  pair = [earlier.record.deed, later.record.deed]
  places =
    Place.all.filter(place => pair.all(deed => deed.names(place)) and not is_excepted(pair, place))
  places.map(place => refusals.tie(earlier.position, why, place.name))
}

// Just the lines that can't go with an earlier one are listed, once each, and each names one.
fn check_refusals(logs: [Log]) {
  entries = entries_of(logs)
  var refused = List<(Text, List<Text>)>()
  for index, entry in entries {
    messages = entries[..index].flat_map(earlier => complaints(earlier, entry))
    if not messages.is_empty() { refused.push((entry.position, messages)) }
  }

  mistakes = mistakes_in(logs)
  expect mistakes.map(mistake => mistake.line.position()) == refused.map(line => line.0)
  for index, mistake in mistakes { expect refused[index].1.has(mistake.message) }
}

test "a line is refused just if it can't go with an earlier one" (logs: [Log; 3]) {
  check_refusals(logs)
}

fn all_deeds() -> List<Deed> {
  var deeds = Place.all.flat_map(place => [Deed.survey(place), :delivery(place)])
  for is_all in [false, true] {
    for place in Place.all { deeds.push(:loss(place, is_all)) }
    for truck in Truck.all {
      deeds.push(:spread(truck, is_all))
      for shed in Shed.all {
        deeds.extend([:load(shed, truck, is_all), :unload(truck, shed, is_all)])
      }
    }
  }

  deeds
}

test "any two records are refused just if they can't go together, in two logs or in one" {
  first = Record { deed: each(all_deeds()), amount: :counted }
  for deed in all_deeds() {
    for time in 0..2 {
      second = Record { deed, time, spelling: 1, amount: :counted_and_weighed }
      check_refusals([[first, second]])
      check_refusals([[first], [second]])
      check_refusals([[Record { deed: :restart, time: 2 }, first, second]])
      check_refusals([[first, second, Record { deed: :restart, time: 2 }]])
    }
  }
}

type Times = List<Time> where it.size <= 8

test "a log's direction comes from all its dated lines, and from no other log's" (
  before: Times,
  after: Times,
  other: Times,
  time: Time,
) {
  tie: Log = [Record { deed: :survey(:north), time }, Record { deed: :delivery(:north), time }]
  deed = each(Deed.restart, :survey(:south))
  (earlier, later) =
    (before.map(at => Record { deed, time: at }), after.map(at => Record { deed, time: at }))
  beside = other.map(at => Record { deed, time: at })
  check_refusals([beside, earlier + tie + later, beside])
}

// The report's tables, or none if the files are refused.
fn tables_for(files: [File], recover: Bool = false) -> Text? {
  ledger = reader.read(files) catch _ { return none }
  report_before_quotes(ledger, Outcome.of(ledger, recover))
}

type LogNumber = Size where it < 3
type Additions = List<(LogNumber, Record)> where it.size <= 16

// A record that's refused or disputed is checked and then left out, so that the logs get long.
test "the order of the files changes no figure, verdict or refusal" (additions: Additions) {
  set_time_limit(120s)
  var kept = List.filled(3, Log())
  for (number, record) in additions {
    var logs = kept
    logs[number].push(record)
    files = files_for(logs)
    tables = tables_for(files)
    for order in other_orders(files[1..]) { expect tables_for(order + [files[0]]) == tables }

    if tables is some(text) and not text.contains("disputed") { kept = logs }
  }
}

type ShortLog = Log where it.size <= 16

test "newest first, a log is refused or gets its true figures, in whatever order its ties are" (
  additions: ShortLog,
  seed: u64,
  recover: Bool,
) {
  set_time_limit(120s)
  var rng = random.new(seed)

  // With only one time, a log would have no direction.
  var kept: Log = [Record { deed: :delivery(:t2) }, Record { deed: :delivery(:t2), time: 2 }]
  for record in additions {
    oldest_first = (kept + [record]).sorted_by(each => each.time)
    var log = oldest_first.reversed()
    tables = tables_for(files_for([log]), recover)
    expect tables is none or tables == tables_for(files_for([oldest_first]), recover)

    rng.shuffle(edit log)
    log.sort_by(each => -each.time)
    expect tables_for(files_for([log]), recover) == tables
    if tables is some(text) and not text.contains("disputed") { kept = oldest_first }
  }
}
