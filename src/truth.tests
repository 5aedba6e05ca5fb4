// Makes up a true history, writes rough but honest records of it, and checks the program's rules.
import random
import ./amounts { Range }
import ./assessment { Assessment, assess }
import ./helpers { ledger_of, send_out }
import ./ledger { Route }
import ./recovery { Outcome }
import ./routes

const names: [Str; 5] = ["north", "south", "t1", "t2", "t3"]
const capacities = [200_000, 90_000, 24_000, 24_000, 16_000]
const loaders: [Str; 2] = ["cat", "deere"]
const county = """
  shed north capacity 100t
  shed south capacity 45t
  truck t1 capacity 12t
  truck t2 capacity 12t
  truck t3 capacity 8t
  loader cat bucket 0.5..2t
  loader deere bucket 0.5..2t
  """

// One event, and the measurements that could be taken of it. A survey has no other words.
data Record {
  words: Text,
  measurements: List<Text>,
  is_survey: Bool = false,
  crossing: Int? = none,  // the pounds that came into the county or left it
}

type History {
  rng: random.Rng,
  opening: List<Int>,
  held: List<Int>,
  bucket_sevenths: List<Int>,  // so that a bucket is seldom a whole number of pounds
  on_roads: Int = 0,
  records: List<Record> = [],
}

fn History.of(seed: u64) -> History {
  var rng = random.new(seed)
  held = capacities.map(capacity => rng.below(capacity + 1))
  bucket_sevenths = loaders.map(_ => 7000 + rng.below(21_001))
  var history = History { rng, opening: held, held, bucket_sevenths }
  for _ in 0..history.rng.below(60) { history.step() }
  history
}

fn History.step(edit self) {
  shed = @rng.below(2)
  truck = 2 + @rng.below(3)
  place = @rng.below(5)
  match @rng.below(9) {
    0 | 1 => {
      measurements: List<Text> = [@weigh(@held[place])]
      @records.push(Record { words: "survey {names[place]}", measurements, is_survey: true })
    }
    2 => _ = @move("delivery {names[shed]}", none, shed)
    3..=5 => _ = @move("load {names[shed]} {names[truck]}", shed, truck)
    6 => _ = @move("unload {names[truck]} {names[shed]}", truck, shed)
    7 => @on_roads += @move("spread {names[truck]}", truck, none)
    else => _ = @move("loss {names[place]}", place, none)
  }
}

fn History.move(edit self, words: Str, from: Int?, to: Int?) -> Int {
  available = from.map(place => @held[place]) else 50_000
  most = min(available, to.map(place => capacities[place] - @held[place]) else available)
  pounds = if @rng.below(3) == 0 { most } else { @rng.below(most + 1) }
  if from is some(place) { @held[place] -= pounds }
  if to is some(place) { @held[place] += pounds }

  var measurements: List<Text> = [@weigh(pounds), @count(pounds)]
  if from is not none and pounds == available { measurements.push("all") }
  crossing = if from is none or to is none { pounds } else { none }
  @records.push(Record { words, measurements, crossing })
  pounds
}

// The truth is often at the very edge of a measurement, where a rounding mistake would show.
fn History.error(edit self, most: Int) -> Int {
  if @rng.below(2) == 0 { 0 } else { @rng.below(most) }
}

fn History.weigh(edit self, pounds: Int) -> Text {
  "{max(pounds - @error(3000), 0)}..{pounds + @error(3000)}lb"
}

fn History.count(edit self, pounds: Int) -> Text {
  loader = @rng.below(2)
  low = max(pounds * 7000 / @bucket_sevenths[loader] - @error(700), 0)
  high = (pounds * 7000).ceil_div(@bucket_sevenths[loader]) + @error(700)
  "{Decimal3.units(low)}..{Decimal3.units(high)} buckets by {loaders[loader]}"
}

type Decimal3 = Decimal(3)

// The records, with only some of the measurements. Those at one `detail` are in all the higher
// ones.
fn History.written(self, detail: Int, seed: u64, weighs_crossings: Bool = false) -> List<Text> {
  var rng = random.new(seed), lines = List<Text>()
  for record in @records {
    var taken = record.measurements.filter(_ => rng.below(most_detail) < detail)
    if weighs_crossings and record.crossing is some(pounds) { taken.push("{pounds}lb±0lb") }
    if not taken.is_empty() {
      lines.push("{record.words} {taken.join(" ")}")
    } else if not record.is_survey {
      lines.push("{record.words} ?")
    }
  }

  lines
}

const most_detail = 6

fn all_ranges(found: Assessment) -> List<Range> {
  totals = found.totals else panic("honest records contradict each other")
  names.map(name => found.held[name])
    + loaders.map(name => found.buckets[name].size.range)
    + [totals.in_county, totals.on_roads]
}

test "the truth is in every range, and more measurements never widen one" (seed: u64) {
  set_time_limit(120s)
  history = History.of(seed)
  var rougher = all_ranges(assess(ledger_of(county, history.written(0, seed))))
  for detail in 1..=most_detail {
    found = assess(ledger_of(county, history.written(detail, seed)))
    expect found.contradictions.is_empty()
    for place, name in names { expect found.held[name].has(history.held[place]) }
    for loader, name in loaders {
      size = found.buckets[name].size.range
      expect 7 * size.low <= history.bucket_sevenths[loader] <= 7 * size.high
    }

    expect found.totals is some(totals)
      and totals.in_county.has(history.held.sum())
      and totals.on_roads.has(history.on_roads)

    ranges = all_ranges(found)
    for index, range in ranges { expect range.is_within(rougher[index]) }
    rougher = ranges
  }
}

test "giving a measurement again changes nothing that's reported" (seed: u64) {
  set_time_limit(120s)
  var history = History.of(seed)
  once = assess(ledger_of(county, history.written(most_detail, seed)))
  for edit record in history.records {
    if not record.is_survey {
      record.measurements = record.measurements + record.measurements
    }
  }

  expect assess(ledger_of(county, history.written(most_detail, seed))) == once
}

// The proved rules are about a county with no contradiction anywhere.
test "a contradiction changes no figure of the places that it isn't linked to" (seed: u64) {
  records = History.of(seed).written(4, seed)
  larger = "{county}\nshed east capacity 9t"
  alone = assess(ledger_of(larger, records))
  beside = assess(ledger_of(larger, records + ["survey east 1±0t", "survey east 2±0t"]))
  expect beside.contradictions.size == 1 and beside.buckets == alone.buckets
  expect beside.held == alone.held.filter((name, _) => name != "east")
}

test "the shed really has the salt for all its covered routes" (seed: u64) {
  history = History.of(seed)
  found = assess(ledger_of(county, history.written(4, seed)))
  listed = List.filled(200, Route { name: "hill", shed: "north", need: Range.exactly(1000) })
  covered = routes.cover(listed, found.held).count(route => route.verdict is :covered)
  expect covered * 1000 <= history.held[0]
}

test "all the covered routes can really go out, whichever trucks they name" (seed: u64) {
  var history = History.of(seed), declared: Text = county
  for number in 0..12 {
    least = history.rng.below(20_000)
    declared.add(
      "\nroute r{number} from {names[history.rng.below(2)]} needs {least}..{least + 999}lb"
    )
    if history.rng.below(4) > 0 { declared.add(" with {names[2 + history.rng.below(3)]}") }
  }

  ledger = ledger_of(declared, history.written(4, seed))
  var left =
    Map.of_pairs(List.filled_by(names.size, place => (copy names[place], history.held[place])))
  for index, coverage in routes.cover(ledger.routes, assess(ledger).held) {
    if coverage.verdict is not :covered { continue }
    route = ledger.routes[index]
    finds_its_salt = send_out(Int(route.need.high), route.truck, route.shed, edit left)
    expect finds_its_salt
  }
}

test "a move that certainly fits leaves the county's total as it was" (seed: u64, is_load: Bool) {
  records = History.of(seed).written(4, seed)
  before = assess(ledger_of(county, records))
  (verb, from, to) = if is_load { ("load", 0, 2) } else { ("unload", 2, 0) }
  most = min(before.held[names[from]].low, capacities[to] - before.held[names[to]].high)
  amount = each("{most / 2}..{most}lb", "{most}..{most}lb", "?")
  moved = assess(ledger_of(county, records + ["{verb} {names[from]} {names[to]} {amount}"]))
  expect moved.totals is not none and moved.totals == before.totals
}

test "a run of counted or `all` moves that certainly fit keeps the county's total" (seed: u64) {
  set_time_limit(120s)
  var rng = random.new(seed)
  var records = History.of(seed).written(4, seed)
  records.truncate(rng.below(records.size + 1))
  var found = assess(ledger_of(county, records))
  totals = found.totals
  for _ in 0..6 {
    (shed, truck, is_load) = (rng.below(2), 2 + rng.below(3), rng.below(2) == 0)
    (verb, from, to) = if is_load { ("load", shed, truck) } else { ("unload", truck, shed) }
    room = capacities[to] - found.held[names[to]].high
    most = min(found.held[names[from]].low, room)
    buckets = Decimal3.units(Int(most * 1000 / found.buckets["cat"].size.range.high))
    amount = if found.held[names[from]].high <= room and rng.below(2) == 0 {
      "all"
    } else {
      "{buckets}±0 buckets by cat"
    }

    records.push("{verb} {names[from]} {names[to]} {amount}")
    found = assess(ledger_of(county, records))
    expect totals is not none and found.totals == totals
  }
}

test "however roughly loads and unloads are known, they add no doubt to the county's total" (
  seed: u64,
) {
  set_time_limit(120s)
  history = History.of(seed)

  // What was there, and all that came in or went out, is known to the pound.
  opening =
    List.filled_by(names.size, place => "survey {names[place]} {history.opening[place]}lb±0lb")
  for detail in 0..=most_detail {
    records = history.written(detail, seed, weighs_crossings: true)
    expect assess(ledger_of(county, opening + records)).totals?.in_county
      == Range.exactly(history.held.sum())
  }
}

test "if one record is wrong, every contradiction names it" (seed: u64) {
  var history = History.of(seed)
  if history.records.is_empty() { return }
  wrong = history.rng.below(history.records.size)
  var measurements: List<Text> = [history.weigh(history.rng.below(30_000))]
  if not history.records[wrong].is_survey {
    measurements.push(history.count(history.rng.below(30_000)))
  }

  history.records[wrong].measurements = measurements

  found = assess(ledger_of(county, history.written(most_detail, seed)))
  line = county.lines().size + wrong
  expect found.contradictions.all(contradiction => contradiction.lines.has(line))
}

fn expect_truth(found: Assessment, history: History) {
  for place, name in names { expect found.held[name].has(history.held[place]) }
  expect found.totals is some(totals) and totals.in_county.has(history.held.sum())
}

test "the truth is in range after a restart, whatever was written before it" (
  seed: u64,
  other: u64,
) {
  set_time_limit(120s)
  var history = History.of(seed)
  honest = history.written(4, seed)
  later = honest[history.rng.below(honest.size + 1)..]
  ledger = ledger_of(county, History.of(other).written(4, other) + ["restart"] + later)
  expect_truth(Outcome.of(ledger, false).found, history)
}

test "the truth is in range after a break that's later than all the wrong records" (
  seed: u64,
  other: u64,
) {
  set_time_limit(120s)
  var history = History.of(seed)
  honest = history.written(4, seed)
  later = honest[history.rng.below(honest.size + 1)..]
  var wrong = History.of(other).written(4, other)
  history.rng.shuffle(edit wrong)

  // These make the county one group, and the last can't be true.
  wrong.extend(["load north t1 ?", "load north t2 ?", "load north t3 ?", "load south t1 99±0t"])
  expect_truth(Outcome.of(ledger_of(county, wrong + later), true).found, history)
}
