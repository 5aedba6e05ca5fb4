import ./helpers { ledger_of, tons }

const county = "shed north capacity 900t\ntruck t12 capacity 12t\nloader cat bucket 1..3t"

fn assessed(events: List<Text>) -> Assessment { assess(ledger_of(county, events)) }

fn untimed(record: Str) -> Text {
  if record.starts_with("2027") { record["2027-01-04 00:00 ".size..] } else { record }
}

// Each contradiction's records, without their times.
fn disputes(events: List<Text>, declarations: Str = county) -> List<List<Text>> {
  ledger = ledger_of(declarations, events)
  assess(ledger).contradictions.map(contradiction => {
    contradiction.lines.map(id => untimed(ledger.lines[id].text))
  })
}

test "a place that was never measured may be empty or full" {
  expect assessed([]).held == Map.of_pairs([("north", tons(0, 900)), ("t12", tons(0, 12))])
}

test "salt is followed from a supplier to the roads" {
  found = assessed([
    "survey north 100±10t",
    "survey t12 empty",
    "delivery north 25±1t",
    "load north t12 8..10t",
    "spread t12 5..6t",
    "loss north 0..2t",
  ])
  expect found.held == Map.of_pairs([("north", tons(102, 128)), ("t12", tons(2, 5))])
  expect found.totals == Totals { in_county: tons(106, 131), on_roads: tons(5, 6) }
}

test "a truck that brings back all it has left costs the shed only what it spread" {
  found = assessed([
    "survey north 100±0t",
    "survey t12 empty",
    "load north t12 ?",
    "spread t12 5..6t",
    "unload t12 north all",
  ])
  expect found.held["north"] == tons(94, 95)
}

test "a later survey narrows an earlier load" {
  found = assessed([
    "survey north 100±0t",
    "survey t12 empty",
    "load north t12 5..11t",
    "survey t12 8..9t",
  ])
  expect found.held["north"] == tons(91, 92)
}

test "a load leaves the county's total as it was" {
  before: List<Text> = ["survey north 100±10t", "survey t12 1..2t"]
  expect assessed(before + ["load north t12 3..9t"]).totals == assessed(before).totals
}

test "a contradiction names the records that it needs, and no others" {
  expect disputes([
    "delivery north 20±1t",
    "survey north 100±5t",
    "load north t12 10±1t",
    "spread t12 9±1t",
    "survey north 50±5t",
  ]) == [["survey north 100±5t", "load north t12 10±1t", "survey north 50±5t"]]
  expect disputes(["load north t12 15±1t"]) == [["truck t12 capacity 12t", "load north t12 15±1t"]]
  expect disputes(["delivery north 20±1t 25±1t"]) == [["delivery north 20±1t 25±1t"]]
}

test "an amount that nobody knows is quoted with the capacity that limits it" {
  events: List<Text> = ["survey t12 empty", "load bin t12 ?", "survey t12 10±1t"]
  expect disputes(events, "{county}\nshed bin capacity 5t") == [["shed bin capacity 5t"] + events]
}

test "records that contradict each other are reported once, with the widest gap between them" {
  expect disputes(["survey t12 15±1t"]) == [["truck t12 capacity 12t", "survey t12 15±1t"]]
  expect assessed(["delivery north 1±0t 2±0t 4±0t 1±0t"]).contradictions.map(each => each.gap)
    == [6000]
}

test "ranges that only touch don't contradict each other" {
  expect assessed(["survey north 90..100t", "survey north 100..110t"]).held["north"]
    == tons(100, 100)
}

test "a weighed load tightens the loads that were only counted, even earlier ones" {
  counted: List<Text> = [
    "survey north 100±0t",
    "survey t12 empty",
    "load north t12 4±0 buckets by cat",
    "spread t12 all",
  ]
  expect assessed(counted + ["load north t12 6±0t"]).held["north"] == tons(82, 90)

  found = assessed(counted + ["load north t12 3..4 buckets by cat 6±0t"])
  expect found.buckets["cat"].size.range == Range { low: 3000, high: 4000 }
  expect found.held["north"] == tons(86, 88)
}

test "a load that's weighed twice is one weighed load, and both weights narrow the bucket" {
  bucket = assessed(["delivery north 2±0 buckets by cat 3..5t 4..6t"]).buckets["cat"]
  expect bucket.weighed_loads == 1 and bucket.size.range == Range { low: 4000, high: 5000 }
}

test "a load that's counted twice is one weighed load" {
  found = assessed(["delivery north 2±1 buckets by cat 1..2 buckets by cat 3..5t"])
  expect found.buckets["cat"].weighed_loads == 1
}

test "a bucket that isn't a whole number of pounds contradicts nothing" {
  load = "delivery north 3±0 buckets by cat 4±0t"
  expect assessed([load, load + " 4±1t"]).buckets["cat"].size.range
    == Range { low: 2666, high: 2667 }
}

test "a load that no bucket explains is reported with what sized the bucket" {
  expect disputes(["delivery north 2±0 buckets by cat 9±1t"])
    == [["loader cat bucket 1..3t", "delivery north 2±0 buckets by cat 9±1t"]]

  loads: List<Text> = [
    "delivery north 4±0 buckets by cat 5±1t",
    "delivery north 4±0 buckets by cat 9±1t",
  ]
  expect disputes(loads) == [loads]
  expect disputes(["delivery north 0±0 buckets by cat 9±1t"]).size == 1
}

// No size explains both loads, but they're only half a pound apart, which rounding forgives.
test "a load that's within rounding of another doesn't push it out of the bucket's sizing" {
  half: List<Text> = ["delivery north 0.5±0 buckets by cat 1501lb±0lb"]
  whole: List<Text> = ["delivery north 1±0 buckets by cat 2000..3001lb"]
  both = assessed(each(whole + half, half + whole))
  expect both.contradictions.is_empty()
  for alone in [half, whole] {
    expect both.buckets["cat"].size.range.is_within(assessed(alone).buckets["cat"].size.range)
  }
}

// North's surveys contradict each other, and south's is sound.
fn south_after(events: List<Text>) -> Range? {
  surveys: List<Text> = ["survey north 100±1t", "survey north 300±1t", "survey south 50±1t"]
  found = assess(ledger_of("{county}\nshed south capacity 90t", surveys + events))
  expect found.contradictions.size == 1 and found.totals is none and not found.held.has("north")
  found.held.get("south")
}

test "a contradiction leaves the figures of a depot that isn't linked to it" {
  expect south_after(["load south t12 5±0t"]) == tons(44, 46)
}

test "a contradiction reaches a shed through a truck or a loader" {
  expect south_after(["load north t12 ?", "unload t12 south all"]) is none
  expect south_after(["loss north 1±0 buckets by cat", "loss south 1±0 buckets by cat"]) is none
}

test "a contradiction withholds the size of a bucket only if that loader is linked to it" {
  found = assess(ledger_of("{county}\nloader deere bucket 1..2t\nloader idle bucket 1..2t", [
    "delivery north 1±0 buckets by cat 9±0t",
    "delivery t12 1±0 buckets by deere 2±0t",
  ]))
  expect found.buckets.keys().sorted() == ["deere", "idle"]
}

test "the county's total adds up depots that aren't linked" {
  expect assessed(["survey north 100±1t", "survey t12 5±1t"]).totals?.in_county == tons(103, 107)
}
