import time
import ./helpers { ledger_of }

const county = "shed north capacity 900t\nloader cat bucket 1..3t"

// The minute of each break, which is also the position of its event.
fn break_minutes(events: List<Text>) -> List<Int> {
  ledger = ledger_of(county, events)
  find(ledger, groups.split(ledger)[0]).map(found => Int(time.time_of_day(found.at).minute))
}

test "records that agree have no break" {
  expect break_minutes(List.filled(each(0..10), "survey north 5±0t")).is_empty()
}

test "a break is found wherever it is" {
  size = each(2..20)
  wrong = each(1..size)
  var events: List<Text> = List.filled(size, "survey north 5±0t")
  events[wrong] = "survey north 6±0t"
  expect break_minutes(events) == [wrong]
}

test "a record that's impossible by itself is a break, even the first or the last" {
  expect break_minutes(List.filled(3, "survey north 901±0t")) == [0, 1, 2]
}

const needs_large_bucket: List<Text> = [
  "loss north all",
  "delivery north 1±0 buckets by cat",
  "survey north 3±0t",
]

const shows_small_bucket: List<Text> = ["delivery north 1±0 buckets by cat 1±0t"]

test "a weighed load doesn't make a break before its own time" {
  expect break_minutes(needs_large_bucket + shows_small_bucket) == [3]
}

test "a weighed load doesn't size the bucket after a break" {
  expect break_minutes(shows_small_bucket + needs_large_bucket + needs_large_bucket) == [3]
}
