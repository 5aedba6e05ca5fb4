// How much a loader's bucket holds. It has one size, and a count's precision covers how full
// each scoop was.
import ./amounts { Measure, Pounds, Range, divide_up }
import ./figures { thousandths }
import ./ledger { Count, Event, Ledger, LineId, Loader, Reading }

pub data Bucket { size: Reading, weighed_loads: Int = 0 }

// A count and a weight of the same salt.
pub data Weighing { count: Count, weight: Measure }

pub spec fn is_weighed(events: [Event], load: Weighing) -> Bool {
  any event in events {
    event.action is :move(move) and move.counts.has(load.count) and move.weights.has(load.weight)
  }
}

// Whether a test holds of every load that a loader counted and someone weighed.
pub spec fn all_weighed(ledger: Ledger, loader: Str, holds: fn(Range, Range) -> Bool) -> Bool {
  every load: Weighing {
    if is_weighed(ledger.events, load) and load.count.loader == loader {
      holds(load.count.buckets, load.weight)
    }
  }
}

// Whether a loader's records allow its bucket to hold `top / bottom` pounds.
pub spec fn could_be_size(ledger: Ledger, loader: Str, top: Int, bottom: Int) -> Bool {
  ledger.loaders.get(loader) is some(stated)
    and has_fraction(stated.bucket, top, bottom)
    and all_weighed(ledger, loader, (count, weight) => explains(top, bottom, count, weight))
}

// Whether a range has been narrowed by every weighed load that doesn't contradict it, and by
// nothing else.
pub spec fn is_calibrated(ledger: Ledger, loader: Str, size: Range) -> Bool {
  ledger.loaders.get(loader) is some(stated)
    and size.is_within(stated.bucket)
    and all_weighed(ledger, loader, (count, weight) => is_settled(size, count, weight))
    and every other: Range {
      if other.is_within(stated.bucket)
          and all_weighed(ledger, loader, (count, weight) => heeds(other, count, weight)) {
        other.is_within(size)
      }
    }
}

// Narrows each loader's stated size by every load that was both counted and weighed, whenever
// that was.
pub fn calibrate(ledger: Ledger) -> Map<Text, Bucket> {
  claim every name: Text { result.has(name) == ledger.loaders.has(name) }
  claim every name, bucket in result { is_calibrated(ledger, name, bucket.size.range) }

  // A bucket's true size is never ruled out.
  claim every name, bucket in result {
    every top: Int {
      every bottom: Int {
        if could_be_size(ledger, name, top, bottom) { has_fraction(bucket.size.range, top, bottom) }
      }
    }
  }

  loads = weighings(ledger.events)
  var buckets = Map<Text, Bucket>()
  for name, _ in ledger.loaders {
    size = size_of(ledger, name, loads)
    buckets[name] = Bucket { size, weighed_loads: count_weighed(ledger.events, name) }
  }

  buckets
}

// Lists each pair of a count and a weight, with its record.
fn weighings(events: [Event]) -> List<(Weighing, LineId)> {
  claim every load: Weighing {
    is_weighed(events, load) == any pair in result { pair.0 == load }
  }

  var loads = List<(Weighing, LineId)>()
  for event in events {
    :move(move) = event.action else continue
    for count in move.counts {
      for weight in move.weights { loads.push((Weighing { count, weight }, event.line)) }
    }
  }

  loads
}

fn count_weighed(events: [Event], loader: Str) -> Int {
  events.count(event => {
    :move(move) = event.action else return false
    not move.weights.is_empty() and move.counts.any(count => count.loader == loader)
  })
}

fn size_of(ledger: Ledger, name: Str, loads: [(Weighing, LineId)]) -> Reading {
  proved require every load: Weighing {
    is_weighed(ledger.events, load) == any pair in loads { pair.0 == load }
  }

  claim is_calibrated(ledger, name, result.range)
  claim every top: Int {
    every bottom: Int {
      if could_be_size(ledger, name, top, bottom) { has_fraction(result.range, top, bottom) }
    }
  }

  stated = ledger.loaders[name]
  var size = Reading.of(stated.bucket, stated.line)
  for at, (load, line) in loads {
    invariant size.range.is_within(stated.bucket)
    invariant every pair in loads[..at] {
      if pair.0.count.loader == name { is_settled(size.range, pair.0.count.buckets, pair.0.weight) }
    }

    invariant every other: Range {
      if other.is_within(stated.bucket)
          and all_weighed(ledger, name, (count, weight) => heeds(other, count, weight)) {
        other.is_within(size.range)
      }
    }

    if load.count.loader != name { continue }

    // A load that no size explains teaches nothing. Its count and its weight then conflict in the
    // timeline, which reports them.
    range = narrowed(size.range, load.count.buckets, load.weight) else continue

    // Narrowing the range can't unsettle an earlier load.
    prove every pair in loads[..at] {
      if pair.0.count.loader == name { is_settled(range, pair.0.count.buckets, pair.0.weight) }
    } by {
      stays_settled(size.range, range, pair.0.count.buckets, pair.0.weight)
    }

    if range.low > size.range.low { size.low_from = [line] }
    if range.high < size.range.high { size.high_from = [line] }
    size.range = range
  }

  size
}

proof fn stays_settled(rough: Range, size: Range, count: Measure, weight: Range) {
  require size.is_within(rough)
  claim if is_settled(rough, count, weight) { is_settled(size, count, weight) }
}

// The weight of a counted load, which rests on its own record and on those that sized the bucket.
pub fn Bucket.weigh(self, count: Count, line: LineId) -> Reading {
  claim every pounds: Pounds {
    result.range.has(pounds) == may_weigh(@size.range, count.buckets, pounds)
  }

  claim result.range.low >= 0

  Reading {
    range: load_weight(@size.range, count.buckets),
    low_from: @size.low_from + [line],
    high_from: @size.high_from + [line],
  }
}

// Whether a range has the fraction `top / bottom` in it. Real sizes needn't be whole pounds.
pub spec fn has_fraction(range: Range, top: Int, bottom: Int) -> Bool {
  bottom > 0 and range.low * bottom <= top <= range.high * bottom
}

// Whether some count in the range, of buckets that hold `top / bottom`, has a weight in the range.
spec fn explains(top: Int, bottom: Int, count: Range, weight: Range) -> Bool {
  top * count.low <= weight.high * thousandths * bottom
    and weight.low * thousandths * bottom <= top * count.high
}

// Whether buckets of these sizes and counts can come to this weight, give or take less than a
// pound.
pub spec fn may_weigh(size: Range, count: Range, pounds: Int) -> Bool {
  size.low * count.low < (pounds + 1) * thousandths
    and (pounds - 1) * thousandths < size.high * count.high
}

// Whether a load's count and its weight have no amount in common.
pub spec fn clashes(size: Range, count: Range, weight: Range) -> Bool {
  size.low * count.low >= (weight.high + 1) * thousandths
    or (weight.low - 1) * thousandths >= size.high * count.high
}

// Whether a range has no sizes that a weighed load rules out, apart from rounding.
pub spec fn heeds(size: Range, count: Range, weight: Range) -> Bool {
  (count.high == 0 or weight.low * thousandths - leeway(count.high) < (size.low + 1) * count.high)
    and (count.low == 0
      or (size.high - 1) * count.low < weight.high * thousandths + leeway(count.low))
}

pub spec fn is_settled(size: Range, count: Range, weight: Range) -> Bool {
  heeds(size, count, weight) or clashes(size, count, weight)
}

// The sizes that are left once a load has been weighed, or none if no size explains it.
pub fn narrowed(size: Range, count: Range, weight: Range) -> Range? {
  require size.low >= 0, count.low >= 0, weight.low >= 0

  // A weighed load never widens a bucket's range, and never rules out its true size.
  claim if result is some(left) { left.is_within(size) }
  claim every top: Int {
    every bottom: Int {
      if has_fraction(size, top, bottom) and explains(top, bottom, count, weight) {
        result is some(left) and has_fraction(left, top, bottom)
      }
    }
  }

  // It's the widest range that heeds the load.
  claim if result is some(left) { heeds(left, count, weight) }
  claim every other: Range {
    if other.is_within(size) and heeds(other, count, weight) {
      result is some(left) and other.is_within(left)
    }
  }

  // A load is only passed over if the timeline will report it.
  claim if result is none { clashes(size, count, weight) }

  low = if count.high > 0 { max(size.low, smallest(count.high, weight.low)) } else { size.low }
  high = if count.low > 0 { min(size.high, largest(count.low, weight.high)) } else { size.high }
  if low <= high { Range { low, high } } else { none }
}

// A counted load is rounded outward by up to a pound, and so is a bucket. For less than one bucket
// the second comes to less than the first, and this makes up the difference, in thousandths.
fn leeway(count: i128) -> i128 { max(thousandths - count, 0) }

// The smallest size at which this many buckets weigh enough, rounded down.
fn smallest(count: i128, weight: Pounds) -> Pounds {
  require count > 0
  claim every top: Int {
    every bottom: Int {
      if bottom > 0 and weight * thousandths * bottom <= top * count { result * bottom <= top }
    }
  }

  (weight * thousandths - leeway(count)).floor_div(count)
}

// The largest size at which this many buckets don't weigh too much, rounded up.
fn largest(count: i128, weight: Pounds) -> Pounds {
  require count > 0
  claim every top: Int {
    every bottom: Int {
      if bottom > 0 and top * count <= weight * thousandths * bottom { top <= result * bottom }
    }
  }

  divide_up(weight * thousandths + leeway(count), count)
}

pub fn load_weight(size: Range, count: Range) -> Range {
  require size.low >= 0, count.low >= 0

  // The range reaches from the fewest and smallest buckets to the most and largest.
  claim result.low * thousandths <= size.low * count.low
  claim result.high * thousandths >= size.high * count.high

  // It reaches no further than rounding takes it.
  claim every pounds: Pounds { result.has(pounds) == may_weigh(size, count, pounds) }

  Range {
    low: (size.low * count.low).floor_div(thousandths),
    high: divide_up(size.high * count.high, thousandths),
  }
}

// A narrower bucket, or a narrower count, gives a narrower load.
pub proof fn narrower_bucket_narrows_load(
  rough_size: Range,
  rough_count: Range,
  size: Range,
  count: Range,
) {
  require rough_size.low >= 0, rough_count.low >= 0
  require size.is_within(rough_size), count.is_within(rough_count)
  claim if load_weight(rough_size, rough_count) returns before {
    if load_weight(size, count) returns after { after.is_within(before) }
  }
}

// More weighed loads never widen a bucket, so long as none of them contradicts it. Unlike
// `rules.measuring_never_widens`, this covers new moves and a tighter declared size, and holds even
// if other records contradict each other.
pub proof fn more_loads_never_widen(rough: Ledger, precise: Ledger, loader: Str) {
  require rough.loaders.get(loader) is some(vague)
    and precise.loaders.get(loader) is some(stated)
    and stated.bucket.is_within(vague.bucket)
  require every load: Weighing {
    if is_weighed(rough.events, load) { is_weighed(precise.events, load) }
  }

  claim if calibrate(rough) returns before {
    if calibrate(precise) returns after {
      size = after[loader].size.range
      if all_weighed(precise, loader, (count, weight) => not clashes(size, count, weight)) {
        size.is_within(before[loader].size.range)
      }
    }
  }
}
