// How much a loader's bucket holds. It has one size, and a count's precision covers how full
// each scoop was.
import ./amounts { Pounds, Range, divide_up }
import ./figures { thousandths }
import ./ledger { Count, Ledger, LineId, Reading }

pub data Bucket { size: Reading, weighed_loads: Int = 0 }

// Narrows each loader's stated size by every load that was both counted and weighed, whenever
// that was.
pub fn calibrate(ledger: Ledger) -> Map<Text, Bucket> {
  var buckets = Map<Text, Bucket>()
  for name, loader in ledger.loaders {
    buckets[name] = Bucket { size: Reading.of(loader.bucket, loader.line) }
  }

  for event in ledger.events {
    :move(move) = event.action else continue
    for count in move.counts {
      edit bucket = buckets[count.loader]
      if not move.weights.is_empty() { bucket.weighed_loads += 1 }
      for weight in move.weights { bucket.learn(count.buckets, weight, event.line) }
    }
  }

  buckets
}

// A load that no size explains teaches nothing. Its count and its weight then conflict in the
// timeline, which reports them.
fn Bucket.learn(edit self, count: Range, weight: Range, line: LineId) {
  range = narrowed(@size.range, count, weight) else return
  if range.low > @size.range.low { @size.low_from = [line] }
  if range.high < @size.range.high { @size.high_from = [line] }
  @size.range = range
}

// The weight of a counted load, which rests on its own record and on those that sized the bucket.
pub fn Bucket.weigh(self, count: Count, line: LineId) -> Reading {
  Reading {
    range: load_weight(@size.range, count.buckets),
    low_from: @size.low_from + [line],
    high_from: @size.high_from + [line],
  }
}

// Whether a range has the fraction `top / bottom` in it. Real sizes needn't be whole pounds.
spec fn has_fraction(range: Range, top: Int, bottom: Int) -> Bool {
  bottom > 0 and range.low * bottom <= top <= range.high * bottom
}

// Whether some count in the range, of buckets that hold `top / bottom`, has a weight in the range.
spec fn explains(top: Int, bottom: Int, count: Range, weight: Range) -> Bool {
  top * count.low <= weight.high * thousandths * bottom
    and weight.low * thousandths * bottom <= top * count.high
}

// Whether buckets of these sizes and counts can come to this weight, give or take less than a
// pound.
pub spec fn may_weigh(size: Range, count: Range, pounds: Int) -> Bool {
  size.low * count.low < (pounds + 1) * thousandths
    and (pounds - 1) * thousandths < size.high * count.high
}

// Whether a load's count and its weight have no amount in common.
spec fn clashes(size: Range, count: Range, weight: Range) -> Bool {
  size.low * count.low >= (weight.high + 1) * thousandths
    or (weight.low - 1) * thousandths >= size.high * count.high
}

// The sizes that are left once a load has been weighed, or none if no size explains it.
pub fn narrowed(size: Range, count: Range, weight: Range) -> Range? {
  require size.low >= 0, count.low >= 0, weight.low >= 0

  // A weighed load never widens a bucket's range, and never rules out its true size.
  claim if result is some(left) { left.is_within(size) }
  claim every top: Int {
    every bottom: Int {
      if has_fraction(size, top, bottom) and explains(top, bottom, count, weight) {
        result is some(left) and has_fraction(left, top, bottom)
      }
    }
  }

  // A load is only passed over if the timeline will report it.
  claim if result is none { clashes(size, count, weight) }

  low = if count.high > 0 { max(size.low, smallest(count.high, weight.low)) } else { size.low }
  high = if count.low > 0 { min(size.high, largest(count.low, weight.high)) } else { size.high }
  if low <= high { Range { low, high } } else { none }
}

// A counted load is rounded outward by up to a pound, and so is a bucket. For less than one bucket
// the second comes to less than the first, and this makes up the difference, in thousandths.
fn leeway(count: i128) -> i128 { max(thousandths - count, 0) }

// The smallest size at which this many buckets weigh enough, rounded down.
fn smallest(count: i128, weight: Pounds) -> Pounds {
  require count > 0
  claim every top: Int {
    every bottom: Int {
      if bottom > 0 and weight * thousandths * bottom <= top * count { result * bottom <= top }
    }
  }

  (weight * thousandths - leeway(count)).floor_div(count)
}

// The largest size at which this many buckets don't weigh too much, rounded up.
fn largest(count: i128, weight: Pounds) -> Pounds {
  require count > 0
  claim every top: Int {
    every bottom: Int {
      if bottom > 0 and top * count <= weight * thousandths * bottom { top <= result * bottom }
    }
  }

  divide_up(weight * thousandths + leeway(count), count)
}

pub fn load_weight(size: Range, count: Range) -> Range {
  require size.low >= 0, count.low >= 0

  // The range reaches from the fewest and smallest buckets to the most and largest.
  claim result.low * thousandths <= size.low * count.low
  claim result.high * thousandths >= size.high * count.high

  // It reaches no further than rounding takes it.
  claim every pounds: Pounds { result.has(pounds) == may_weigh(size, count, pounds) }

  Range {
    low: (size.low * count.low).floor_div(thousandths),
    high: divide_up(size.high * count.high, thousandths),
  }
}

// A narrower bucket, or a narrower count, gives a narrower load.
pub proof fn narrower_bucket_narrows_load(
  rough_size: Range,
  rough_count: Range,
  size: Range,
  count: Range,
) {
  require rough_size.low >= 0, rough_count.low >= 0
  require size.is_within(rough_size), count.is_within(rough_count)
  claim if load_weight(rough_size, rough_count) returns before {
    if load_weight(size, count) returns after { after.is_within(before) }
  }
}
