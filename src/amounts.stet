// Amounts of salt that are only known to lie between two figures.

// A count times a bucket's size, added up over a season, may not fit in an Int.
pub type Pounds = i128

pub data Range { low: Pounds, high: Pounds } where low <= high

// A weight or a count as a record gives it.
pub type Measure = Range where it.low >= 0

pub fn Range.exactly(amount: Pounds) -> Range { Range { low: amount, high: amount } }

pub fn Range.has(self, amount: Pounds) -> Bool { @low <= amount <= @high }

pub fn Range.is_within(self, other: Range) -> Bool { other.low <= @low and @high <= other.high }

pub fn Range.plus(self, other: Range) -> Range {
  Range { low: @low + other.low, high: @high + other.high }
}

pub fn Range.minus(self, other: Range) -> Range {
  Range { low: @low - other.high, high: @high - other.low }
}

// How much more this is than `other`, which is never less than nothing.
pub fn Range.beyond(self, other: Range) -> Range {
  Range { low: max(@low - other.high, 0), high: max(@high - other.low, 0) }
}

pub fn divide_up(amount: i128, divisor: i128) -> i128 {
  require divisor > 0
  claim (result - 1) * divisor < amount <= result * divisor

  -(-amount).floor_div(divisor)
}
