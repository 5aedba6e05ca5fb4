// Figures as people write them, such as 400t±10%, 8.9t±40lb and 5..7, and as a report shows them.
// All rounding is outward, so that a range never loses a value that it had.
import ./amounts { Pounds, Range }

const pounds_per_ton = 2000

// A figure has up to three decimals, so numbers are read in thousandths. Counts stay that way.
pub const thousandths = 1000

// These keep a count times a bucket's size far from overflow.
const max_whole_digits = 9
const max_percent = 1000

table Unit | suffix: Str {
  tons     | "t"
  pounds   | "lb"
  percent  | "%"
  plain    | ""
}

data Number { value: i128, unit: Unit }

type Figure = bare(Number) | around(Number, tolerance: Number) | between(Number, Number)

// The amounts that a figure allows, and whether it says how precise it is.
pub data Quantity { range: Range, states_precision: Bool }

pub type WeightError =
  | malformed
  | missing_unit  // it has a tolerance in pounds, but no unit of its own

// Reads a weight, in pounds.
pub fn read_weight(word: Str) -> Quantity {
  claim if succeeds {
    read_figure(word) is some(written)
      and is_rounded_outward(written, result.range, unit => if unit is :tons { 2000 } else { 1 })
  }

  figure = read_figure(word) else fail WeightError.malformed
  if figure is :around(Number { unit: :plain, .. }, Number { unit: :pounds, .. }) {
    fail WeightError.missing_unit
  }

  figure.quantity(pounds_per_unit) else fail WeightError.malformed
}

// Reads a number of buckets, in thousandths.
pub fn read_count(word: Str) -> Quantity? {
  claim if result is some(count) {
    read_figure(word) is some(written) and is_rounded_outward(written, count.range, _ => 1000)
  }

  figure = try read_figure(word)
  figure.quantity(unit => if unit is :plain { thousandths } else { none })
}

// Whether this is the narrowest range of whole numbers that has every amount a figure allows.
// `size` says how many of those a unit is.
spec fn is_rounded_outward(figure: Figure, range: Range, size: fn(Unit) -> Int) -> Bool {
  // A thousandth of a percent of a thousandth is the finest that a figure can be.
  one = 100_000_000
  (least, most) = match figure {
    :bare(number) => (exactly(number, size), exactly(number, size))
    :between(low, high) => (exactly(low, size), exactly(high, size))
    :around(middle, tolerance) => {
      error = if tolerance.unit is :percent {
        middle.value * size(middle.unit) * tolerance.value
      } else {
        exactly(tolerance, size)
      }

      (exactly(middle, size) - error, exactly(middle, size) + error)
    }
  }

  range.low * one <= max(least, 0) < (range.low + 1) * one
    and (range.high - 1) * one < most <= range.high * one
}

spec fn exactly(number: Number, size: fn(Unit) -> Int) -> Int {
  number.value * size(number.unit) * 100_000
}

table pounds_per_unit(unit: Unit) -> Int? {
  :tons              => pounds_per_ton
  :pounds            => 1
  :percent or :plain => none
}

// `scale` gives a unit's size in the result's terms, or none if the unit doesn't belong there.
fn Figure.quantity(self, scale: fn(Unit) -> Int?) -> Quantity? {
  Quantity { range: try @range(scale), states_precision: self is not :bare(_) }
}

fn Figure.range(self, scale: fn(Unit) -> Int?) -> Range? {
  match self {
    :bare(number) => {
      value = number.value * try scale(number.unit)
      outward(value, value, thousandths)
    }
    :between(low, high) =>
      outward(low.value * try scale(low.unit), high.value * try scale(high.unit), thousandths)
    :around(middle, tolerance) if tolerance.unit is :percent => {
      if tolerance.value > max_percent * thousandths { return none }
      value = middle.value * try scale(middle.unit)
      whole = 100 * thousandths
      outward(
        value * (whole - tolerance.value),
        value * (whole + tolerance.value),
        whole * thousandths,
      )
    }
    :around(middle, tolerance) => {
      value = middle.value * try scale(middle.unit)
      error = tolerance.value * try scale(tolerance.unit)
      outward(value - error, value + error, thousandths)
    }
  }
}

// Divides both ends, or returns none if they're in the wrong order. No amount is below zero,
// however wide its tolerance is.
fn outward(low: i128, high: i128, divisor: Int) -> Range? {
  if low > high { return none }
  Range { low: max(low, 0).floor_div(divisor), high: amounts.divide_up(high, divisor) }
}

// The first number may leave its unit to the second, as in 380..420t and 8.9±0.1t. But a scale
// weighs tons to within pounds, so a tolerance in pounds doesn't tell the number's unit.
fn read_figure(word: Str) -> Figure? {
  if read_pair(word, "..") is some((low, high)) {
    return :between(if high.unit is :percent { low } else { low.with_default(high.unit) }, high)
  }

  if (read_pair(word, "±") else read_pair(word, "+-")) is some((middle, tolerance)) {
    return :around(
      if tolerance.unit is :tons { middle.with_default(:tons) } else { middle },
      tolerance,
    )
  }

  :bare(try read_number(word))
}

fn Number.with_default(self, unit: Unit) -> Number {
  if @unit is :plain { Number { ..self, unit } } else { self }
}

fn read_pair(word: Str, separator: Str) -> (Number, Number)? {
  (before, after) = word.cut_text(separator)
  (try read_number(before), try read_number(try after))
}

fn read_number(text: Str) -> Number? {
  unit =
    Unit.all.first_where(unit => text.ends_with(unit.suffix)) else panic("any text ends in nothing")
  (whole, fraction) = text.trim_suffix(unit.suffix).cut('.')
  decimals = fraction else "0"
  if whole.size > max_whole_digits or not 1 <= decimals.size <= 3 { return none }
  ones = i128(try whole.parse_digits(10))
  Number { value: ones * thousandths + try decimals.pad_end(3, '0').parse_digits(10), unit }
}

// How a number of hundredths of a ton is written.
spec fn in_tons(hundredths: Int) -> [u8] {
  signed_decimal(hundredths / 100) + ".".bytes + zero_padded(hundredths % 100, 2) + " t".bytes
}

// Whether a text shows the most hundredths of a ton that are no more than these pounds.
pub spec fn shows_floor(text: Str, pounds: Int) -> Bool {
  text.bytes == in_tons(pounds.floor_div(20))
}

// Whether a text shows the fewest hundredths of a ton that are no less than these pounds.
pub spec fn shows_ceiling(text: Str, pounds: Int) -> Bool {
  text.bytes == in_tons(pounds.ceil_div(20))
}

// Shows a weight in tons, to two decimals. Round a lower figure down, and an upper one up.
pub fn show_tons(amount: Pounds, rounding: Round) -> Text {
  require amount >= 0
  claim if rounding is :floor { shows_floor(result, amount) }
  claim if rounding is :ceiling { shows_ceiling(result, amount) }

  hundredths = (amount * 100).div_round(pounds_per_ton, rounding) else panic("a ton isn't zero")
  "{hundredths / 100}.{Int(hundredths % 100).zero_pad(2)} t"
}
