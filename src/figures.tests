fn range(low: Pounds, high: Pounds) -> Range? { Range { low, high } }

fn pounds_in(word: Str) -> Range? {
  weight = read_weight(word) catch _ { return none }
  weight.range
}

fn buckets_in(word: Str) -> Range? { read_count(word)?.range }

test pounds_in {
  "400t±10%"   => range(720_000, 880_000)
  "400t+-10%"  => range(720_000, 880_000)
  "8.9t±40lb"  => range(17_760, 17_840)
  "8.9±0.1t"   => range(17_600, 18_000)
  "380..420t"  => range(760_000, 840_000)
  "1500lb..1t" => range(1500, 2000)
  "12t"        => range(24_000, 24_000)
  "1t±3t"      => range(0, 8000)
  "1t±150%"    => range(0, 5000)
  "101lb±1%"   => range(99, 103)
  "10.5lb"     => range(10, 11)
}

test buckets_in {
  "6±0.5" => range(5500, 6500)
  "6±5%"  => range(5700, 6300)
  "5..7"  => range(5000, 7000)
  "6t±1"  => none
  "6±1t"  => none
}

test "a weight that could be misread is refused" {
  word = each(
    "",
    "t",
    "12",
    "12±1",
    "12t±1",
    "12±5%",
    "8.9±40lb",
    "17800±40lb",
    "5%",
    "2..1t",
    "1.0001t",
    "-1t",
    "+1t",
    "1,200lb",
    "1.t",
    ".5t",
    "1e3t",
    "1t±-1t",
    "1t±1t±1t",
    "1...2t",
    "1..2..3t",
    "1t..5%",
    "1000000000t",
    "12kg",
    "1.+5t",
  )
  expect pounds_in(word) is none
}

test "the largest figure is read, and a larger tolerance isn't" {
  expect pounds_in("999999999.999t±1000%") == range(0, 21_999_999_999_978)
  expect pounds_in("1t±1000.001%") is none
}

type Thousandths = Int where 0 <= it <= 999_999_999_999
type Decimal3 = Decimal(3)

fn written(number: Thousandths) -> Text { Decimal3.units(number).text().without_trailing_zeros() }

// The claims start from the numbers that were read, so this tries the digits and the separators.
test "a figure is read as the numbers that were written" (
  first: Thousandths,
  second: Thousandths,
  first_unit: Unit,
  second_unit: Unit,
) {
  left = Number { value: first, unit: first_unit }
  right = Number { value: second, unit: second_unit }
  start = written(first) + first_unit.suffix
  end = written(second) + second_unit.suffix
  expect read_figure(start) == :bare(left)

  borrowing = Number { ..left, unit: second_unit }
  low = if first_unit is :plain and second_unit is :tons | :pounds { borrowing } else { left }
  middle = if first_unit is :plain and second_unit is :tons { borrowing } else { left }
  expect read_figure("{start}..{end}") == :between(low, right)
  expect read_figure("{start}{each("±", "+-")}{end}") == :around(middle, right)
}

// The slip may get a weight refused, or make it rougher, but mustn't rule out what was weighed.
test "tons that lose their t aren't read as some other weight" (
  tons: Thousandths,
  second: Thousandths,
  unit: Unit,
) {
  rest = "{each("±", "+-", "..")}{written(second)}{unit.suffix}"
  if pounds_in("{written(tons)}t{rest}") is some(meant)
      and pounds_in("{written(tons)}{rest}") is some(read) {
    expect meant.is_within(read)
  }
}

fn states_precision(word: Str) -> Bool { read_weight(word).states_precision }

test states_precision {
  "12t"     => false
  "12t±0t"  => true
  "11..12t" => true
}

test show_tons {
  0, :floor         => "0.00 t"
  2019, :floor      => "1.00 t"
  2001, :ceiling    => "1.01 t"
  800_100, :ceiling => "400.05 t"
}
