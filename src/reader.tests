import ./amounts { Range }
import ./ledger { Action, Count, Move, Route }
import ./refusals

const places = "shed north capacity 900t\ntruck t12 capacity 12t\nloader cat bucket 1..2t\n"

fn read_text(text: Str) -> Ledger { read([File { name: "log", text }]) }

fn action_of(record: Str) -> Action {
  read_text("{places}2027-01-04 04:10 {record}").events[0].action
}

// The message for a line that follows the declarations.
fn mistake_in(line: Str) -> Text {
  _ = read_text(places + line) catch e {
    return e.mistakes.map(mistake => mistake.message).join("; ")
  }

  "no mistake"
}

test "each kind of event is read" {
  weights: List<amounts.Measure> = [Range { low: 1990, high: 2010 }]
  expect action_of("survey north 1t±10lb") == :survey("north", weights[0])
  expect action_of("survey t12 empty") == :survey("t12", Range.exactly(0))
  expect action_of("delivery north 1t±10lb")
    == :move(Move { from: :supplier, to: :place("north"), weights })
  expect action_of("load north t12 ?") == :move(Move { from: :place("north"), to: :place("t12") })
  expect action_of("unload t12 north all 1t±10lb")
    == :move(Move { from: :place("t12"), to: :place("north"), weights, empties: true })
  expect action_of("spread t12 1t±10lb") == :move(Move { from: :place("t12"), to: :roads, weights })
  expect action_of("loss north ?") == :move(Move { from: :place("north"), to: :lost })
}

type Word = weight(u8) | count(u8) | all

// The proof that a measurement never widens a range starts from a move that has kept them all.
test "a move keeps every measurement, in whatever order they're written" (
  first: Word,
  rest: List<Word>,
) {
  var record = "load north t12", move = Move { from: :place("north"), to: :place("t12") }
  for word in [first] + rest {
    match word {
      :weight(pounds) => {
        record.add(" {pounds}lb±0lb")
        move.weights.push(Range.exactly(pounds))
      }
      :count(buckets) => {
        record.add(" {buckets}±0 buckets by cat")
        move.counts.push(Count { loader: "cat", buckets: Range.exactly(Int(buckets) * 1000) })
      }
      :all => {
        record.add(" all")
        move.empties = true
      }
    }
  }

  expect action_of(record) == :move(move)
}

type Counter = cat | deere | volvo
type Said = weight | count(Counter)

test "a move of any kind is refused just if two loaders counted it" (
  first: Said,
  rest: List<Said>,
) {
  ends = each("delivery north", "load north t12", "unload t12 north", "spread t12", "loss north")
  var text = "loader deere bucket 1..2t\nloader volvo bucket 1..2t\n2027-01-04 04:10 {ends}"
  var counters = List<Counter>()
  for said in [first] + rest {
    match said {
      :weight => text.add(" 1..9t")
      :count(counter) => {
        text.add(" 3±1 buckets by {counter}")
        counters.push_unique(counter)
      }
    }
  }

  expect mistake_in(text) == match counters {
    [one, other, ..] => refusals.two_loaders(one.name, other.name)
    else => "no mistake"
  }
}

const lines_with_a_weight = [
  "shed east capacity WEIGHT",
  "truck t30 capacity WEIGHT",
  "loader deere bucket WEIGHT",
  "route hill from north needs WEIGHT",
  "route hill from north needs WEIGHT with t12",
  "2027-01-04 04:10 survey north WEIGHT",
  "2027-01-04 04:10 delivery north WEIGHT",
  "2027-01-04 04:10 load north t12 6±1 buckets by cat WEIGHT",
  "2027-01-04 04:10 unload t12 north WEIGHT all",
  "2027-01-04 04:10 spread t12 1..2t WEIGHT",
  "2027-01-04 04:10 loss north WEIGHT",
]

test "in any line, a weight needs its own unit just if its tolerance is in pounds" {
  line = each(lines_with_a_weight)
  (own_unit, separator, unit) = (each("", "t", "lb"), each("±", "+-", ".."), each("t", "lb"))
  word = "8.9{own_unit}{separator}17900{unit}"
  expect mistake_in(line.replace("WEIGHT", word))
    == if own_unit == "" and separator != ".." and unit == "lb" {
      refusals.missing_unit(word)
    } else {
      "no mistake"
    }
}

test "a capacity that's a range counts as its upper end" {
  expect read_text("shed east capacity 9..10t").places["east"].capacity == 20_000
}

test "a route may name a truck, even one that's declared later" {
  ledger =
    read_text("route with from north needs 1t with #12 # Al's\ntruck #12 capacity 9t\n{places}")
  expect ledger.routes
    == [Route { name: "with", shed: "north", need: Range.exactly(2000), truck: "#12" }]
}

test "files are merged by time, and a tie keeps the order that it was given in" {
  ledger = read([
    File { name: "a", text: "2027-01-05 01:00 loss north ?\n2027-01-04 09:00 loss north ?" },
    File { name: "b", text: "2027-01-04 09:00 loss t12 ?\n2027-01-04 08:59 loss t12 ?\n{places}" },
  ])
  expect ledger.events.map(event => event.line) == [3, 1, 2, 0]
}

test "comments, blank lines and a byte-order mark are passed over" {
  ledger = read_text("\u{feff}#fleet\r\n\r\n  truck\t#12  capacity 12t # the new one\r\n")
  expect ledger.lines[..] == [Line { file: "log", number: 3, text: "truck #12 capacity 12t" }]
}

// Each way that Unicode has to end a line, and the one that a file converted twice has.
table LineEnd  | text: Str  | is_counted: Bool {
  lf           | "\n"       | true
  cr_lf        | "\r\n"     | true
  cr           | "\r"       | true
  cr_cr_lf     | "\r\r\n"   | true
  vertical_tab | "\u{b}"    | false
  form_feed    | "\u{c}"    | false
  next_line    | "\u{85}"   | false
  line         | "\u{2028}" | false
  paragraph    | "\u{2029}" | false
}

type Written = blank | comment | record | commented_record

test "every record is read from its own line, whatever ends the lines" (
  written: List<Written>,
  end: LineEnd,
) {
  var text = "", records = List<Line>()
  for index, kind in written {
    record = "shed s{index} capacity 1t"
    text.add(match kind {
      :blank => ""
      :comment => "# {record}"
      :record => record
      :commented_record => "{record} # by Al"
    })

    text.add(end.text)
    if kind is :record | :commented_record {
      number = if end.is_counted { index + 1 } else { 1 }
      records.push(Line { file: "log", number, text: record })
    }
  }

  expect read_text(text).lines[..] == records
}

test mistake_in {
  "barn east"                                         => "expected a date, `shed`, `truck`, `loader` or `route`"
  "shed east"                                         => "expected `shed NAME capacity WEIGHT`"
  "truck north capacity 9t"                           => "there's already a shed called north"
  "loader cat bucket 1..2t"                           => "there's already a loader called cat"
  "loader deere 1..2t"                                => "expected `loader NAME bucket WEIGHT`"
  "loader deere bucket 1.5t"                          => "say how precise `1.5t` is, as in 1.5t±5%"
  "2027-01-04 04:10 load north t12 6 buckets by cat"  => "say how precise `6` is, as in 6±5%"
  "2027-01-04 04:10 load north t12 6±1 buckets"       => "expected `COUNT buckets by LOADER`"
  "2027-01-04 04:10 load north t12 6±1 buckets by al" => "no loader is called al"
  "2027-01-04 04:10 load north t12 6t buckets by cat" => "`6t` isn't a count such as 6±0.5, 6±5% or 5..7"
  "route hill"                                        => "expected `route NAME from SHED needs WEIGHT`"
  "route hill from t12 needs 9t"                      => "t12 is a truck, but a shed belongs here"
  "route hill from north needs 9t with"               => "expected one truck after `with`"
  "route hill from north needs 9t with # t12"         => "expected one truck after `with`"
  "route hill from north needs 9t with t12 t12"       => "expected one truck after `with`"
  "route hill from north needs 9t with t12 with t12"  => "expected one truck after `with`"
  "route hill from north needs 9t with north"         => "north is a shed, but a truck belongs here"
  "route hill from north needs 9t with cat"           => "no shed or truck is called cat"
  "route hill from north needs 9t with -"             => "no shed or truck is called -"
  "route hill from north needs 9t t12"                => "expected `route NAME from SHED needs WEIGHT`"
  "route a from north needs 1t\nroute a from north needs 2t" => "there's already a route called a"
  "2027-01-04 04:10 survey north"                     => "expected `survey PLACE WEIGHT` or `survey PLACE empty`"
  "2027-01-04 04:10 delivery"                         => "expected `delivery PLACE AMOUNT`"
  "2027-01-04 04:10 unload t12"                       => "expected `unload TRUCK SHED AMOUNT`"
  "2027-01-04 04:10 spread"                           => "expected `spread TRUCK AMOUNT`"
  "2027-01-04"                                        => "expected a date, a time and what happened"
  "2027-02-30 04:10 loss north ?"                     => "`2027-02-30` isn't a date such as 2027-01-31"
  "2027-01-04 loss north ?"                           => "`loss` isn't a time such as 04:30"
  "2027-01-04 04:10"                                  => "expected survey, delivery, load, unload, spread, loss or restart after the time"
  "2027-01-04 04:10 restart north"                    => "expected nothing after `restart`, which is for the whole county"
  "2027-01-04 25:10 restart"                          => "`25:10` isn't a time such as 04:30"
  "2027-01-04 04:10 loss east ?"                      => "no shed or truck is called east"
  "2027-01-04 04:10 load t12 north ?"                 => "t12 is a truck, but a shed belongs here"
  "2027-01-04 04:10 load north north ?"               => "north is a shed, but a truck belongs here"
  "2027-01-04 04:10 unload north north ?"             => "north is a shed, but a truck belongs here"
  "2027-01-04 04:10 unload t12 t12 ?"                 => "t12 is a truck, but a shed belongs here"
  "2027-01-04 04:10 spread north ?"                   => "north is a shed, but a truck belongs here"
  "2027-01-04 04:10 delivery north 25t"               => "say how precise `25t` is, as in 25t±5%"
  "2027-01-04 04:10 load north"                       => "expected `load SHED TRUCK AMOUNT`"
  "2027-01-04 04:10 spread t12"                       => "expected an amount, or ? if nobody knows it"
  "2027-01-04 04:10 delivery north all"               => "a delivery can't be `all`"
  "2027-01-04 04:10 survey north 400t"                => "say how precise `400t` is, as in 400t±5%"
  "2027-01-04 04:10 loss t12 4kg"                     => "`4kg` isn't a weight such as 12t, 400t±10%, 8.9t±40lb or 380..420t"
}

test "every mistake is reported, in the order of the lines" {
  expect mistake_in("2027-01-04 04:10 loss east ?\nroute hill")
    == "no shed or truck is called east; expected `route NAME from SHED needs WEIGHT`"
}

test "a wrong declaration isn't buried under the records that use it" {
  expect mistake_in("2027-01-04 04:10 loss east ?\nshed east")
    == "expected `shed NAME capacity WEIGHT`"
}

test "a move can't be entered twice, but a survey can" {
  expect mistake_in("2027-01-04 04:10 delivery north 25t±40lb\n".repeat(2))
    == refusals.repeated_move("log:4")
  expect mistake_in("2027-01-04 04:10 survey t12 empty\n".repeat(2)) == "no mistake"
}

test "a line that's refused counts toward its file's direction, if its time can be read" {
  tie = "2027-01-04 04:10 loss north ?\n2027-01-04 04:10 survey north empty"
  (first, falls) =
    each(("2027-01-04 05:00", true), ("2027-01-04 25:00 restart", false), ("2027-01-05", false))
  expect mistake_in("{first}\n{tie}").contains("runs backward") == falls
}

type Choice = Size where it < 2
type Style = Size where it < 3

// What a move says, and how it's written. Each inner list below is three ways to say one thing.
data Meaning { time: Choice, ends: Choice, weight: Choice, count: Choice, is_all: Bool }
data Spelling { time: Style, weight: Style, count: Style, is_reversed: Bool, is_doubled: Bool }

const written_times = [
  ["04:10", "04:10:00", "04:10:00.000"],
  ["04:10:30", "04:10:30.0", "04:10:30.000"],
]

const written_ends = ["load north t12", "unload t12 north"]

const written_weights = [
  ["8t±5%", "7.6..8.4t", "16000lb+-800lb"],
  ["8t±1t", "8.0+-1t", "7t..18000lb"],
]

const written_counts = [
  ["6±0.5 buckets", "5.5..6.5 bucket", "6+-0.50 buckets"],
  ["6±1 buckets", "5..7 bucket", "6+-1 buckets"],
]

fn spelled(meaning: Meaning, spelling: Spelling) -> Text {
  var said: List<Text> = [
    written_weights[meaning.weight][spelling.weight],
    "{written_counts[meaning.count][spelling.count]} by cat",
    "1..12t",
    "1..9 buckets by cat",
  ]
  if meaning.is_all { said.push("all") }
  if spelling.is_doubled { said = said + said }
  if spelling.is_reversed { said.reverse() }
  "2027-01-04 {written_times[meaning.time][spelling.time]} {written_ends[meaning.ends]} {said.join(" ")}\n"
}

test "a move is refused just if it has an earlier one's time and ends, however they're spelled" (
  first: Meaning,
  other: Meaning,
  spellings: [Spelling; 2],
) {
  second = each(first, other)
  expect mistake_in(spelled(first, spellings[0]) + spelled(second, spellings[1]))
    == if first.time == second.time and first.ends == second.ends {
      refusals.repeated_move("log:4")
    } else {
      "no mistake"
    }
}
