import ./reader { mistake_in, places, read_text }
import ./refusals

fn action_of(record: Str) -> Action {
  read_text("{places}2027-01-04 04:10 {record}").events[0].action
}

test "each kind of event is read" {
  weights: List<amounts.Measure> = [Range { low: 1990, high: 2010 }]
  expect action_of("survey north 1t±10lb") == :survey("north", weights[0])
  expect action_of("survey t12 empty") == :survey("t12", Range.exactly(0))
  expect action_of("delivery north 1t±10lb")
    == :move(Move { from: :supplier, to: :place("north"), weights })
  expect action_of("load north t12 ?") == :move(Move { from: :place("north"), to: :place("t12") })
  expect action_of("unload t12 north all 1t±10lb")
    == :move(Move { from: :place("t12"), to: :place("north"), weights, empties: true })
  expect action_of("spread t12 1t±10lb") == :move(Move { from: :place("t12"), to: :roads, weights })
  expect action_of("loss north ?") == :move(Move { from: :place("north"), to: :lost })
}

type Word = weight(u8) | count(u8) | all

// The proof that a measurement never widens a range starts from a move that has kept them all.
test "a move keeps every measurement, in whatever order they're written" (
  first: Word,
  rest: List<Word>,
) {
  var record = "load north t12", move = Move { from: :place("north"), to: :place("t12") }
  for word in [first] + rest {
    match word {
      :weight(pounds) => {
        record.add(" {pounds}lb±0lb")
        move.weights.push(Range.exactly(pounds))
      }
      :count(buckets) => {
        record.add(" {buckets}±0 buckets by cat")
        move.counts.push(Count { loader: "cat", buckets: Range.exactly(Int(buckets) * 1000) })
      }
      :all => {
        record.add(" all")
        move.empties = true
      }
    }
  }

  expect action_of(record) == :move(move)
}

type Counter = cat | deere | volvo
type Said = weight | count(Counter)

test "a move of any kind is refused just if two loaders counted it" (
  first: Said,
  rest: List<Said>,
) {
  ends = each("delivery north", "load north t12", "unload t12 north", "spread t12", "loss north")
  var text = "loader deere bucket 1..2t\nloader volvo bucket 1..2t\n2027-01-04 04:10 {ends}"
  var counters = List<Counter>()
  for said in [first] + rest {
    match said {
      :weight => text.add(" 1..9t")
      :count(counter) => {
        text.add(" 3±1 buckets by {counter}")
        counters.push_unique(counter)
      }
    }
  }

  expect mistake_in(text) == match counters {
    [one, other, ..] => refusals.two_loaders(one.name, other.name)
    else => "no mistake"
  }
}

const lines_with_a_weight = [
  "shed east capacity WEIGHT",
  "truck t30 capacity WEIGHT",
  "loader deere bucket WEIGHT",
  "route hill from north needs WEIGHT",
  "route hill from north needs WEIGHT with t12",
  "2027-01-04 04:10 survey north WEIGHT",
  "2027-01-04 04:10 delivery north WEIGHT",
  "2027-01-04 04:10 load north t12 6±1 buckets by cat WEIGHT",
  "2027-01-04 04:10 unload t12 north WEIGHT all",
  "2027-01-04 04:10 spread t12 1..2t WEIGHT",
  "2027-01-04 04:10 loss north WEIGHT",
]

test "in any line, a weight needs its own unit just if its tolerance is in pounds" {
  line = each(lines_with_a_weight)
  (own_unit, separator, unit) = (each("", "t", "lb"), each("±", "+-", ".."), each("t", "lb"))
  word = "8.9{own_unit}{separator}17900{unit}"
  expect mistake_in(line.replace("WEIGHT", word))
    == if own_unit == "" and separator != ".." and unit == "lb" {
      refusals.missing_unit(word)
    } else {
      "no mistake"
    }
}

test "a capacity that's a range counts as its upper end" {
  expect read_text("shed east capacity 9..10t").places["east"].capacity == 20_000
}

test "a route may name a truck, even one that's declared later" {
  ledger =
    read_text("route with from north needs 1t with #12 # Al's\ntruck #12 capacity 9t\n{places}")
  expect ledger.routes
    == [Route { name: "with", shed: "north", need: Range.exactly(2000), truck: "#12" }]
}

test mistake_in {
  "barn east"                                         => "expected a date, `shed`, `truck`, `loader` or `route`"
  "shed east"                                         => "expected `shed NAME capacity WEIGHT`"
  "truck north capacity 9t"                           => "there's already a shed called north"
  "loader cat bucket 1..2t"                           => "there's already a loader called cat"
  "loader deere 1..2t"                                => "expected `loader NAME bucket WEIGHT`"
  "loader deere bucket 1.5t"                          => "say how precise `1.5t` is, as in 1.5t±5%"
  "2027-01-04 04:10 load north t12 6 buckets by cat"  => "say how precise `6` is, as in 6±5%"
  "2027-01-04 04:10 load north t12 6±1 buckets"       => "expected `COUNT buckets by LOADER`"
  "2027-01-04 04:10 load north t12 6±1 buckets by al" => "no loader is called al"
  "2027-01-04 04:10 load north t12 6t buckets by cat" => "`6t` isn't a count such as 6±0.5, 6±5% or 5..7"
  "route hill"                                        => "expected `route NAME from SHED needs WEIGHT`"
  "route hill from t12 needs 9t"                      => "t12 is a truck, but a shed belongs here"
  "route hill from north needs 9t with"               => "expected one truck after `with`"
  "route hill from north needs 9t with # t12"         => "expected one truck after `with`"
  "route hill from north needs 9t with t12 t12"       => "expected one truck after `with`"
  "route hill from north needs 9t with t12 with t12"  => "expected one truck after `with`"
  "route hill from north needs 9t with north"         => "north is a shed, but a truck belongs here"
  "route hill from north needs 9t with cat"           => "no shed or truck is called cat"
  "route hill from north needs 9t with -"             => "no shed or truck is called -"
  "route hill from north needs 9t t12"                => "expected `route NAME from SHED needs WEIGHT`"
  "route a from north needs 1t\nroute a from north needs 2t" => "there's already a route called a"
  "2027-01-04 04:10 survey north"                     => "expected `survey PLACE WEIGHT` or `survey PLACE empty`"
  "2027-01-04 04:10 delivery"                         => "expected `delivery PLACE AMOUNT`"
  "2027-01-04 04:10 unload t12"                       => "expected `unload TRUCK SHED AMOUNT`"
  "2027-01-04 04:10 spread"                           => "expected `spread TRUCK AMOUNT`"
  "2027-01-04"                                        => "expected a date, a time and what happened"
  "2027-02-30 04:10 loss north ?"                     => "`2027-02-30` isn't a date such as 2027-01-31"
  "2027-01-04 loss north ?"                           => "`loss` isn't a time such as 04:30"
  "2027-01-04 04:10"                                  => "expected survey, delivery, load, unload, spread, loss or restart after the time"
  "2027-01-04 04:10 restart north"                    => "expected nothing after `restart`, which is for the whole county"
  "2027-01-04 25:10 restart"                          => "`25:10` isn't a time such as 04:30"
  "2027-01-04 04:10 loss east ?"                      => "no shed or truck is called east"
  "2027-01-04 04:10 load t12 north ?"                 => "t12 is a truck, but a shed belongs here"
  "2027-01-04 04:10 load north north ?"               => "north is a shed, but a truck belongs here"
  "2027-01-04 04:10 unload north north ?"             => "north is a shed, but a truck belongs here"
  "2027-01-04 04:10 unload t12 t12 ?"                 => "t12 is a truck, but a shed belongs here"
  "2027-01-04 04:10 spread north ?"                   => "north is a shed, but a truck belongs here"
  "2027-01-04 04:10 delivery north 25t"               => "say how precise `25t` is, as in 25t±5%"
  "2027-01-04 04:10 load north"                       => "expected `load SHED TRUCK AMOUNT`"
  "2027-01-04 04:10 spread t12"                       => "expected an amount, or ? if nobody knows it"
  "2027-01-04 04:10 delivery north all"               => "a delivery can't be `all`"
  "2027-01-04 04:10 survey north 400t"                => "say how precise `400t` is, as in 400t±5%"
  "2027-01-04 04:10 loss t12 4kg"                     => "`4kg` isn't a weight such as 12t, 400t±10%, 8.9t±40lb or 380..420t"
}
