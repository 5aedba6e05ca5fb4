// Draws records, and reads the report on them as a dispatcher would.
import ./helpers { ledger_of, send_out }
import ./inputs
import ./ledger { LineId }
import ./reader

type Shed = north | south | east
type Truck = t1 | t2
type Tons = Int where 0 <= it <= 4

data Listed { shed: Shed, truck: Truck?, need: Tons }
type Plan = List<Listed> where it.size <= 8

// What's really there, and whether its survey is rough, and so reaches down to half of that.
data Pile { tons: Tons, is_rough: Bool }
type Piles = [Pile; 5]

const place_names: List<Text> = ["north", "south", "east", "t1", "t2"]

// Each route is named by its position in the plan.
fn ledger_for(plan: Plan, piles: Piles) -> Ledger {
  var declared = Shed.all.map(shed => "shed {shed} capacity 9t")
    + Truck.all.map(truck => "truck {truck} capacity 9t")
  for index, route in plan {
    truck = route.truck.map(named => " with {named}") else ""
    declared.push("route {index} from {route.shed} needs {route.need}t{truck}")
  }

  var surveys = List<Text>()
  for index, pile in piles {
    least = if pile.is_rough { pile.tons / 2 } else { pile.tons }
    surveys.push("survey {place_names[index]} {least}..{pile.tons}t")
  }

  ledger_of(declared.join("\n"), surveys)
}

data Row { route: Int, running_total: Text, verdict: Text }

fn printed_routes(ledger: Ledger) -> List<Row> {
  text = write(ledger, Outcome.of(ledger, false), 10)
  table = text.split_text("\n\n").first_where(each => each.starts_with("Route ")) else return []
  table.lines()[1..].map(line => {
    words = line.words().list()
    Row {
      route: words[0].to_int() else panic("a route is named by a number"),
      running_total: "{words[words.size - 3]} t",
      verdict: words[words.size - 1],
    }
  })
}

test "going down the table, every covered route finds its salt" (plan: Plan, piles: Piles) {
  sends_the_rest_too = each(false, true)
  var left = Map<Text, Int>()
  for index, pile in piles { left[place_names[index]] = pile.tons }
  for row in printed_routes(ledger_for(plan, piles)) {
    if row.verdict != "covered" and not sends_the_rest_too { continue }
    route = plan[row.route]
    finds_its_salt = send_out(route.need, route.truck?.name, route.shed.name, edit left)
    expect finds_its_salt or row.verdict != "covered"
  }
}

test "the table is grouped by shed unless sheds share a truck, and that changes no row" (
  plan: Plan,
  piles: Piles,
) {
  ledger = ledger_for(plan, piles)
  var rows = List<Row>()
  for route, coverage in routes.cover(ledger.routes, assessment.assess(ledger).held) {
    running_total = show_tons(coverage.running_total.high, :ceiling)
    rows.push(Row { route, running_total, verdict: coverage.verdict.name })
  }

  is_shared = plan.any(
    one => plan.any(
      other => one.truck is not none and one.truck == other.truck and one.shed != other.shed
    )
  )
  if not is_shared {
    rows.sort_by(
      row => plan.find_where(first => first.shed == plan[row.route].shed) else panic("it's there")
    )
  }

  expect printed_routes(ledger) == rows
}

// A count weighs more than any weight here, and so may a survey.
type Amount = unknown | counted | weighed(least: Tons, slack: Tons) | twice(Tons, Tons)
type Deed = declaration | survey | delivery(Amount) | loss(Amount)
data Entry { deed: Deed, hour: Tons, is_quoted: Bool }
type Log = List<Entry> where it.size <= 40

fn Amount.written(self) -> Text {
  match self {
    :unknown => "?"
    :counted => "9±0 buckets by cat"
    :weighed(least, slack) => "{least}..{least + slack}t"
    :twice(first, second) => "{first}..9t {second}..9t"
  }
}

// The lines aren't in order of time, and no two have the same one.
fn Entry.written(self, index: Int) -> Text {
  at = "2027-01-04 0{@hour}:{index.zero_pad(2)}"
  match @deed {
    :declaration => "truck t{index} capacity 9t"
    :survey => "{at} survey north 8..9t"
    :delivery(amount) => "{at} delivery north {amount.written()}"
    :loss(amount) => "{at} loss north {amount.written()}"
  }
}

fn Deed.has_weight_from(self, tons: Int) -> Bool {
  match self {
    :delivery(:weighed(least, _)) | :loss(:weighed(least, _)) => least == tons
    :delivery(:twice(first, second)) | :loss(:twice(first, second)) =>
      first == tons or second == tons
    else => false
  }
}

// Follows README.md's words.
fn kept_of(quoted: [LineId], log: Log, limit: Size) -> List<LineId> {
  var wanted = List<LineId>()
  for tons in reverse 0..5 {
    if quoted.first_where(id => log[id].deed.has_weight_from(tons)) is some(heaviest) {
      wanted.push(heaviest)
      break
    }
  }

  for id in quoted.filter(each => log[each].deed is :survey) + copy quoted {
    wanted.push_unique(id)
  }

  quoted.filter(id => wanted.first_items(limit).has(id))
}

test "a short list keeps its heaviest move, then its surveys, then its first lines" (log: Log) {
  var lines = List<Text>(), quoted = List<LineId>()
  for id, entry in log {
    lines.push(entry.written(id))
    if entry.is_quoted { quoted.push(id) }
  }

  text = (lines + ["shed north capacity 9t", "loader cat bucket 1..2t"]).join("\n")
  ledger = reader.read([inputs.File { name: "log", text }])
  limit = each(1, 3, 10, 99)
  section = disputes(ledger, [Contradiction { lines: quoted, gap: 1 }], limit)[0]
  expect section.lines().filter(line => line.starts_with("  log:")).join("\n")
    == kept_of(quoted, log, limit).map(id => "  log:{id + 1}: {lines[id]}").join("\n")
}

type Trips = Int where 10 <= it <= 40

test "a move that's typed a hundred times too heavy is shown, wherever it is" (
  trips: Trips,
  position: Size,
) {
  var log = List<Text>()
  for _ in 0..trips {
    log.extend(["delivery north 25.12t±40lb", "loss north 24.5t±1%"])
  }

  wrong = position % log.size
  log[wrong] = log[wrong].replace("25.12t", "2512t").replace("24.5t", "2450t")
  surveys: List<Text> = ["survey north 5000t±1%"]
  ledger = ledger_of("shed north capacity 9000t", surveys + log + surveys)
  report = write(ledger, Outcome.of(ledger, each(false, true)), 10)
  expect report.contains(log[wrong]) and report.contains("which --all shows")
}
