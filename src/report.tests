// Draws records, and reads the report on them as a dispatcher would.
import ./helpers { ledger_of }

type Shed = north | south | east
type Truck = t1 | t2
type Tons = Int where 0 <= it <= 4

data Listed { shed: Shed, truck: Truck?, need: Tons }
type Plan = List<Listed> where it.size <= 8

// What's really there, and how far below that its survey reaches.
data Pile { tons: Tons, is_rough: Bool }
type Piles = [Pile; 5]

const place_names: List<Text> = ["north", "south", "east", "t1", "t2"]

// Each route is named by its position in the plan.
fn ledger_for(plan: Plan, piles: Piles) -> Ledger {
  var declared = Shed.all.map(shed => "shed {shed} capacity 9t")
    + Truck.all.map(truck => "truck {truck} capacity 9t")
  for index, route in plan {
    truck = route.truck.map(named => " with {named}") else ""
    declared.push("route {index} from {route.shed} needs {route.need}t{truck}")
  }

  var surveys = List<Text>()
  for index, pile in piles {
    least = if pile.is_rough { pile.tons / 2 } else { pile.tons }
    surveys.push("survey {place_names[index]} {least}..{pile.tons}t")
  }

  ledger_of(declared.join("\n"), surveys)
}

data Row { route: Int, running_total: Text, verdict: Text }

fn printed_routes(ledger: Ledger) -> List<Row> {
  text = write(ledger, Outcome.of(ledger, false), 10)
  table = text.split_text("\n\n").first_where(each => each.starts_with("Route ")) else return []
  table.lines()[1..].map(line => {
    words = line.words().list()
    Row {
      route: words[0].to_int() else panic("a route is named by a number"),
      running_total: "{words[words.size - 3]} t",
      verdict: words[words.size - 1],
    }
  })
}

fn take_up_to(wanted: Int, edit held: Int) -> Int {
  taken = min(wanted, held)
  held -= taken
  taken
}

test "going down the table, every covered route finds its salt" (plan: Plan, piles: Piles) {
  sends_the_rest_too = each(false, true)
  var left = Map<Text, Int>()
  for index, pile in piles { left[place_names[index]] = pile.tons }
  for row in printed_routes(ledger_for(plan, piles)) {
    if row.verdict != "covered" and not sends_the_rest_too { continue }
    route = plan[row.route]
    var lacking: Int = route.need
    if route.truck is some(truck) { lacking -= take_up_to(lacking, edit left[truck.name]) }
    lacking -= take_up_to(lacking, edit left[route.shed.name])
    expect lacking == 0 or row.verdict != "covered"
  }
}

test "the table is grouped by shed unless sheds share a truck, and that changes no row" (
  plan: Plan,
  piles: Piles,
) {
  ledger = ledger_for(plan, piles)
  var rows = List<Row>()
  for route, coverage in routes.cover(ledger.routes, assessment.assess(ledger).held) {
    running_total = show_tons(coverage.running_total.high, :ceiling)
    rows.push(Row { route, running_total, verdict: coverage.verdict.name })
  }

  is_shared = plan.any(
    one => plan.any(
      other => one.truck is not none and one.truck == other.truck and one.shed != other.shed
    )
  )
  if not is_shared {
    rows.sort_by(
      row => plan.find_where(first => first.shed == plan[row.route].shed) else panic("it's there")
    )
  }

  expect printed_routes(ledger) == rows
}
