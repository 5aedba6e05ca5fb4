import random
import ./helpers { tons }

fn verdicts(needs: List<Range>, salt: Range?) -> List<Verdict> {
  var held = Map<Text, Range>()
  if salt is some(range) { held["north"] = range }
  routes = needs.map(need => Route { name: "hill", shed: "north", need })
  cover(routes, held).map(coverage => coverage.verdict)
}

test "routes share the shed's salt" {
  expect verdicts([tons(10, 10), tons(10, 10), tons(10, 10), tons(10, 10)], tons(20, 30))
    == [:covered, :covered, :uncertain, :short]
}

test "a small route doesn't pass a large one that comes first" {
  expect verdicts([tons(25, 25), tons(1, 1)], tons(20, 30)) == [:uncertain, :uncertain]
}

test "a route is covered by the most it needs, and short by the least" {
  expect verdicts([tons(15, 21)], tons(20, 30)) == [:uncertain]
  expect verdicts([tons(30, 40)], tons(20, 30)) == [:uncertain]
}

test "one pound too few isn't enough" {
  expect verdicts([tons(20, 20)], Range { low: 39_999, high: 99_999 }) == [:uncertain]
}

test "a shed with no figures covers nothing" { expect verdicts([tons(0, 0)], none) == [:disputed] }

test "only a route with a truck is let off for taking nothing" {
  expect verdicts([tons(40, 40), tons(0, 0), tons(0, 1)], tons(20, 30)) == [:short, :short, :short]
}

const sheds: List<Text> = ["north", "south"]
const trucks: List<Text> = ["t1", "t2"]
const max_routes = 5

// It's at most 5 lb.
fn draw_range(edit rng: random.Rng) -> Range {
  low = rng.below(5)
  Range { low, high: low + rng.below(2) }
}

// Every way to pick one amount from each range.
fn all_amounts(ranges: [Range]) -> List<List<Int>> {
  last = ranges.last() else return [[]]
  var picks = List<List<Int>>()
  for earlier in all_amounts(ranges[..ranges.size - 1]) {
    for amount in Int(last.low)..=Int(last.high) { picks.push(earlier + [amount]) }
  }

  picks
}

// What each route takes from its shed, once it has had what it can from its truck.
fn taken(routes: [Route], needs: [Int], take loads: List<Int>) -> List<Int> {
  var rest = copy needs
  for index, route in routes {
    truck = trucks.find_where(name => route.truck == name) else continue
    while rest[index] > 0 and loads[truck] > 0 {
      rest[index] -= 1
      loads[truck] -= 1
    }
  }

  rest
}

// Sends the routes out with every need and every load that the ranges allow.
fn model(routes: [Route], held: Map<Text, Range>) -> List<Coverage> {
  anything = Range { low: 0, high: routes.sum(route => route.need.high) }
  var outings = List<List<Int>>()
  for loads in all_amounts(trucks.map(name => held.get(name) else anything)) {
    for needs in all_amounts(routes.map(route => route.need)) {
      outings.push(taken(routes, needs, loads))
    }
  }

  List.filled_by(routes.size, index => judge(routes[..index + 1], outings, held))
}

// Judges the last of these routes.
fn judge(routes: [Route], outings: [List<Int>], held: Map<Text, Range>) -> Coverage {
  last = routes.size - 1
  shed = routes[last].shed
  totals = outings
    .map(outing => {
      var total = 0
      for index, route in routes {
        if route.shed == shed { total += outing[index] }
      }

      total
    })
    .sorted()

  by_truck = outings.count(outing => routes[last].truck is not none and outing[last] == 0)
  verdict: Verdict = match held.get(shed) {
    _ if by_truck == outings.size => :covered
    none => :disputed
    some(salt) if totals.all(total => total <= salt.low) => :covered
    some(salt) if by_truck == 0 and totals.all(total => total > salt.high) => :short
    else => :uncertain
  }

  Coverage { running_total: Range { low: totals[0], high: totals[totals.size - 1] }, verdict }
}

test "running totals and verdicts are those of the model" (seed: u64) {
  var rng = random.new(seed), held = Map<Text, Range>()
  for name in sheds + trucks {
    if rng.below(6) > 0 { held[name] = draw_range(edit rng) }
  }

  routes = List.filled_by(rng.below(max_routes + 1), _ => Route {
    name: "hill",
    shed: sheds[rng.below(2)],
    need: draw_range(edit rng),
    truck: trucks.get(rng.below(3)),
  })

  expect cover(routes, held) == model(routes, held)
}
