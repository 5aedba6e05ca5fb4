// Decides which storm routes a shed's salt covers.
import ./amounts { Range }
import ./ledger { Route }

pub type Verdict =
  | covered    // there's certainly enough
  | uncertain  // there may be enough
  | short      // there certainly isn't
  | disputed   // the shed's records contradict each other

// `running_total` is for this route and its shed's earlier ones.
pub data Coverage { running_total: Range, verdict: Verdict }

// Judges routes, which take the salt in the order given. A disputed place isn't in `held`.
pub fn cover(routes: [Route], held: Map<Text, Range>) -> List<Coverage> {
  claim result.size == routes.size

  // A route is covered just when the lower bound meets the most that it and those before it need.
  claim every i, route in routes {
    (result[i].verdict is :covered)
      == (held.get(route.shed) is some(salt) and most_from(route.shed, routes[..i + 1]) <= salt.low)
  }

  // It's short just when the upper bound is below the least that they need.
  claim every i, route in routes {
    (result[i].verdict is :short)
      == (held.get(route.shed) is some(salt)
        and least_from(route.shed, routes[..i + 1]) > salt.high)
  }

  // If all the covered routes go out at once, no shed runs out.
  claim every shed, salt in held {
    if salt.low >= 0 { promised(shed, routes, result, routes.size) <= salt.low }
  }

  var coverage = List<Coverage>(), totals = Map<Text, Range>()
  for route in routes {
    running_total = (totals.get(route.shed) else Range.exactly(0)).plus(route.need)
    totals[route.shed] = running_total
    verdict = verdict_for(running_total, held.get(route.shed))
    coverage.push(Coverage { running_total, verdict })
  }

  coverage
}

fn verdict_for(need: Range, held: Range?) -> Verdict {
  salt = held else return :disputed
  if need.high <= salt.low { :covered } else if need.low > salt.high { :short } else { :uncertain }
}

pub spec fn most_from(shed: Text, routes: [Route]) -> Int {
  routes.sum(route => if route.shed == shed { route.need.high } else { 0 })
}

spec fn least_from(shed: Text, routes: [Route]) -> Int {
  routes.sum(route => if route.shed == shed { route.need.low } else { 0 })
}

// The most that the covered routes could take from a shed, among the first `count`.
spec fn promised(shed: Text, routes: [Route], coverage: [Coverage], count: Int) -> Int {
  if not (0 < count <= routes.size and count <= coverage.size) { return 0 }
  route = routes[count - 1]
  takes = route.shed == shed and coverage[count - 1].verdict is :covered
  promised(shed, routes, coverage, count - 1) + if takes { route.need.high } else { 0 }
}
