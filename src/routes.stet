// Decides which storm routes are covered by the salt on their trucks and in their sheds.
import ./amounts { Range }
import ./ledger { Route }

pub type Verdict =
  | covered    // there's certainly enough
  | uncertain  // there may be enough
  | short      // there certainly isn't
  | disputed   // the shed's records contradict each other

// `running_total` adds up the shares of this route and its shed's earlier ones.
pub data Coverage { running_total: Range, verdict: Verdict }

// Judges routes, which take the salt in the order given. A disputed place isn't in `held`.
pub fn cover(routes: [Route], held: Map<Text, Range>) -> List<Coverage> {
  claim result.size == routes.size

  // A route is covered just when the lower bound meets the most that it and those before it take,
  // or its truck certainly has all that it needs.
  claim every i, route in routes {
    (result[i].verdict is :covered)
      == ((held.get(route.shed) is some(salt)
          and most_from(route.shed, routes[..i + 1], held) <= salt.low)
        or (route.truck is not none and most_share(route, routes[..i], held) == 0))
  }

  // It's short just when the upper bound is below the least that they take, unless its truck may
  // have all that it needs.
  claim every i, route in routes {
    (result[i].verdict is :short)
      == (held.get(route.shed) is some(salt)
        and least_from(route.shed, routes[..i + 1], held) > salt.high
        and (route.truck is none or least_share(route, routes[..i], held) > 0))
  }

  // If all the covered routes go out at once, no shed runs out.
  claim every shed, salt in held {
    if salt.low >= 0 {
      promised(shed, routes, held, result, routes.size) <= salt.low
    }
  }

  var coverage = List<Coverage>()
  var asked_of_sheds = Map<Text, Range>(), asked_of_trucks = Map<Text, Range>()
  for route in routes {
    var share: Range = route.need
    if route.truck is some(truck) {
      // What earlier routes need of the same truck can't be promised to this one too.
      asked = asked_of_trucks.get(truck) else Range.exactly(0)
      share = match held.get(truck) {
        some(salt) => route.need.beyond(salt.beyond(asked))
        none => Range { low: 0, high: route.need.high }
      }

      asked_of_trucks[truck] = asked.plus(route.need)
    }

    running_total = (asked_of_sheds.get(route.shed) else Range.exactly(0)).plus(share)
    asked_of_sheds[route.shed] = running_total
    var verdict = verdict_for(running_total, held.get(route.shed))
    if route.truck is not none {
      if share.high == 0 { verdict = :covered }
      if share.low == 0 and verdict is :short { verdict = :uncertain }
    }

    coverage.push(Coverage { running_total, verdict })
  }

  coverage
}

fn verdict_for(need: Range, held: Range?) -> Verdict {
  salt = held else return :disputed
  if need.high <= salt.low { :covered } else if need.low > salt.high { :short } else { :uncertain }
}

// The most that a route takes from its shed, when it comes after the `earlier` ones.
pub spec fn most_share(route: Route, earlier: [Route], held: Map<Text, Range>) -> Int {
  truck = route.truck else return route.need.high
  salt = held.get(truck) else return route.need.high
  used = earlier.sum(other => if other.truck == truck { other.need.high } else { 0 })
  max(route.need.high - max(salt.low - used, 0), 0)
}

spec fn least_share(route: Route, earlier: [Route], held: Map<Text, Range>) -> Int {
  truck = route.truck else return route.need.low
  salt = held.get(truck) else return 0
  used = earlier.sum(other => if other.truck == truck { other.need.low } else { 0 })
  max(route.need.low - max(salt.high - used, 0), 0)
}

// The most that these routes take from one shed.
pub spec fn most_from(shed: Text, routes: [Route], held: Map<Text, Range>) -> Int {
  last = routes.last() else return 0
  earlier = routes[..routes.size - 1]
  most_from(shed, earlier, held)
    + if last.shed == shed { most_share(last, earlier, held) } else { 0 }
}

spec fn least_from(shed: Text, routes: [Route], held: Map<Text, Range>) -> Int {
  last = routes.last() else return 0
  earlier = routes[..routes.size - 1]
  least_from(shed, earlier, held)
    + if last.shed == shed { least_share(last, earlier, held) } else { 0 }
}

// The most that the covered routes could take from a shed, among the first `count`.
spec fn promised(
  shed: Text,
  routes: [Route],
  held: Map<Text, Range>,
  coverage: [Coverage],
  count: Int,
) -> Int {
  if not (0 < count <= routes.size and count <= coverage.size) { return 0 }
  route = routes[count - 1]
  takes = route.shed == shed and coverage[count - 1].verdict is :covered
  promised(shed, routes, held, coverage, count - 1)
    + if takes { most_share(route, routes[..count - 1], held) } else { 0 }
}
