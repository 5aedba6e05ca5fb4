// Decides which storm routes are covered by the salt on their trucks and in their sheds.
import ./amounts { Range }
import ./ledger { Route }

part proofs/routes

pub type Verdict =
  | covered    // there's certainly enough
  | uncertain  // there may be enough
  | short      // there certainly isn't
  | disputed   // the shed's records contradict each other

// `running_total` adds up the shares of this route and its shed's earlier ones.
pub data Coverage { running_total: Range, verdict: Verdict }

// Whether this is how a route stands, when it comes after the `earlier` ones.
pub spec fn Coverage.is_right(
  self,
  route: Route,
  earlier: [Route],
  held: Map<Text, Range>,
) -> Bool {
  least = least_from(route.shed, earlier, held) + least_share(route, earlier, held)
  most = most_from(route.shed, earlier, held) + most_share(route, earlier, held)
  takes_nothing = route.truck is not none and most_share(route, earlier, held) == 0
  may_take_nothing = route.truck is not none and least_share(route, earlier, held) == 0
  @running_total.low == least and @running_total.high == most and match held.get(route.shed) {
    some(salt) => (@verdict is :covered) == (most <= salt.low or takes_nothing)
      and (@verdict is :short) == (least > salt.high and not may_take_nothing)
      and @verdict is not :disputed
    none => @verdict == if takes_nothing { :covered } else { :disputed }
  }
}

// Whether each shed and each truck has the same routes in both lists, in the same order.
spec fn keeps_turns(shown: [Route], listed: [Route]) -> Bool {
  every shed: Text {
    identical(shown.filter(route => route.shed == shed), listed.filter(route => route.shed == shed))
  }
    and every truck: Text {
      identical(
        shown.filter(route => route.truck == truck),
        listed.filter(route => route.truck == truck),
      )
    }
}

spec fn each_truck_has_one_shed(routes: [Route]) -> Bool {
  every one in routes {
    every other in routes {
      if one.truck is not none and one.truck == other.truck { one.shed == other.shed }
    }
  }
}

// Groups routes by shed, unless that could change which of them gets a truck's salt.
pub fn in_table_order(routes: [Route]) -> List<Route> {
  claim keeps_turns(result, routes)

  if sheds_share_a_truck(routes) { return copy routes }
  by_shed = routes.group_by(route => route.shed)
  proof grouping_keeps_turns(routes, by_shed)
  by_shed.values().flatten()
}

fn sheds_share_a_truck(routes: [Route]) -> Bool {
  claim result == not each_truck_has_one_shed(routes)

  var shed_of = Map<Text, Text>()
  for index, route in routes {
    invariant every earlier in routes[..index] {
      if earlier.truck is some(named) { shed_of.get(named) == earlier.shed }
    }

    invariant every named, shed in shed_of {
      any earlier in routes[..index] { earlier.truck == named and earlier.shed == shed }
    }

    truck = route.truck else continue
    if shed_of.get_or_insert(truck, route.shed) != route.shed { return true }
  }

  false
}

// Judges routes, which take the salt in the order given. A disputed place isn't in `held`.
pub fn cover(routes: [Route], held: Map<Text, Range>) -> List<Coverage> {
  claim result.size == routes.size
  claim every i, route in routes { result[i].is_right(route, routes[..i], held) }

  var coverage = List<Coverage>()
  var asked_of_sheds = Map<Text, Range>(), asked_of_trucks = Map<Text, Range>()
  for index, route in routes {
    invariant coverage.size == index
    invariant every i in 0..index { coverage[i].is_right(routes[i], routes[..i], held) }
    invariant every shed: Text {
      asked = asked_of_sheds.get(shed) else Range.exactly(0)
      asked.low == least_from(shed, routes[..index], held)
        and asked.high == most_from(shed, routes[..index], held)
    }

    invariant every truck: Text {
      asked = asked_of_trucks.get(truck) else Range.exactly(0)
      asked.low == least_needed(truck, routes[..index])
        and asked.high == most_needed(truck, routes[..index])
    }

    var share: Range = route.need
    if route.truck is some(truck) {
      // What earlier routes need of the same truck can't be promised to this one too.
      asked = asked_of_trucks.get(truck) else Range.exactly(0)
      share = match held.get(truck) {
        some(salt) => route.need.beyond(salt.beyond(asked))
        none => Range { low: 0, high: route.need.high }
      }

      asked_of_trucks[truck] = asked.plus(route.need)
    }

    running_total = (asked_of_sheds.get(route.shed) else Range.exactly(0)).plus(share)
    asked_of_sheds[route.shed] = running_total
    verdict = verdict_for(route, share, running_total, held.get(route.shed))
    coverage.push(Coverage { running_total, verdict })
  }

  coverage
}

// A route that its truck may cover is never short, however its shed stands.
fn verdict_for(route: Route, share: Range, running_total: Range, in_shed: Range?) -> Verdict {
  truck_has_enough = route.truck is not none and share.high == 0
  truck_may_have_enough = route.truck is not none and share.low == 0
  match in_shed {
    _ if truck_has_enough => :covered
    none => :disputed
    some(salt) if running_total.high <= salt.low => :covered
    some(salt) if running_total.low > salt.high and not truck_may_have_enough => :short
    some(_) => :uncertain
  }
}

// The most that's needed by those of these routes that name a truck.
pub spec fn most_needed(truck: Text, routes: [Route]) -> Int {
  routes.sum(route => if route.truck == truck { route.need.high } else { 0 })
}

spec fn least_needed(truck: Text, routes: [Route]) -> Int {
  routes.sum(route => if route.truck == truck { route.need.low } else { 0 })
}

// The most that a route takes from its shed, when it comes after the `earlier` ones.
pub spec fn most_share(route: Route, earlier: [Route], held: Map<Text, Range>) -> Int {
  truck = route.truck else return route.need.high
  salt = held.get(truck) else return route.need.high
  max(route.need.high - max(salt.low - most_needed(truck, earlier), 0), 0)
}

spec fn least_share(route: Route, earlier: [Route], held: Map<Text, Range>) -> Int {
  truck = route.truck else return route.need.low
  salt = held.get(truck) else return 0
  max(route.need.low - max(salt.high - least_needed(truck, earlier), 0), 0)
}

// The most that these routes take from one shed.
pub spec fn most_from(shed: Text, routes: [Route], held: Map<Text, Range>) -> Int {
  last = routes.last() else return 0
  earlier = routes[..routes.size - 1]
  most_from(shed, earlier, held)
    + if last.shed == shed { most_share(last, earlier, held) } else { 0 }
}

spec fn least_from(shed: Text, routes: [Route], held: Map<Text, Range>) -> Int {
  last = routes.last() else return 0
  earlier = routes[..routes.size - 1]
  least_from(shed, earlier, held)
    + if last.shed == shed { least_share(last, earlier, held) } else { 0 }
}
