// Why grouping routes by shed changes no route's turn.
part of routes

proof fn grouping_keeps_turns(routes: [Route], by_shed: Map<Text, List<Route>>) {
  require each_truck_has_one_shed(routes), is_grouped(routes, by_shed)
  claim keeps_turns(by_shed.values().flat_map(own => own), routes)

  shown = by_shed.values().flat_map(own => own)
  prove every shed: Text {
    identical(shown.filter(route => route.shed == shed), routes.filter(route => route.shed == shed))
  } by {
    one_group_has_all(routes, by_shed, by_shed.size, shed, route => route.shed == shed)
    if not by_shed.has(shed) { filter_none(routes, route => route.shed == shed) }
  }

  prove every truck: Text {
    identical(
      shown.filter(route => route.truck == truck),
      routes.filter(route => route.truck == truck),
    )
  } by {
    home = routes.first_where(route => route.truck == truck)?.shed else ""
    one_group_has_all(routes, by_shed, by_shed.size, home, route => route.truck == truck)
    if not by_shed.has(home) { filter_none(routes, route => route.truck == truck) }
  }
}

spec fn is_grouped(routes: [Route], by_shed: Map<Text, List<Route>>) -> Bool {
  every route in routes { by_shed.has(route.shed) }
    and every shed, own in by_shed { identical(own, routes.filter(route => route.shed == shed)) }
}

// Routes that are all from one shed stay in their order, since the other groups have none of them.
proof fn one_group_has_all(
  routes: [Route],
  by_shed: Map<Text, List<Route>>,
  done: Size,
  home: Text,
  picks: fn(Route) -> Bool,
) {
  require is_grouped(routes, by_shed), done <= by_shed.size
  require every route in routes {
    if picks(route) { route.shed == home }
  }

  claim if by_shed.keys()[..done].has(home) {
    identical(by_shed.values()[..done].flat_map(own => own).filter(picks), routes.filter(picks))
  } else {
    by_shed.values()[..done].flat_map(own => own).filter(picks).is_empty()
  }

  decreases done

  if done == 0 { return }
  shed = by_shed.keys()[done - 1]
  group = by_shed.values()[done - 1]
  one_group_has_all(routes, by_shed, done - 1, home, picks)
  if shed == home {
    filtering_first_changes_nothing(routes, shed, picks)
  } else {
    filter_none(group, picks)
  }
}

proof fn filtering_first_changes_nothing(routes: [Route], shed: Text, picks: fn(Route) -> Bool) {
  require every route in routes {
    if picks(route) { route.shed == shed }
  }

  claim identical(routes.filter(route => route.shed == shed).filter(picks), routes.filter(picks))
  decreases routes.size

  if not routes.is_empty() {
    filtering_first_changes_nothing(routes[..routes.size - 1], shed, picks)
  }
}
