// Answers questions about a network. The search proposes each answer, and it's checked here.
import ./amounts { Pounds, Range }
import ./flow { Flow }
import ./network { Edge, Network, gain, is_possible, outside, total }

// The low ends of some edges add up to more than the high ends of others, by `gap`, though they
// have to carry the same salt.
pub data Conflict { too_high: List<Size>, too_low: List<Size>, gap: Pounds }

pub type Balance = balanced(Flow) | impossible(List<Conflict>)

pub fn balance(network: Network) -> Balance {
  // A conflict is reported when, and only when, nothing could have happened as the edges say.
  claim match result {
    :balanced(_) => any amounts: List<Pounds> { is_possible(network, amounts) }
    :impossible(conflicts) => conflicts.size > 0
      and every amounts: List<Pounds> { not is_possible(network, amounts) }
  }

  var flow = Flow.new(network), regions = List<List<u32>>()
  for _ in 0..2 {  // The first turn is for too much salt, and the second for too little.
    flow.drain()
    regions.append(flow.stuck_regions())
    flow.mirror()
  }

  var conflicts = List<Conflict>()
  for nodes in regions {
    var region = List.filled(network.node_count, false)
    for node in nodes { region[node] = true }
    conflicts.push(conflict_at(network, region) else panic("a stuck region could balance"))
  }

  if conflicts.size > 0 { return :impossible(conflicts) }
  if network.checked_total(flow.amounts(network), no_edges(network)) is none {
    panic("the search stopped before the nodes balanced")
  }

  :balanced(flow)
}

// Returns the reason that a region can't balance, or none if it might.
fn conflict_at(network: Network, region: [Bool]) -> Conflict? {
  require region.size == network.node_count
  claim result is none or every amounts: List<Pounds> { not is_possible(network, amounts) }

  nothing = no_edges(network)
  gained = network.bound(nothing, region)

  if gained.has(0) { return none }

  var entering = List<Size>(), leaving = List<Size>()
  for index, edge in network.edges {
    if region[edge.to] and not region[edge.from] { entering.push(index) }
    if region[edge.from] and not region[edge.to] { leaving.push(index) }
  }

  if gained.low > 0 {
    Conflict { too_high: entering, too_low: leaving, gap: gained.low }
  } else {
    Conflict { too_high: leaving, too_low: entering, gap: -gained.high }
  }
}

fn no_edges(network: Network) -> List<Bool> { List.filled(network.edges.size, false) }

// Whether the chosen edges could really carry this much between them.
pub spec fn can_total(network: Network, chosen: [Bool], sum: Int) -> Bool {
  any amounts: List<Pounds> {
    is_possible(network, amounts) and total(amounts, chosen, amounts.size) == sum
  }
}

// The least and the most that the chosen edges can carry between them.
pub fn range_of(network: Network, balanced: Flow, chosen: [Bool]) -> Range {
  require chosen.size == network.edges.size
  require every i, edge in network.edges { edge.to == outside or not chosen[i] }

  // Whatever really happened is within the range.
  claim every amounts: List<Pounds> {
    if is_possible(network, amounts) {
      result.low <= total(amounts, chosen, amounts.size) <= result.high
    }
  }

  // Either end could be what happened, so no narrower range would be true.
  claim can_total(network, chosen, result.low), can_total(network, chosen, result.high)

  var least = copy balanced, most = copy balanced
  low = network.bound(chosen, least.lower(chosen)).low
  most.mirror()
  high = network.bound(chosen, most.lower(chosen)).high
  most.mirror()

  if network.checked_total(least.amounts(network), chosen) != low
      or network.checked_total(most.amounts(network), chosen) != high {
    panic("the search stopped short of a bound")
  }

  Range { low, high }
}

// Knowing any edges more precisely never widens an answer. Unlike
// `rules.measuring_never_widens`, this covers a tighter capacity, and holds for one group's network
// even if another group is disputed.
pub proof fn precision_never_widens(
  rough: Network,
  rough_flow: Flow,
  precise: Network,
  precise_flow: Flow,
  chosen: [Bool],
) {
  require precise.node_count == rough.node_count
  require precise.edges.size == rough.edges.size, chosen.size == rough.edges.size
  require every i, edge in rough.edges { edge.to == outside or not chosen[i] }
  require every i, edge in rough.edges {
    precise.edges[i].from == edge.from
      and precise.edges[i].to == edge.to
      and precise.edges[i].range.is_within(edge.range)
  }

  claim if range_of(rough, rough_flow, chosen) returns before {
    if range_of(precise, precise_flow, chosen) returns after { after.is_within(before) }
  }

  prove every amounts: List<Pounds> {
    if is_possible(precise, amounts) { is_possible(rough, amounts) }
  }
}
