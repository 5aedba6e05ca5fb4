// What the records mean: which amounts of salt they could have left, going by their words alone.
//
// Nothing here is built. The claims on the timeline and the assessment are stated in these terms.
import ./amounts { Pounds, Range }
import ./buckets { Bucket, Weighing, clashes, is_weighed, may_weigh }
import ./ledger { Action, Event, Ledger, Move, Place }

// The salt at one moment. A later holding replaces an earlier one for the same place.
pub spec data Stock { holdings: List<Holding> = [], on_roads: Int = 0 }
pub spec data Holding { place: Text, pounds: Int }

pub spec fn Stock.at(self, place: Text) -> Int { held_in(@holdings, place) }

spec fn held_in(holdings: [Holding], place: Text) -> Int {
  last = holdings.last() else return 0
  if last.place == place { last.pounds } else { held_in(holdings[..holdings.size - 1], place) }
}

pub spec fn Stock.holding(self, place: Text, pounds: Int) -> Stock {
  opaque

  claim result.on_roads == @on_roads
  claim every name: Text {
    result.at(name) == if name == place { pounds } else { @at(name) }
  }

  Stock { ..self, holdings: @holdings + [Holding { place, pounds }] }
}

// The stock as it was before a move of so many pounds.
pub spec fn Stock.before(self, move: Move, pounds: Int) -> Stock {
  opaque

  claim result.on_roads == @on_roads - if move.to is :roads { pounds } else { 0 }
  claim every name: Text {
    result.at(name)
      == @at(name)
        + (if move.is_from(name) { pounds } else { 0 })
        - (if move.is_to(name) { pounds } else { 0 })
  }

  var stock = self
  if move.from is :place(giver) { stock = stock.holding(giver, stock.at(giver) + pounds) }
  if move.to is :place(taker) { stock = stock.holding(taker, stock.at(taker) - pounds) }
  Stock { ..stock, on_roads: @on_roads - if move.to is :roads { pounds } else { 0 } }
}

// The sheds and trucks that are `named`, which may be all of a county's or just some.
pub spec data County { places: Map<Text, Place>, buckets: Map<Text, Bucket>, named: List<Text> }

pub spec fn County.of(ledger: Ledger, buckets: Map<Text, Bucket>) -> County {
  County { places: ledger.places, buckets, named: ledger.places.keys() }
}

pub spec fn County.fits(self, name: Text, pounds: Int) -> Bool {
  @places.get(name) is some(place) and 0 <= pounds <= place.capacity
}

pub spec fn County.has_room(self, stock: Stock) -> Bool {
  every name in @named { @fits(name, stock.at(name)) }
}

// Whether all of a move's weights and counts allow it to have been so many pounds.
pub spec fn allows(buckets: Map<Text, Bucket>, move: Move, pounds: Int) -> Bool {
  pounds >= 0
    and every weight in move.weights { weight.low <= pounds <= weight.high }
    and every count in move.counts {
      buckets.get(count.loader) is some(bucket)
        and may_weigh(bucket.size.range, count.buckets, pounds)
    }
}

// Whether the events could have left this stock, with every record true and every place within its
// capacity throughout. Events at places that aren't named are passed over.
pub spec fn County.could_hold(self, events: [Event], stock: Stock) -> Bool {
  decreases events.size

  if not @has_room(stock) { return false }
  last = events.last() else return stock.on_roads == 0
  earlier = events[..events.size - 1]
  if not last.is_among(@named) { return @could_hold(earlier, stock) }
  match last.action {
    :survey(place, held) => held.low <= stock.at(place) <= held.high and @could_hold(earlier, stock)
    :move(move) => is_emptied(move, stock) and any pounds: Pounds {
      allows(@buckets, move, pounds) and @could_hold(earlier, stock.before(move, pounds))
    }
  }
}

pub spec fn is_emptied(move: Move, stock: Stock) -> Bool {
  if move.empties and move.from is :place(giver) { stock.at(giver) == 0 } else { true }
}

pub spec fn County.is_consistent(self, events: [Event]) -> Bool {
  any stock: Stock { @could_hold(events, stock) }
}

// What a report gives a range for.
pub type Question = held_in(Text) | in_county | on_roads

pub spec fn answer(question: Question, named: [Text], stock: Stock) -> Int {
  match question {
    :held_in(place) => if named.has(place) { stock.at(place) } else { 0 }
    :in_county => named.sum(name => stock.at(name))
    :on_roads => stock.on_roads
  }
}

pub spec fn County.could_answer(self, events: [Event], question: Question, pounds: Int) -> Bool {
  any stock: Stock {
    @could_hold(events, stock) and answer(question, @named, stock) == pounds
  }
}

// Whether a range has every answer that the records allow, and they allow both of its ends.
pub spec fn County.is_exact(self, events: [Event], question: Question, range: Range) -> Bool {
  @could_answer(events, question, range.low)
    and @could_answer(events, question, range.high)
    and every stock: Stock {
      if @could_hold(events, stock) { range.low <= answer(question, @named, stock) <= range.high }
    }
}

// Whether `precise` is `rough` with more measurements: new surveys at any times, and more weights,
// counts or `all` on any moves. The times and lines don't matter, but the order does.
pub spec fn adds_measurements(rough: [Event], precise: [Event]) -> Bool {
  decreases precise.size

  last = precise.last() else return rough.is_empty()
  earlier = precise[..precise.size - 1]
  is_new_survey = last.action is :survey(_, _) and adds_measurements(rough, earlier)
  is_new_survey
    or (rough.last() is some(known)
      and says_as_much(known.action, last.action)
      and adds_measurements(rough[..rough.size - 1], earlier))
}

spec fn says_as_much(rough: Action, precise: Action) -> Bool {
  match (rough, precise) {
    (:survey(place, vague), :survey(same, held)) => same == place and held.is_within(vague)
    (:move(vague), :move(move)) => move.from == vague.from
      and move.to == vague.to
      and (move.empties or not vague.empties)
      and every weight in vague.weights { move.weights.has(weight) }
      and every count in vague.counts { move.counts.has(count) }
    else => false
  }
}

// Whether two counties have the same places, and no bucket is wider in `precise`.
pub spec fn knows_as_much(rough: County, precise: County) -> Bool {
  rough.named == precise.named
    and every name in rough.named {
      rough.places.get(name) is some(first)
        and precise.places.get(name) is some(second)
        and first.capacity == second.capacity
    }
    and every name, bucket in precise.buckets {
      rough.buckets.get(name) is some(vague)
        and vague.size.range.low >= 0
        and bucket.size.range.is_within(vague.size.range)
    }
}

// A measurement only rules stocks out.
pub proof fn measuring_rules_out(
  rough: County,
  rough_events: [Event],
  precise: County,
  events: [Event],
  stock: Stock,
) {
  require knows_as_much(rough, precise), adds_measurements(rough_events, events)
  require precise.could_hold(events, stock)
  claim rough.could_hold(rough_events, stock)
  decreases events.size

  last = events.last() else return
  earlier = events[..events.size - 1]
  if last.action is :survey(_, _) and adds_measurements(rough_events, earlier) {
    measuring_rules_out(rough, rough_events, precise, earlier, stock)
    return
  }

  known = rough_events[rough_events.size - 1]
  rough_earlier = rough_events[..rough_events.size - 1]
  if last.is_among(precise.named) and last.action is :move(move) and known.action is :move(vague) {
    prove every pounds: Pounds {
      if allows(precise.buckets, move, pounds)
          and precise.could_hold(earlier, stock.before(move, pounds)) {
        allows(rough.buckets, vague, pounds)
          and rough.could_hold(rough_earlier, stock.before(vague, pounds))
      }
    } by {
      // An amount that meets more measurements also meets fewer.
      allows_fewer(rough, vague, precise, move, pounds)
      measuring_rules_out(rough, rough_earlier, precise, earlier, stock.before(move, pounds))
    }
  } else {
    measuring_rules_out(rough, rough_earlier, precise, earlier, stock)
  }
}

proof fn allows_fewer(rough: County, vague: Move, precise: County, move: Move, pounds: Int) {
  require knows_as_much(rough, precise), says_as_much(:move(vague), :move(move))
  require allows(precise.buckets, move, pounds)
  claim allows(rough.buckets, vague, pounds)
}

// Salt that's moved between two places is in the county both before and after.
pub proof fn moving_keeps_the_total(named: [Text], stock: Stock, move: Move, pounds: Int) {
  require move.from is :place(giver) and named.count_of(giver) == 1
  require move.to is :place(taker) and named.count_of(taker) == 1
  claim answer(:in_county, named, stock.before(move, pounds)) == answer(:in_county, named, stock)
  claim answer(:on_roads, named, stock.before(move, pounds)) == answer(:on_roads, named, stock)

  total_before(named, stock, move, pounds)
}

proof fn total_before(named: [Text], stock: Stock, move: Move, pounds: Int) {
  claim named.sum(name => stock.before(move, pounds).at(name))
    == named.sum(name => stock.at(name))
      + (if move.from is :place(giver) { pounds * named.count_of(giver) } else { 0 })
      - (if move.to is :place(taker) { pounds * named.count_of(taker) } else { 0 })

  if named.size > 0 { total_before(named[..named.size - 1], stock, move, pounds) }
}

pub proof fn adds_nothing(events: [Event]) {
  claim adds_measurements(events, events)

  if events.size > 0 { adds_nothing(events[..events.size - 1]) }
}

spec fn County.allows_weighing(self, load: Weighing) -> Bool {
  @buckets.get(load.count.loader) is some(bucket)
    and not clashes(bucket.size.range, load.count.buckets, load.weight)
}

// A load whose count and weight clash leaves no stock possible.
pub proof fn no_load_clashes(county: County, events: [Event]) {
  require every event in events { event.is_among(county.named) }
  claim every stock: Stock {
    every load: Weighing {
      if county.could_hold(events, stock) and is_weighed(events, load) {
        county.allows_weighing(load)
      }
    }
  } by {
    weighing_is_allowed(county, events, stock, load)
  }
}

proof fn weighing_is_allowed(county: County, events: [Event], stock: Stock, load: Weighing) {
  require county.could_hold(events, stock), is_weighed(events, load)
  require every event in events { event.is_among(county.named) }
  claim county.allows_weighing(load)
  decreases events.size

  last = events.last() else return
  earlier = events[..events.size - 1]
  if last.action is :move(move) {
    prove every pounds: Pounds {
      if allows(county.buckets, move, pounds)
          and county.could_hold(earlier, stock.before(move, pounds)) {
        county.allows_weighing(load)
      }
    } by {
      if is_weighed(earlier, load) {
        weighing_is_allowed(county, earlier, stock.before(move, pounds), load)
      }
    }
  } else {
    weighing_is_allowed(county, earlier, stock, load)
  }
}
