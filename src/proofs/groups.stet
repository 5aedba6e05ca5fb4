// Why groups can be assessed one at a time, and their figures added up. A "part" here is any set of
// places that exchanges no salt with the rest, such as one group, or all those assessed so far.
part of groups

// A part's own events say all that the county's do about it.
pub proof fn others_are_passed_over(county: County, events: [Event], stock: Stock) {
  claim county.could_hold(events.filter(event => event.is_among(county.named)), stock)
    == county.could_hold(events, stock)
  decreases events.size

  last = events.last() else return
  earlier = events[..events.size - 1]
  own_earlier = earlier.filter(event => event.is_among(county.named))
  others_are_passed_over(county, earlier, stock)
  if not last.is_among(county.named) { return }

  if last.action is :move(move) {
    prove every pounds: Pounds {
      county.could_hold(own_earlier, stock.before(move, pounds))
        == county.could_hold(earlier, stock.before(move, pounds))
    } by {
      others_are_passed_over(county, earlier, stock.before(move, pounds))
    }
  }
}

// Whether each place of `whole` is in just one of two parts, between which no salt moves.
pub spec fn is_split(whole: County, first: County, second: County, events: [Event]) -> Bool {
  identical(first, County { ..whole, named: first.named })
    and identical(second, County { ..whole, named: second.named })
    and every name in whole.named { first.named.has(name) != second.named.has(name) }
    and every name in first.named { whole.named.has(name) }
    and every name in second.named { whole.named.has(name) }
    and is_closed(first.named, events)
    and is_closed(second.named, events)
}

pub spec fn holds_alike(named: [Text], first: Stock, second: Stock) -> Bool {
  every name in named { first.at(name) == second.at(name) }
}

// Whether a stock is made up of one for each part.
spec fn combines(stock: Stock, first: County, left: Stock, second: County, right: Stock) -> Bool {
  holds_alike(first.named, stock, left)
    and holds_alike(second.named, stock, right)
    and stock.on_roads == left.on_roads + right.on_roads
}

proof fn rooms_combine(
  whole: County,
  first: County,
  second: County,
  events: [Event],
  stock: Stock,
  left: Stock,
  right: Stock,
) {
  require is_split(whole, first, second, events), combines(stock, first, left, second, right)
  claim whole.has_room(stock) == (first.has_room(left) and second.has_room(right))
}

pub proof fn only_named_places_matter(
  county: County,
  events: [Event],
  first: Stock,
  second: Stock,
) {
  require is_closed(county.named, events), county.could_hold(events, first)
  require holds_alike(county.named, first, second), first.on_roads == second.on_roads
  claim county.could_hold(events, second)
  decreases events.size

  last = events.last() else return
  earlier = events[..events.size - 1]
  if last.is_among(county.named) and last.action is :move(move) {
    prove every pounds: Pounds {
      if county.could_hold(earlier, first.before(move, pounds)) {
        county.could_hold(earlier, second.before(move, pounds))
      }
    } by {
      only_named_places_matter(
        county,
        earlier,
        first.before(move, pounds),
        second.before(move, pounds),
      )
    }
  } else {
    only_named_places_matter(county, earlier, first, second)
  }
}

proof fn parts_combine(
  whole: County,
  first: County,
  second: County,
  events: [Event],
  stock: Stock,
  left: Stock,
  right: Stock,
) {
  require is_split(whole, first, second, events), combines(stock, first, left, second, right)
  require first.could_hold(events, left), second.could_hold(events, right)
  claim whole.could_hold(events, stock)
  decreases events.size

  rooms_combine(whole, first, second, events, stock, left, right)

  last = events.last() else return
  earlier = events[..events.size - 1]
  prove last.is_among(whole.named) == (last.is_among(first.named) or last.is_among(second.named))
  if last.is_among(first.named) and last.action is :move(move) {
    prove every pounds: Pounds {
      if first.could_hold(earlier, left.before(move, pounds)) {
        whole.could_hold(earlier, stock.before(move, pounds))
      }
    } by {
      parts_combine(
        whole,
        first,
        second,
        earlier,
        stock.before(move, pounds),
        left.before(move, pounds),
        right,
      )
    }
  } else if last.is_among(second.named) and last.action is :move(move) {
    prove every pounds: Pounds {
      if second.could_hold(earlier, right.before(move, pounds)) {
        whole.could_hold(earlier, stock.before(move, pounds))
      }
    } by {
      parts_combine(
        whole,
        first,
        second,
        earlier,
        stock.before(move, pounds),
        left,
        right.before(move, pounds),
      )
    }
  } else {
    parts_combine(whole, first, second, earlier, stock, left, right)
  }
}

// Whether each part could hold its share of a stock.
spec fn can_share(first: County, second: County, events: [Event], stock: Stock) -> Bool {
  opaque
  any left: Stock {
    any right: Stock {
      combines(stock, first, left, second, right)
        and first.could_hold(events, left)
        and second.could_hold(events, right)
    }
  }
}

proof fn shares(
  first: County,
  second: County,
  events: [Event],
  stock: Stock,
  left: Stock,
  right: Stock,
) {
  require combines(stock, first, left, second, right)
  require first.could_hold(events, left), second.could_hold(events, right)
  claim can_share(first, second, events, stock), can_share(second, first, events, stock)
}

proof fn whole_is_shared(
  whole: County,
  first: County,
  second: County,
  events: [Event],
  stock: Stock,
) {
  require is_split(whole, first, second, events), whole.could_hold(events, stock)
  claim can_share(first, second, events, stock), can_share(second, first, events, stock)
  decreases events.size

  if events.is_empty() { return }

  last = events[events.size - 1]
  earlier = events[..events.size - 1]
  if last.is_among(whole.named) and last.action is :move(move) {
    prove every pounds: Pounds {
      if allows(whole.buckets, move, pounds)
          and whole.could_hold(earlier, stock.before(move, pounds)) {
        can_share(first, second, events, stock) and can_share(second, first, events, stock)
      }
    } by {
      whole_is_shared(whole, first, second, earlier, stock.before(move, pounds))
      if last.is_among(first.named) {
        move_is_shared(whole, first, second, events, stock, move, pounds)
      } else {
        move_is_shared(whole, second, first, events, stock, move, pounds)
      }
    }
  } else {
    whole_is_shared(whole, first, second, earlier, stock)
    prove every left: Stock {
      every right: Stock {
        if combines(stock, first, left, second, right)
            and first.could_hold(earlier, left)
            and second.could_hold(earlier, right) {
          can_share(first, second, events, stock) and can_share(second, first, events, stock)
        }
      }
    } by {
      shares(first, second, events, stock, left, right)
    }
  }
}

proof fn move_is_shared(
  whole: County,
  own: County,
  other: County,
  events: [Event],
  stock: Stock,
  move: Move,
  pounds: Pounds,
) {
  require is_split(whole, own, other, events), whole.could_hold(events, stock)
  require events.last() is some(last) and last.action == :move(move) and last.is_among(own.named)
  require allows(whole.buckets, move, pounds)
  require can_share(own, other, events[..events.size - 1], stock.before(move, pounds))
  claim can_share(own, other, events, stock), can_share(other, own, events, stock)

  earlier = events[..events.size - 1]
  prove not events[events.size - 1].is_among(other.named)
  prove every left: Stock {
    every right: Stock {
      if combines(stock.before(move, pounds), own, left, other, right)
          and own.could_hold(earlier, left)
          and other.could_hold(earlier, right) {
        can_share(own, other, events, stock) and can_share(other, own, events, stock)
      }
    }
  } by {
    moved = Stock { ..stock, on_roads: stock.on_roads - right.on_roads }
    only_named_places_matter(own, earlier, left, moved.before(move, pounds))
    prove own.could_hold(events, moved)
    shares(own, other, events, stock, moved, right)
  }

  unfold can_share(own, other, earlier, stock.before(move, pounds))
}

// A stock that has `left` at the named places, and `right` everywhere else.
spec fn merged(named: [Text], left: Stock, right: Stock) -> Stock {
  claim result.on_roads == left.on_roads + right.on_roads
  claim every name: Text {
    result.at(name) == if named.has(name) { left.at(name) } else { right.at(name) }
  }

  last = named.last() else return Stock { ..right, on_roads: left.on_roads + right.on_roads }
  merged(named[..named.size - 1], left, right).holding(last, left.at(last))
}

pub spec fn has_no_repeats(county: County) -> Bool { county.named.all_distinct(name => name) }

pub proof fn counted_once(named: [Text], name: Text) {
  require named.all_distinct(each => each)
  claim named.count_of(name) == if named.has(name) { 1 } else { 0 }

  if named.size > 0 { counted_once(named[..named.size - 1], name) }
}

proof fn answers_add_up(
  whole: County,
  first: County,
  second: County,
  events: [Event],
  question: Question,
  stock: Stock,
  left: Stock,
  right: Stock,
) {
  require is_split(whole, first, second, events), combines(stock, first, left, second, right)
  require has_no_repeats(whole), has_no_repeats(first), has_no_repeats(second)
  claim answer(question, whole.named, stock)
    == answer(question, first.named, left) + answer(question, second.named, right)

  both = first.named + second.named
  prove every name in whole.named + both { whole.named.count_of(name) == both.count_of(name) } by {
    counted_once(whole.named, name)
  }

  prove is_permutation(whole.named, both)
}

proof fn could_answer_both(
  whole: County,
  first: County,
  second: County,
  events: [Event],
  question: Question,
  one: Int,
  other: Int,
) {
  require is_split(whole, first, second, events)
  require has_no_repeats(whole), has_no_repeats(first), has_no_repeats(second)
  require first.could_answer(events, question, one), second.could_answer(events, question, other)
  claim whole.could_answer(events, question, one + other)

  prove every left: Stock {
    every right: Stock {
      if first.could_hold(events, left)
          and answer(question, first.named, left) == one
          and second.could_hold(events, right)
          and answer(question, second.named, right) == other {
        whole.could_answer(events, question, one + other)
      }
    }
  } by {
    stock = merged(first.named, left, right)
    parts_combine(whole, first, second, events, stock, left, right)
    answers_add_up(whole, first, second, events, question, stock, left, right)
  }
}

// The exact ranges of two parts add up to that of the whole.
pub proof fn ranges_add_up(
  whole: County,
  first: County,
  second: County,
  events: [Event],
  question: Question,
  one: Range,
  other: Range,
  sum: Range,
) {
  require is_split(whole, first, second, events)
  require has_no_repeats(whole), has_no_repeats(first), has_no_repeats(second)
  require first.is_exact(events, question, one), second.is_exact(events, question, other)
  require sum.low == one.low + other.low, sum.high == one.high + other.high
  claim whole.is_exact(events, question, sum)

  could_answer_both(whole, first, second, events, question, one.low, other.low)
  could_answer_both(whole, first, second, events, question, one.high, other.high)
  prove every stock: Stock {
    if whole.could_hold(events, stock) {
      sum.low <= answer(question, whole.named, stock) <= sum.high
    }
  } by {
    whole_is_shared(whole, first, second, events, stock)
    prove every left: Stock {
      every right: Stock {
        if combines(stock, first, left, second, right)
            and first.could_hold(events, left)
            and second.could_hold(events, right) {
          sum.low <= answer(question, whole.named, stock) <= sum.high
        }
      }
    } by {
      answers_add_up(whole, first, second, events, question, stock, left, right)
    }
  }
}

// A county with no places, from which the groups' totals are added up.
pub proof fn nowhere_holds_nothing(county: County, events: [Event]) {
  require county.named.is_empty()
  claim every question: Question { county.is_exact(events, question, Range { low: 0, high: 0 }) }
}

// If a county's records are consistent, so are a part's, and its places have the same ranges.
pub proof fn part_speaks_for_county(
  whole: County,
  part: County,
  events: [Event],
  place: Text,
  range: Range,
) {
  require identical(part, County { ..whole, named: part.named })
  require every name in part.named { whole.named.has(name) }
  require has_no_repeats(whole), has_no_repeats(part)
  require is_closed(whole.named, events), is_closed(part.named, events), whole.is_consistent(events)
  claim part.is_consistent(events)
  claim if part.named.has(place) and part.is_exact(events, :held_in(place), range) {
    whole.is_exact(events, :held_in(place), range)
  }

  rest = County { ..whole, named: whole.named.filter(name => not part.named.has(name)) }
  prove every stock: Stock {
    if whole.could_hold(events, stock) { part.is_consistent(events) and rest.is_consistent(events) }
  } by {
    whole_is_shared(whole, part, rest, events, stock)
  }

  if part.named.has(place) and part.is_exact(events, :held_in(place), range) {
    ranges_add_up(
      whole,
      part,
      rest,
      events,
      :held_in(place),
      range,
      Range { low: 0, high: 0 },
      range,
    )
  }
}
