// The county's records, once they've been read.
import ./amounts { Measure, Pounds, Range }

// A record as it was written, so that a report can quote it.
pub data Line { file: Text, number: Int, text: Text }

pub fn Line.position(self) -> Text { "{@file}:{@number}" }

pub fn Line.words(self) -> List<Str> { @text.words().list() }

// An index into `Ledger.lines`.
pub type LineId = Size

// A range, with the records that each of its ends comes from.
pub data Reading { range: Range, low_from: List<LineId>, high_from: List<LineId> }

pub fn Reading.of(range: Range, line: LineId) -> Reading {
  Reading { range, low_from: [line], high_from: [line] }
}

pub type PlaceKind = shed | truck
pub data Place { kind: PlaceKind, capacity: Pounds, line: LineId }
pub data Route { name: Text, shed: Text, need: Measure, truck: Text? = none }

pub data Loader { bucket: Measure, line: LineId }

// `buckets` is in thousandths.
pub data Count { loader: Text, buckets: Measure }

pub type Origin = supplier | place(Text)
pub type Destination = place(Text) | roads | lost

// One amount of salt, and all the measurements of it. With none, it may be any amount.
pub data Move {
  from: Origin,
  to: Destination,
  weights: List<Measure> = [],
  counts: List<Count> = [],
  empties: Bool = false,  // whether it took all that was there
}
  where match from {
    :supplier => to is :place(_)
    :place(giver) => not (to is :place(taker) and taker == giver)
  }

// One of the sheds or trucks that a move involves.
pub fn Move.place(self) -> Str {
  if @from is :place(name) { return name }
  if @to is :place(name) { return name }
  panic("a delivery goes to a shed or a truck")
}

pub spec fn Move.is_from(self, place: Text) -> Bool { @from is :place(name) and name == place }
pub spec fn Move.is_to(self, place: Text) -> Bool { @to is :place(name) and name == place }

pub spec fn Move.has_one_loader_at_most(self) -> Bool {
  every first in @counts {
    every second in @counts { first.loader == second.loader }
  }
}

pub type Action = survey(place: Text, held: Range) | move(Move)
pub data Event { at: Moment, action: Action, line: LineId }

// One of the sheds or trucks that an event involves.
pub fn Event.place(self) -> Str {
  match @action {
    :survey(place, _) => place
    :move(move) => move.place()
  }
}

// Whether an event involves any of these places.
pub spec fn Event.is_among(self, named: [Text]) -> Bool {
  match @action {
    :survey(place, _) => named.has(place)
    :move(move) => (move.from is :place(giver) and named.has(giver))
      or (move.to is :place(taker) and named.has(taker))
  }
}

pub spec fn Event.is_move(self, at: Moment, from: Origin, to: Destination) -> Bool {
  @at == at and @action is :move(move) and move.from == from and move.to == to
}

// Every name in an event or a route has been declared.
pub data Ledger {
  lines: Frozen<List<Line>>,
  places: Map<Text, Place> = Map(),
  loaders: Map<Text, Loader> = Map(),
  routes: List<Route> = [],  // with the most important first
  events: List<Event> = [],  // in order of time
  restart: Moment? = none,   // the latest
}

pub fn Ledger.with_events(self, events: [Event]) -> Ledger {
  Ledger { ..self, events: copy events }
}

// Whether it declares every shed and truck that these events name.
pub spec fn Ledger.has_places_of(self, events: [Event]) -> Bool {
  every event in events {
    match event.action {
      :survey(place, _) => @places.has(place)
      :move(move) => (if move.from is :place(giver) { @places.has(giver) })
        and (if move.to is :place(taker) { @places.has(taker) })
    }
  }
}
