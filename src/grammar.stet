// Reads the words of one line, or says what's wrong with them. README.md describes the format.
import time
import ./amounts { Range }
import ./figures { Quantity }
import ./ledger {
  Action, Count, Destination, Ledger, Line, LineId, Loader, Move, Origin, Place, PlaceKind, Route,
}

pub data Refusal { message: Text }

pub fn refuse(message: Str) -> never { fail Refusal { message } }

// What a line is, going by its first words.
pub type Kind =
  | declaration  // a shed, a truck or a loader, or else a line that begins with no known word
  | route
  | restart(Moment)
  | event(Moment)      // any other line with a date and a time
  | misdated(Refusal)  // it begins with a digit, but not with a date and a time

pub fn kind_of(line: Line) -> Kind {
  // This takes one word at a time, since listing them all would slow the reading of a long log.
  var words = line.text.words()
  first = words.next() else panic("blank lines have been left out")
  if first == "route" { return :route }
  if not first[0].is_digit() { return :declaration }
  at = read_time(first, words.next()) catch e { return :misdated(e) }
  if words.next() == "restart" { :restart(at) } else { :event(at) }
}

pub fn Kind.time(self) -> Moment? {
  match self {
    :restart(at) | :event(at) => at
    :declaration | :route | :misdated(_) => none
  }
}

fn read_time(day: Str, next_word: Str?) -> Moment {
  clock = next_word else refuse("expected a date, a time and what happened")
  date = time.Date.parse(day) else refuse("`{day}` isn't a date such as 2027-01-31")
  time_of_day = time.TimeOfDay.parse(clock) else refuse("`{clock}` isn't a time such as 04:30")
  date.at(time_of_day)
}

pub fn declare(edit ledger: Ledger, words: [Str], line: LineId) {
  match words {
    ["shed", name, "capacity", weight] => declare_place(edit ledger, :shed, name, weight, line)
    ["truck", name, "capacity", weight] => declare_place(edit ledger, :truck, name, weight, line)
    ["loader", name, "bucket", weight] => {
      if ledger.loaders.has(name) { refuse("there's already a loader called {name}") }
      ledger.loaders[name] = Loader { bucket: read_measured_weight(weight), line }
    }
    ["shed" | "truck", ..] => refuse("expected `{words[0]} NAME capacity WEIGHT`")
    ["loader", ..] => refuse("expected `loader NAME bucket WEIGHT`")
    else => refuse("expected a date, `shed`, `truck`, `loader` or `route`")
  }
}

fn declare_place(edit ledger: Ledger, kind: PlaceKind, name: Str, weight: Str, line: LineId) {
  if ledger.places.get(name) is some(place) {
    refuse("there's already a {place.kind} called {name}")
  }

  ledger.places[name] = Place { kind, capacity: read_weight(weight).range.high, line }
}

const not_a_route = "expected `route NAME from SHED needs WEIGHT`"

pub fn add_route(edit ledger: Ledger, edit names: Set<Text>, words: [Str]) {
  [_, name, "from", shed, "needs", weight, ..] = words else refuse(not_a_route)
  truck: Text? = match words[6..] {
    [] => none
    ["with", named] => known(ledger, named, :truck)
    ["with", ..] => refuse("expected one truck after `with`")
    else => refuse(not_a_route)
  }

  if names.has(name) { refuse("there's already a route called {name}") }
  need = read_weight(weight).range
  ledger.routes.push(Route { name, shed: known(ledger, shed, :shed), need, truck })
  names.add(name)
}

pub fn add_restart(edit ledger: Ledger, at: Moment, words: [Str]) {
  if words.size > 3 {
    refuse("expected nothing after `restart`, which is for the whole county")
  }

  ledger.restart = max(at, ledger.restart else at)
}

// Reads the words that follow an event's date and time.
pub fn read_action(ledger: Ledger, words: [Str]) -> Action {
  match words {
    ["survey", place, "empty"] => :survey(known(ledger, place), Range.exactly(0))
    ["survey", place, weight] => :survey(known(ledger, place), read_measured_weight(weight))
    ["survey", ..] => refuse("expected `survey PLACE WEIGHT` or `survey PLACE empty`")
    else => {
      (from, to, amount) = read_ends(ledger, words)
      :move(measured(ledger, Move { from, to }, amount))
    }
  }
}

// Returns where a move is from and to, and the words that are left.
fn read_ends(ledger: Ledger, words: [Str]) -> (Origin, Destination, [Str]) {
  match words {
    ["delivery", place, ..] => (:supplier, :place(known(ledger, place)), words[2..])
    ["load", shed, truck, ..] =>
      (:place(known(ledger, shed, :shed)), :place(known(ledger, truck, :truck)), words[3..])
    ["unload", truck, shed, ..] =>
      (:place(known(ledger, truck, :truck)), :place(known(ledger, shed, :shed)), words[3..])
    ["spread", truck, ..] => (:place(known(ledger, truck, :truck)), :roads, words[2..])
    ["loss", place, ..] => (:place(known(ledger, place)), :lost, words[2..])
    ["delivery" | "loss", ..] => refuse("expected `{words[0]} PLACE AMOUNT`")
    ["load", ..] => refuse("expected `load SHED TRUCK AMOUNT`")
    ["unload", ..] => refuse("expected `unload TRUCK SHED AMOUNT`")
    ["spread", ..] => refuse("expected `spread TRUCK AMOUNT`")
    else =>
      refuse("expected survey, delivery, load, unload, spread, loss or restart after the time")
  }
}

// Returns the name, if it's that of a place of the right kind.
fn known(ledger: Ledger, name: Str, kind: PlaceKind? = none) -> Text {
  place = ledger.places.get(name) else refuse("no shed or truck is called {name}")
  if kind is some(wanted) and place.kind != wanted {
    refuse("{name} is a {place.kind}, but a {wanted} belongs here")
  }

  name
}

// Adds the measurements in `words` to a move.
fn measured(ledger: Ledger, take move: Move, words: [Str]) -> Move {
  if words.is_empty() { refuse("expected an amount, or ? if nobody knows it") }
  if words is ["?"] { return move }
  var at = 0
  while at < words.size {
    match words[at..] {
      [count, "buckets" | "bucket", "by", loader, ..] => {
        move.counts.push(read_count(ledger, count, loader))
        at += 3
      }
      [_, "buckets" | "bucket", ..] => refuse("expected `COUNT buckets by LOADER`")
      ["all", ..] if move.from is :supplier => refuse("a delivery can't be `all`")
      ["all", ..] => move.empties = true
      else => move.weights.push(read_measured_weight(words[at]))
    }

    at += 1
  }

  require_one_loader(move.counts)
  move
}

// Two loaders each put in a part, so taking either count for the whole move would lose the other.
fn require_one_loader(counts: [Count]) {
  first = counts.first() else return
  if counts.first_where(count => count.loader != first.loader) is some(other) {
    refuse(
      "this move has counts by both {first.loader} and {other.loader}; "
        + "give each loader's part its own line and time"
    )
  }
}

fn read_count(ledger: Ledger, word: Str, loader: Str) -> Count {
  buckets =
    figures.read_count(word) else refuse("`{word}` isn't a count such as 6±0.5, 6±5% or 5..7")
  require_precision(buckets, word)
  if not ledger.loaders.has(loader) { refuse("no loader is called {loader}") }
  Count { loader, buckets: buckets.range }
}

fn read_weight(word: Str) -> Quantity {
  figures.read_weight(word) catch e {
    match e {
      :malformed => refuse("`{word}` isn't a weight such as 12t, 400t±10%, 8.9t±40lb or 380..420t")
      :missing_unit => refuse(
        "the unit is missing from the first number in `{word}`; "
          + "a tolerance in pounds needs a t or lb before it too, as in 8.9t±40lb"
      )
    }
  }
}

fn read_measured_weight(word: Str) -> Range {
  weight = read_weight(word)
  require_precision(weight, word)
  weight.range
}

// Taking a rough figure as exact would guarantee salt that may not be there.
fn require_precision(quantity: Quantity, word: Str) {
  if not quantity.states_precision { refuse("say how precise `{word}` is, as in {word}±5%") }
}
