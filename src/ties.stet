// Finds records with the same time that could only be used by guessing.
import ./ledger { Action, Destination, Event, Line, LineId, Origin }

// What a record does at one shed or truck.
type Effect = surveys | adds | takes | empties

spec fn effect_at(action: Action, place: Text) -> Effect? {
  match action {
    :survey(surveyed, _) if surveyed == place => :surveys
    :move(move) if move.is_from(place) => if move.empties { :empties } else { :takes }
    :move(move) if move.is_to(place) => :adds
    else => none
  }
}

fn effects(action: Action) -> List<(Text, Effect)> {
  claim every place: Text, effect: Effect {
    result.has((place, effect)) == (effect_at(action, place) == effect)
  }

  match action {
    :survey(place, _) => [(place, :surveys)]
    :move(move) => {
      var found = List<(Text, Effect)>()
      if move.from is :place(giver) {
        found.push((giver, if move.empties { :empties } else { :takes }))
      }

      if move.to is :place(taker) { found.push((taker, :adds)) }
      found
    }
  }
}

// The three ways in which two files, or two lines of one that runs backward, may name one place at
// one time.
spec fn is_excepted(first: Effect, second: Effect) -> Bool {
  (first, second) is (:surveys, :surveys) | (:adds, :adds) | (:takes, :takes)
}

fn order_matters(first: Effect, second: Effect) -> Bool {
  claim result == not is_excepted(first, second)

  first != second or first is :empties
}

// Whether two records may have the same time when nothing says which came first.
pub spec fn may_tie(first: Action, second: Action) -> Bool {
  every place: Text {
    if effect_at(first, place) is some(one) and effect_at(second, place) is some(other) {
      is_excepted(one, other)
    }
  }
}

// Whether a file's time falls more often than it rises, given those of its dated lines.
fn runs_backward(times: [Moment]) -> Bool {
  var falls = 0, rises = 0
  for index in 1..times.size {
    if times[index] < times[index - 1] { falls += 1 }
    if times[index] > times[index - 1] { rises += 1 }
  }

  falls > rises
}

// Why a record can't go with an earlier line.
pub type Ambiguity =
  | same_move(earlier: LineId)               // they may be one move, which would count twice
  | unordered(earlier: LineId, place: Text)  // only the order of their files says which came first
  | backward(earlier: LineId, place: Text)   // their file runs backward, so its ties may do too

pub fn Ambiguity.explain(self, lines: [Line]) -> Text {
  match self {
    :same_move(earlier) =>
      "this move has the same kind, time and places as {lines[earlier].position()}; "
        + "put one move's measurements on one line, or else give each move its own time"
    :unordered(earlier, place) => explain_tie(lines[earlier], "different files", place)
    :backward(earlier, place) => explain_tie(lines[earlier], "a file that runs backward", place)
  }
}

fn explain_tie(earlier: Line, source: Str, place: Str) -> Text {
  "this and {earlier.position()} are in {source}, and both name {place} at the same time; "
    + "give each record its own time, with seconds if need be"
}

// The records that have been read so far, even those that were refused.
pub type Seen {
  backward_files: Set<Text> = Set(),
  moves: Map<(Moment, Origin, Destination), LineId> = Map(),  // a move's ends also tell its kind

  // The first line to have each effect at each time and place. Files are read one after another,
  // so if any such line is in an earlier file, this one is.
  first_lines: Map<(Moment, Text, Effect), LineId> = Map(),
}

pub fn Seen.new() -> Seen { Seen {} }

// This has to come before any of the file's records are added.
pub fn Seen.note_direction(edit self, file: Str, times: [Moment]) {
  if runs_backward(times) { @backward_files.add(file) }
}

pub spec fn Seen.has_move(self, at: Moment, from: Origin, to: Destination) -> Bool {
  @moves.has((at, from, to))
}

pub fn Seen.add(edit self, event: Event, lines: [Line]) -> Ambiguity? {
  // No move is forgotten, and one that's been seen before is always refused.
  claim every at: Moment, from: Origin, to: Destination {
    @has_move(at, from, to) == ((old self).has_move(at, from, to) or event.is_move(at, from, to))
  }

  claim (result is some(:same_move(_)))
    == (event.action is :move(move) and (old self).has_move(event.at, move.from, move.to))

  unordered = @find_unordered(event, lines)
  for (place, effect) in effects(event.action) {
    _ = @first_lines.get_or_insert((event.at, place, effect), event.line)
  }

  if event.action is :move(move)
      and @moves.put((event.at, move.from, move.to), event.line) is some(earlier) {
    return :same_move(earlier)
  }

  unordered
}

fn Seen.find_unordered(self, event: Event, lines: [Line]) -> Ambiguity? {
  file = lines[event.line].file
  for (place, effect) in effects(event.action) {
    for other in Effect.all {
      if order_matters(effect, other)
          and @first_lines.get((event.at, place, other)) is some(earlier) {
        if lines[earlier].file != file { return :unordered(earlier, place) }
        if @backward_files.has(file) { return :backward(earlier, place) }
      }
    }
  }

  none
}
