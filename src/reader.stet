// Turns the county's files into a ledger.
import ./grammar { Kind, Refusal, refuse }
import ./inputs { File }
import ./ledger { Destination, Event, Ledger, Line, LineId, Origin }
import ./ties

pub data Mistake { line: Line, message: Text }
pub data Unreadable { mistakes: List<Mistake> }

// Fails if any line is wrong. Skipping one could make a shed look fuller than it is.
pub fn read(files: [File]) -> Ledger {
  claim if succeeds {
    every i in 1..result.events.size { result.events[i - 1].at <= result.events[i].at }
  }

  // No two moves have the same time and ends, and so the same kind and places.
  claim if succeeds {
    every at: Moment, from: Origin, to: Destination {
      result.events.count(event => event.is_move(at, from, to)) <= 1
    }
  }

  // All of a move's counts are taken to be of the same salt, which two loaders can't have lifted.
  claim if succeeds {
    every event in result.events {
      if event.action is :move(move) { move.has_one_loader_at_most() }
    }
  }

  var all_lines = List<Line>(), kinds = List<Kind>(), seen = ties.Seen.new()
  for file in files {
    own_lines = inputs.records_in(file)
    own_kinds = own_lines.map(grammar.kind_of)
    seen.note_direction(file.name, own_kinds.filter_map(kind => kind.time()))
    all_lines.append(own_lines)
    kinds.append(own_kinds)
  }

  lines = Frozen.of(all_lines)
  var ledger = Ledger { lines }

  // Names are read first, so that the files may come in any order. A mistake there ends the
  // reading, since every record that uses the name would be refused too.
  check_each(lines, (id, line) => if kinds[id] is :declaration {
    grammar.declare(edit ledger, line.words(), id)
  })

  var route_names = Set<Text>()
  check_each(lines, (id, line) => {
    invariant every at: Moment, from: Origin, to: Destination {
      ledger.events.count(event => event.is_move(at, from, to))
        <= if seen.has_move(at, from, to) { 1 } else { 0 }
    }

    match kinds[id] {
      :declaration => {}
      :route => grammar.add_route(edit ledger, edit route_names, line.words())
      :restart(moment) => grammar.add_restart(edit ledger, moment, line.words())
      :event(moment) => {
        action = grammar.read_action(ledger, line.words()[2..])
        event = Event { at: moment, action, line: id }
        if seen.add(event, lines) is some(ambiguity) { refuse(ambiguity.explain(lines)) }
        ledger.events.push(event)
      }
      :misdated(refusal) => fail refusal
    }
  })

  ledger.events.sort_by(event => event.at)
  ledger
}

// Goes through all the lines, and then fails with each one that was refused.
fn check_each(lines: [Line], handle: fn(LineId, Line) fails Refusal) {
  var mistakes = List<Mistake>()
  for id, line in lines {
    handle(id, line) catch e { mistakes.push(Mistake { line, message: e.message }) }
  }

  if not mistakes.is_empty() { fail Unreadable { mistakes } }
}
