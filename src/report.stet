// Writes an assessment out for a dispatcher.
import printf
import time
import unicode
import ./amounts { Pounds, Range }
import ./assessment { Assessment, Contradiction }
import ./figures { show_tons, shows_ceiling, shows_floor }
import ./ledger { Ledger, Line, LineId, PlaceKind }
import ./routes

// Shows up to `limit` contradictions, and as many records of each.
pub fn write(ledger: Ledger, found: Assessment, limit: Size) -> Text {
  var sections: List<Text> = [
    heading(ledger),
    places(ledger, found, :shed, "Shed"),
    storm_routes(ledger, found),
    places(ledger, found, :truck, "Truck"),
    loaders(ledger, found),
    totals(found),
  ]
  sections.append(disputes(ledger, found.contradictions, limit))
  sections.filter(section => not section.is_empty()).join("\n")
}

const how_to_mend = """
  Correct or remove the record that's wrong. If salt came or went unrecorded,
  add a delivery or a loss, with ? for its amount.

  """

// A mistyped year shows here, since that record is taken as the latest.
fn heading(ledger: Ledger) -> Text {
  last = ledger.events.last() else return "Nothing has been recorded yet.\n"
  clock = time.time_of_day(last.at)
  "Salt as of {time.date(last.at)} {clock.hour.zero_pad(2)}:{clock.minute.zero_pad(2)}\n"
}

fn places(ledger: Ledger, found: Assessment, kind: PlaceKind, title: Str) -> Text {
  var rows = List<List<Text>>()
  for name, place in ledger.places {
    if place.kind == kind { rows.push(range_row(name, found.held.get(name))) }
  }

  section([title, "At least", "At most"], rows)
}

fn storm_routes(ledger: Ledger, found: Assessment) -> Text {
  var rows = List<List<Text>>()
  for shed, listed in ledger.routes {
    for index, coverage in routes.cover(listed.map(route => route.need), found.held.get(shed)) {
      route = listed[index]
      rows.push([
        route.name,
        shed,
        show_tons(route.need.high, :ceiling),
        show_tons(coverage.running_need.high, :ceiling),
        coverage.verdict.name,
      ])
    }
  }

  header: List<Text> = ["Route", "Shed", "Needs", "Running total", "Verdict"]
  section(header, rows, [:left, :left, :right, :right])
}

fn loaders(ledger: Ledger, found: Assessment) -> Text {
  rows = ledger.loaders.map((name, _) => {
    bucket = found.buckets.get(name)
    var row = range_row(name, bucket?.size.range)
    if bucket is some(known) { row.push(known.weighed_loads.with_noun("load", "loads")) }
    row
  })

  section(["Bucket of", "At least", "At most", "Weighed"], rows)
}

fn totals(found: Assessment) -> Text {
  section(
    ["County", "At least", "At most"],
    [
      range_row("in sheds and trucks", found.totals?.in_county),
      range_row("spread on roads", found.totals?.on_roads),
    ],
  )
}

fn range_row(name: Str, range: Range?) -> List<Text> {
  // What's shown as "At least" is rounded down, and "At most" up.
  claim result.size == 3
  claim if range is some(salt) {
    shows_floor(result[1], salt.low) and shows_ceiling(result[2], salt.high)
  }

  known = range else return [name, "disputed", "disputed"]
  [name, show_tons(known.low, :floor), show_tons(known.high, :ceiling)]
}

// A table, or nothing if it has no rows. Most have a name and two figures.
fn section(
  take header: List<Text>,
  take rows: List<List<Text>>,
  columns: [unicode.Align] = [:left, :right, :right],
) -> Text {
  if rows.is_empty() { return "" }
  rows.insert(0, header)
  unicode.format_table(rows, columns)
}

fn disputes(ledger: Ledger, contradictions: [Contradiction], limit: Size) -> List<Text> {
  if contradictions.is_empty() { return [] }
  var surveys = Set<LineId>()
  for event in ledger.events {
    if event.action is :survey(_, _) { surveys.add(event.line) }
  }

  var sections =
    contradictions.first_items(limit).map(each => dispute(ledger, each, surveys, limit))
  if contradictions.size > limit {
    sections.push(left_out(contradictions.size - limit, "contradiction"))
  }

  sections.push(how_to_mend)
  sections
}

// Two surveys may have hundreds of loads between them, so a shortened list keeps the surveys first.
fn dispute(
  ledger: Ledger,
  contradiction: Contradiction,
  surveys: Set<LineId>,
  limit: Size,
) -> Text {
  lines = contradiction.lines.sorted_by(id => not surveys.has(id))
  var text = "These records contradict each other by at least {show_gap(contradiction.gap)}:\n"
  for id in lines.first_items(limit).sorted() { text.add("  {quote(ledger.lines[id])}\n") }
  if lines.size > limit { text.add("  {left_out(lines.size - limit, "record")}") }
  text
}

fn left_out(count: Int, noun: Str) -> Text {
  "... and {count.with_noun("more {noun}", "more {noun}s")}, which --all shows\n"
}

// A small gap would round down to no tons at all.
fn show_gap(gap: Pounds) -> Text {
  claim gap < 200 or shows_floor(result, gap)

  if gap < 200 { "{gap} lb" } else { show_tons(gap, :floor) }
}

fn quote(line: Line) -> Text {
  printf.replace_control_chars("{line.position()}: {line.text}")
}
