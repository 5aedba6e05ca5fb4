// Writes an assessment out for a dispatcher.
import printf
import time
import unicode
import ./amounts { Pounds, Range }
import ./assessment { Assessment, Contradiction }
import ./figures { show_tons, shows_ceiling, shows_floor }
import ./ledger { Ledger, Line, PlaceKind, Route }
import ./recovery { Outcome, Start }
import ./routes { Coverage }
import ./suspects { Suspects }

// Shows up to `limit` contradictions, and as many records of each.
pub fn write(ledger: Ledger, outcome: Outcome, limit: Size) -> Text {
  found = outcome.found
  var sections: List<Text> = [
    heading(ledger),
    places(ledger, found, :shed, "Shed"),
    started_again(outcome),
    storm_routes(ledger, found),
    places(ledger, found, :truck, "Truck"),
    loaders(ledger, found),
    totals(outcome),
  ]
  sections.append(disputes(ledger, outcome.contradictions(), limit))
  sections.filter(section => not section.is_empty()).join("\n")
}

const how_to_mend = """
  Correct or remove the record that's wrong. If salt came or went unrecorded,
  add a delivery or a loss, with ? for its amount.

  """

// A mistyped year shows here, since that record is taken as the latest.
fn heading(ledger: Ledger) -> Text {
  times = [ledger.events.last()?.at, ledger.restart].filter_map(at => at)
  latest = times.max() else return "Nothing has been recorded yet.\n"
  "Salt as of {show_minute(latest)}\n"
}

fn show_minute(at: Moment) -> Text {
  clock = time.time_of_day(at)
  "{time.date(at)} {clock.hour.zero_pad(2)}:{clock.minute.zero_pad(2)}"
}

fn show_exact_time(at: Moment) -> Text {
  clock = time.time_of_day(at)
  var text = show_minute(at)
  if clock.second > 0 or clock.ms > 0 { text.add(":{clock.second.zero_pad(2)}") }
  if clock.ms > 0 { text.add(".{clock.ms.zero_pad(3)}") }
  text
}

fn places(ledger: Ledger, found: Assessment, kind: PlaceKind, title: Str) -> Text {
  var rows = List<List<Text>>()
  for name, place in ledger.places {
    if place.kind == kind { rows.push(range_row(name, found.held.get(name))) }
  }

  section([title, "At least", "At most"], rows)
}

fn started_again(outcome: Outcome) -> Text {
  var surveyed = Set<Text>()
  for event in outcome.remaining.events {
    if event.action is :survey(place, _) { surveyed.add(place) }
  }

  var rows = List<List<Text>>()
  for name, place in outcome.remaining.places {
    if place.kind is :shed and outcome.starts.get(name) is some(start) {
      rows.push([name, show_start(start), if surveyed.has(name) { "yes" } else { "no" }])
    }
  }

  section(["Started again", "Uses records", "Surveyed since"], rows, [:left, :left, :left])
}

fn show_start(start: Start) -> Text {
  match start {
    :from(at) => "from {show_exact_time(at)}"
    :after(at) => "after {show_exact_time(at)}"
  }
}

table RouteColumn | title: Str      | align: unicode.Align {
  route           | "Route"         | :left
  shed            | "Shed"          | :left
  truck           | "Truck"         | :left
  needs           | "Needs"         | :right
  running_total   | "Running total" | :right
  verdict         | "Verdict"       | :left
}

fn RouteColumn.cell(self, route: Route, coverage: Coverage) -> Text {
  match self {
    :route => route.name
    :shed => route.shed
    :truck => route.truck else "-"
    :needs => show_tons(route.need.high, :ceiling)
    :running_total => show_tons(coverage.running_total.high, :ceiling)
    :verdict => coverage.verdict.name
  }
}

fn storm_routes(ledger: Ledger, found: Assessment) -> Text {
  has_trucks = ledger.routes.any(route => route.truck is not none)
  columns = RouteColumn.all.filter(column => column is not :truck or has_trucks)

  // They're judged in the order that they're shown, since that's how a dispatcher sends them out.
  shown = routes.in_table_order(ledger.routes)
  var rows = List<List<Text>>()
  for index, coverage in routes.cover(shown, found.held) {
    rows.push(columns.map(column => column.cell(shown[index], coverage)))
  }

  section(columns.map(column => copy column.title), rows, columns.map(column => column.align))
}

fn loaders(ledger: Ledger, found: Assessment) -> Text {
  rows = ledger.loaders.map((name, _) => {
    bucket = found.buckets.get(name)
    var row = range_row(name, bucket?.size.range)
    if bucket is some(known) { row.push(known.weighed_loads.with_noun("load", "loads")) }
    row
  })

  section(["Bucket of", "At least", "At most", "Weighed"], rows)
}

fn totals(outcome: Outcome) -> Text {
  county = outcome.found.totals
  in_county = range_row("in sheds and trucks", county?.in_county)

  // The remaining records don't say what was spread before them.
  on_roads: List<Text> = if outcome.has_started_again() and county is not none {
    ["spread on roads", "unknown", "unknown"]
  } else {
    range_row("spread on roads", county?.on_roads)
  }

  section(["County", "At least", "At most"], [in_county, on_roads])
}

fn range_row(name: Str, range: Range?) -> List<Text> {
  // What's shown as "At least" is rounded down, and "At most" up.
  claim result.size == 3
  claim if range is some(salt) {
    shows_floor(result[1], salt.low) and shows_ceiling(result[2], salt.high)
  }

  known = range else return [name, "disputed", "disputed"]
  [name, show_tons(known.low, :floor), show_tons(known.high, :ceiling)]
}

// A table, or nothing if it has no rows. Most have a name and two figures.
fn section(
  take header: List<Text>,
  take rows: List<List<Text>>,
  columns: [unicode.Align] = [:left, :right, :right],
) -> Text {
  if rows.is_empty() { return "" }
  rows.insert(0, header)
  unicode.format_table(rows, columns)
}

fn disputes(ledger: Ledger, contradictions: [Contradiction], limit: Size) -> List<Text> {
  if contradictions.is_empty() { return [] }
  suspects = Suspects.among(ledger.events)
  var sections =
    contradictions.first_items(limit).map(each => dispute(ledger, each, suspects, limit))
  if contradictions.size > limit {
    sections.push(left_out(contradictions.size - limit, "contradiction"))
  }

  sections.push(how_to_mend)
  sections
}

fn dispute(ledger: Ledger, contradiction: Contradiction, suspects: Suspects, limit: Size) -> Text {
  lines = contradiction.lines
  var text = "These records contradict each other by at least {show_gap(contradiction.gap)}:\n"
  for id in suspects.short_list(lines, limit) { text.add("  {quote(ledger.lines[id])}\n") }
  if lines.size > limit { text.add("  {left_out(lines.size - limit, "record")}") }
  text
}

fn left_out(count: Int, noun: Str) -> Text {
  "... and {count.with_noun("more {noun}", "more {noun}s")}, which --all shows\n"
}

// A small gap would round down to no tons at all.
fn show_gap(gap: Pounds) -> Text {
  claim gap < 200 or shows_floor(result, gap)

  if gap < 200 { "{gap} lb" } else { show_tons(gap, :floor) }
}

fn quote(line: Line) -> Text {
  printf.replace_control_chars("{line.position()}: {line.text}")
}
