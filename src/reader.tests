import ./refusals

pub const places = "shed north capacity 900t\ntruck t12 capacity 12t\nloader cat bucket 1..2t\n"

pub fn read_text(text: Str) -> Ledger { read([File { name: "log", text }]) }

// The message for a line that follows the declarations.
pub fn mistake_in(line: Str) -> Text {
  _ = read_text(places + line) catch e {
    return e.mistakes.map(mistake => mistake.message).join("; ")
  }

  "no mistake"
}

test "files are merged by time, and a tie keeps the order that it was given in" {
  ledger = read([
    File { name: "a", text: "2027-01-05 01:00 loss north ?\n2027-01-04 09:00 loss north ?" },
    File { name: "b", text: "2027-01-04 09:00 loss t12 ?\n2027-01-04 08:59 loss t12 ?\n{places}" },
  ])
  expect ledger.events.map(event => event.line) == [3, 1, 2, 0]
}

test "every mistake is reported, in the order of the lines" {
  expect mistake_in("2027-01-04 04:10 loss east ?\nroute hill")
    == "no shed or truck is called east; expected `route NAME from SHED needs WEIGHT`"
}

test "a wrong declaration isn't buried under the records that use it" {
  expect mistake_in("2027-01-04 04:10 loss east ?\nshed east")
    == "expected `shed NAME capacity WEIGHT`"
}

test "a move can't be entered twice, but a survey can" {
  expect mistake_in("2027-01-04 04:10 delivery north 25t±40lb\n".repeat(2))
    == refusals.repeated_move("log:4")
  expect mistake_in("2027-01-04 04:10 survey t12 empty\n".repeat(2)) == "no mistake"
}

test "a line that's refused counts toward its file's direction, if its time can be read" {
  tie = "2027-01-04 04:10 loss north ?\n2027-01-04 04:10 survey north empty"
  (first, falls) =
    each(("2027-01-04 05:00", true), ("2027-01-04 25:00 restart", false), ("2027-01-05", false))
  expect mistake_in("{first}\n{tie}").contains("runs backward") == falls
}

type Choice = Size where it < 2
type Style = Size where it < 3

// What a move says, and how it's written. Each inner list below is three ways to say one thing.
data Meaning { time: Choice, ends: Choice, weight: Choice, count: Choice, is_all: Bool }
data Spelling { time: Style, weight: Style, count: Style, is_reversed: Bool, is_doubled: Bool }

const written_times = [
  ["04:10", "04:10:00", "04:10:00.000"],
  ["04:10:30", "04:10:30.0", "04:10:30.000"],
]

const written_ends = ["load north t12", "unload t12 north"]

const written_weights = [
  ["8t±5%", "7.6..8.4t", "16000lb+-800lb"],
  ["8t±1t", "8.0+-1t", "7t..18000lb"],
]

const written_counts = [
  ["6±0.5 buckets", "5.5..6.5 bucket", "6+-0.50 buckets"],
  ["6±1 buckets", "5..7 bucket", "6+-1 buckets"],
]

fn spelled(meaning: Meaning, spelling: Spelling) -> Text {
  var said: List<Text> = [
    written_weights[meaning.weight][spelling.weight],
    "{written_counts[meaning.count][spelling.count]} by cat",
    "1..12t",
    "1..9 buckets by cat",
  ]
  if meaning.is_all { said.push("all") }
  if spelling.is_doubled { said = said + said }
  if spelling.is_reversed { said.reverse() }
  "2027-01-04 {written_times[meaning.time][spelling.time]} {written_ends[meaning.ends]} {said.join(" ")}\n"
}

test "a move is refused just if it has an earlier one's time and ends, however they're spelled" (
  first: Meaning,
  other: Meaning,
  spellings: [Spelling; 2],
) {
  second = each(first, other)
  expect mistake_in(spelled(first, spellings[0]) + spelled(second, spellings[1]))
    == if first.time == second.time and first.ends == second.ends {
      refusals.repeated_move("log:4")
    } else {
      "no mistake"
    }
}
