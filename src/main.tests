// These tests run the real main on a simulated machine.
import server/scenarios { CommandResult, run_command, write_file }

with scenarios

pub const county = """
  shed north capacity 900t
  truck t12 capacity 12t

  """

pub const storm = """
  2027-01-03 06:00 survey north 100t±10%
  2027-01-03 06:00 survey t12 empty
  2027-01-04 04:10 load north t12 8.9t±30lb
  2027-01-04 07:05 spread t12 7.5t±5%

  """

// Writes each file, and runs the command with their names after its other arguments.
pub fn run_salt(arguments: Str = "", files: [(Str, Str)] = [], input: Str = "") -> CommandResult {
  var result = CommandResult {}
  scenarios.run(main, autostart: false, () => {
    for (name, text) in files { write_file(name, text) }
    result = run_command("{arguments} {files.map(file => file.0).join(" ")}", input: input)
  })

  result
}

// What a run gives if this report ends in contradictions.
pub fn contradicted(report: Str) -> CommandResult {
  advice = """
    Correct or remove the record that's wrong. If salt came or went unrecorded,
    add a delivery or a loss, with ? for its amount.
    """
  CommandResult { exit_code: 1, stdout: "{report}\n{advice}\n" }
}

test "the report, from files or from standard input" {
  stdout = """
    Salt as of 2027-01-04 07:05

    Shed   At least   At most
    north   81.08 t  101.12 t

    Truck  At least  At most
    t12      1.01 t   1.79 t

    County               At least   At most
    in sheds and trucks   82.12 t  102.88 t
    spread on roads        7.12 t    7.88 t

    """
  expect run_salt(files: [("county", county), ("storm", storm)]) == CommandResult { stdout }
  expect run_salt(input: county + storm) == CommandResult { stdout }
}

test "input that can't be read gives no report" {
  expect run_salt("x", files: [("county", county)])
    == CommandResult { exit_code: 2, stderr: "salt: \"x\": no such file or folder\n" }

  stderr = """
    salt: county:1: there's already a shed called north
    salt: county:2: there's already a truck called t12

    """
  expect run_salt(files: [("county", county), ("county", county)])
    == CommandResult { exit_code: 2, stderr }
}

test "a comment doesn't hide the rest of a log whose lines end in CR" {
  route = "route hill from north needs 85t\n2027-01-03 06:00 survey north 100t±10%"
  log = "# loader's log\r2027-01-04 04:10 load north t12 9t±0t\r"
  expect run_salt(files: [("county", county), ("route", route), ("log", log)]).stdout
    .contains("85.00 t  uncertain")
}

test "a record that's dated in the future counts, and shows in the first line" {
  input = "{two_depots}2099-01-04 07:00 delivery north 50t±0t"
  report = run_salt(input: input).stdout
  expect report.starts_with("Salt as of 2099-01-04 07:00\n") and report.contains("  covered")
}

test "a name can't send escape codes to the terminal" {
  name = "\u{1b}[2J"
  disputed = run_salt(input: "shed {name} capacity 1t\n2027-01-03 06:00 survey {name} 5t±1%")
  expect disputed.exit_code == 1 and not disputed.stdout.contains(name)
  refused = run_salt(input: "2027-01-03 06:00 survey {name} empty")
  expect refused.exit_code == 2 and not refused.stderr.contains(name)
}

test "each loader's bucket is reported" {
  input = """
    loader cat bucket 1..2t
    loader deere bucket 1t±20%
    2027-01-04 04:10 load north t12 6±5% buckets by cat 8.9t±30lb
    """
  buckets = """
    Bucket of  At least  At most  Weighed
    cat          1.41 t   1.57 t  1 load
    deere        0.80 t   1.20 t  0 loads
    """
  expect run_salt(input: county + input).stdout.contains(buckets)
}

test "the largest figures don't overflow, and larger ones are refused" {
  (tolerance, exit_code) = each(("1000%", 0), ("999999999.999%", 2))
  input = """
    shed north capacity 999999999.999t±{tolerance}
    loader cat bucket 999999999.999t±{tolerance}
    2027-01-04 04:10 delivery north 999999999.999±{tolerance} buckets by cat
    2027-01-04 04:11 loss north 0.001±{tolerance} buckets by cat 999999999.999t±{tolerance}
    """
  expect run_salt(input: input).exit_code == exit_code
}

const example: Str = embed "../examples/county.txt"
const example_report: Str = embed "../examples/report.txt"

test "the README's example" {
  expect run_salt(files: [("example", example)]) == CommandResult { stdout: example_report }
}

const example_later: Str = embed "../examples/later.txt"
const example_recovered: Str = embed "../examples/recovered.txt"

test "the README's recovery" {
  expect run_salt("--recover", files: [
    ("examples/county.txt", example),
    ("examples/later.txt", example_later),
  ]) == CommandResult { exit_code: 1, stdout: example_recovered }
}

pub const two_depots = """
  shed north capacity 200t
  shed river capacity 100t
  truck t12 capacity 12t
  truck t30 capacity 12t
  loader cat bucket 1..2t
  loader deere bucket 1..2t
  route hospital from north needs 45t

  """

test "two loaders that filled one truck aren't taken to have counted the same salt" {
  log = """
    2027-01-04 07:00 survey north 51..52t
    2027-01-04 08:00 load north t12 3±0 buckets by cat 3±0 buckets by deere
    """
  stderr = "salt: log:2: this move has counts by both cat and deere; "
    + "give each loader's part its own line and time\n"
  expect run_salt(files: [("county", two_depots), ("log", log)])
    == CommandResult { exit_code: 2, stderr }
}

fn refused_for_no_unit(line: Str, word: Str) -> CommandResult {
  advice = "a tolerance in pounds needs a t or lb before it too, as in 8.9t±40lb"
  stderr = "salt: {line}: the unit is missing from the first number in `{word}`; {advice}\n"
  CommandResult { exit_code: 2, stderr }
}

test "a scale ticket without its t isn't read as pounds" {
  log = """
    2027-01-04 07:00 survey north 48..50t
    2027-01-04 08:00 load north t12 8.9±40lb
    """
  expect run_salt(files: [("county", two_depots), ("log", log)])
    == refused_for_no_unit("log:2", "8.9±40lb")
}

test "a bucket needs its own unit too, even if it's meant in pounds" {
  declared = "{two_depots}loader volvo bucket 3000+-200lb\n"
  expect run_salt(files: [("county", declared)]) == refused_for_no_unit("county:8", "3000+-200lb")
}

test "one loader may count twice, and a unit may be left to tons or to a range" {
  log = """
    2027-01-04 07:00 survey north 51..52t
    2027-01-04 07:00 survey river 30..31t
    2027-01-04 07:00 survey t12 empty
    2027-01-04 07:00 survey t30 empty
    2027-01-04 08:00 load north t12 2..3 buckets by cat 3..4 buckets by cat
    2027-01-04 08:05 load north t12 3±0 buckets by deere
    2027-01-04 08:10 load river t30 8.9±0.1t 17000..17900lb
    2027-01-04 09:00 spread t30 8000lb±40lb
    """
  stdout = """
    Salt as of 2027-01-04 09:00

    Shed   At least  At most
    north   39.00 t  46.00 t
    river   21.05 t  22.20 t

    Route     Shed     Needs  Running total  Verdict
    hospital  north  45.00 t        45.00 t  uncertain

    Truck  At least  At most
    t12      6.00 t  12.00 t
    t30      4.78 t   4.97 t

    Bucket of  At least  At most  Weighed
    cat          1.00 t   2.00 t  0 loads
    deere        1.00 t   2.00 t  0 loads

    County               At least  At most
    in sheds and trucks   76.98 t  79.02 t
    spread on roads        3.98 t   4.02 t

    """
  expect run_salt(files: [("county", two_depots), ("log", log)]) == CommandResult { stdout }
}
