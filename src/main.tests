// These tests run the real main on a simulated machine.
import server/scenarios { CommandResult, run_command, write_file }

with scenarios

pub const county = """
  shed north capacity 900t
  truck t12 capacity 12t

  """

pub const storm = """
  2027-01-03 06:00 survey north 100t±10%
  2027-01-03 06:00 survey t12 empty
  2027-01-04 04:10 load north t12 8.9t±30lb
  2027-01-04 07:05 spread t12 7.5t±5%

  """

// Writes each file, and runs the command with their names after its other arguments.
pub fn run_salt(arguments: Str = "", files: [(Str, Str)] = [], input: Str = "") -> CommandResult {
  var result = CommandResult {}
  scenarios.run(main, autostart: false, () => {
    for (name, text) in files { write_file(name, text) }
    result = run_command("{arguments} {files.map(file => file.0).join(" ")}", input: input)
  })

  result
}

// What a run gives if this report ends in contradictions.
pub fn contradicted(report: Str) -> CommandResult {
  advice = """
    Correct or remove the record that's wrong. If salt came or went unrecorded,
    add a delivery or a loss, with ? for its amount.
    """
  CommandResult { exit_code: 1, stdout: "{report}\n{advice}\n" }
}

test "the report, from files or from standard input" {
  stdout = """
    Salt as of 2027-01-04 07:05

    Shed   At least   At most
    north   81.08 t  101.12 t

    Truck  At least  At most
    t12      1.01 t   1.79 t

    County               At least   At most
    in sheds and trucks   82.12 t  102.88 t
    spread on roads        7.12 t    7.88 t

    """
  expect run_salt(files: [("county", county), ("storm", storm)]) == CommandResult { stdout }
  expect run_salt(input: county + storm) == CommandResult { stdout }
}

test "input that can't be read gives no report" {
  expect run_salt("x", files: [("county", county)])
    == CommandResult { exit_code: 2, stderr: "salt: \"x\": no such file or folder\n" }

  stderr = """
    salt: county:1: there's already a shed called north
    salt: county:2: there's already a truck called t12

    """
  expect run_salt(files: [("county", county), ("county", county)])
    == CommandResult { exit_code: 2, stderr }
}

test "a comment doesn't hide the rest of a log whose lines end in CR" {
  route = "route hill from north needs 85t\n2027-01-03 06:00 survey north 100t±10%"
  log = "# loader's log\r2027-01-04 04:10 load north t12 9t±0t\r"
  expect run_salt(files: [("county", county), ("route", route), ("log", log)]).stdout
    .contains("85.00 t  uncertain")
}

test "a record that's dated in the future counts, and shows in the first line" {
  input = "{two_depots}2099-01-04 07:00 delivery north 50t±0t"
  report = run_salt(input: input).stdout
  expect report.starts_with("Salt as of 2099-01-04 07:00\n") and report.contains("  covered")
}

test "a name can't send escape codes to the terminal" {
  name = "\u{1b}[2J"
  disputed = run_salt(input: "shed {name} capacity 1t\n2027-01-03 06:00 survey {name} 5t±1%")
  expect disputed.exit_code == 1 and not disputed.stdout.contains(name)
  refused = run_salt(input: "2027-01-03 06:00 survey {name} empty")
  expect refused.exit_code == 2 and not refused.stderr.contains(name)
}

test "each loader's bucket is reported" {
  input = """
    loader cat bucket 1..2t
    loader deere bucket 1t±20%
    2027-01-04 04:10 load north t12 6±5% buckets by cat 8.9t±30lb
    """
  buckets = """
    Bucket of  At least  At most  Weighed
    cat          1.41 t   1.57 t  1 load
    deere        0.80 t   1.20 t  0 loads
    """
  expect run_salt(input: county + input).stdout.contains(buckets)
}

test "the largest figures don't overflow, and larger ones are refused" {
  (tolerance, exit_code) = each(("1000%", 0), ("999999999.999%", 2))
  input = """
    shed north capacity 999999999.999t±{tolerance}
    loader cat bucket 999999999.999t±{tolerance}
    2027-01-04 04:10 delivery north 999999999.999±{tolerance} buckets by cat
    2027-01-04 04:11 loss north 0.001±{tolerance} buckets by cat 999999999.999t±{tolerance}
    """
  expect run_salt(input: input).exit_code == exit_code
}

const example: Str = embed "../examples/county.txt"
const example_report: Str = embed "../examples/report.txt"

test "the README's example" {
  expect run_salt(files: [("example", example)]) == CommandResult { stdout: example_report }
}

test "the latest restart sets aside all that's earlier, and keeps its own time" {
  county_file = """
    shed north capacity 900t
    shed river capacity 300t
    route hospital from north needs 45t
    route bridges from river needs 25t
    2026-11-20 08:00 survey north 200..220t
    2026-12-01 08:00 restart
    2026-12-02 08:00 survey north 200..220t
    2026-12-02 08:00 survey river 80..90t
    2026-12-20 08:00 survey north 100..110t
    2027-01-05 08:00 survey north 95..115t
    2027-01-05 08:00 restart
    """
  office = """
    2027-01-05 08:00:00 restart
    """
  stdout = """
    Salt as of 2027-01-05 08:00

    Shed   At least   At most
    north   95.00 t  115.00 t
    river    0.00 t  300.00 t

    Started again  Uses records           Surveyed since
    north          from 2027-01-05 08:00  yes
    river          from 2027-01-05 08:00  no

    Route     Shed     Needs  Running total  Verdict
    hospital  north  45.00 t        45.00 t  covered
    bridges   river  25.00 t        25.00 t  uncertain

    County               At least   At most
    in sheds and trucks   95.00 t  415.00 t
    spread on roads       unknown   unknown

    """
  expect run_salt(files: [("county", county_file), ("office", office)]) == CommandResult { stdout }
}

test "records before a restart link nothing, and later ones can be disputed" {
  log = """
    shed north capacity 900t
    shed river capacity 300t
    truck t12 capacity 12t
    route hospital from north needs 45t
    route bridges from river needs 25t
    2026-12-01 04:00 load north t12 9..10t
    2026-12-01 07:00 unload t12 river all
    2027-01-03 06:30:15 restart
    2027-01-03 08:00 survey north 100..110t
    2027-01-03 08:00 survey river 35..45t
    2027-01-05 08:00 survey north 60..70t
    """
  stdout = """
    Salt as of 2027-01-05 08:00

    Shed   At least   At most
    north  disputed  disputed
    river   35.00 t   45.00 t

    Started again  Uses records              Surveyed since
    north          from 2027-01-03 06:30:15  yes
    river          from 2027-01-03 06:30:15  yes

    Route     Shed     Needs  Running total  Verdict
    hospital  north  45.00 t        45.00 t  disputed
    bridges   river  25.00 t        25.00 t  covered

    Truck  At least  At most
    t12      0.00 t  12.00 t

    County               At least   At most
    in sheds and trucks  disputed  disputed
    spread on roads      disputed  disputed

    These records contradict each other by at least 30.00 t:
      log:9: 2027-01-03 08:00 survey north 100..110t
      log:11: 2027-01-05 08:00 survey north 60..70t

    """
  expect run_salt(files: [("log", log)]) == contradicted(stdout)
}

test "a restart counts by itself, and shows in the first line" {
  (before, rows) = each(("", 0), (county, 1), (county + storm, 1))
  result = run_salt(input: "{before}2099-01-04 07:00:30 restart")
  expect result.exit_code == 0 and result.stdout.starts_with("Salt as of 2099-01-04 07:00\n")
  expect result.stdout.count("from 2099-01-04 07:00:30  no\n") == rows
  expect result.stdout.count("north    0.00 t  900.00 t\n") == rows
  expect result.stdout.count("unknown") == 2
}

test "a start is shown with as much of its time as it has" {
  (written, shown) =
    each(("07:00:00", "07:00"), ("07:00:05", "07:00:05"), ("07:00:00.05", "07:00:00.050"))
  report = run_salt(input: "{county}2027-01-04 {written} restart").stdout
  expect report.contains("from 2027-01-04 {shown}  no\n")
}

test "--recover starts a group again after its break, and leaves the others" {
  county_file = """
    shed north capacity 900t
    shed river capacity 300t
    shed east capacity 200t
    truck t12 capacity 12t
    route hospital from north needs 45t
    route bridges from river needs 25t
    route school from east needs 30t
    2026-11-20 08:00 survey north 200..220t
    2026-11-20 08:00 survey river 80..90t
    2026-11-20 08:00 survey east 50..60t
    2026-11-20 08:00 survey t12 empty
    2026-11-28 05:00 spread t12 8..9t
    2027-01-04 08:00 survey north 100..110t
    2027-01-05 04:00 load north t12 9..10t
    2027-01-05 06:00 spread t12 7..8t
    2027-01-05 07:00 unload t12 river all
    """
  stdout = """
    Salt as of 2027-01-05 07:00

    Shed   At least   At most
    north   90.00 t  101.00 t
    river    1.00 t  300.00 t
    east    50.00 t   60.00 t

    Started again  Uses records            Surveyed since
    north          after 2026-11-28 05:00  yes
    river          after 2026-11-28 05:00  no

    Route     Shed     Needs  Running total  Verdict
    hospital  north  45.00 t        45.00 t  covered
    bridges   river  25.00 t        25.00 t  uncertain
    school    east   30.00 t        30.00 t  covered

    Truck  At least  At most
    t12      0.00 t   0.00 t

    County               At least   At most
    in sheds and trucks  142.00 t  461.00 t
    spread on roads       unknown   unknown

    These records contradict each other by at least 8.00 t:
      county:11: 2026-11-20 08:00 survey t12 empty
      county:12: 2026-11-28 05:00 spread t12 8..9t

    """
  expect run_salt("--recover", files: [("county", county_file)]) == contradicted(stdout)
}

test "a break sets aside all its group's records with that time" {
  county_file = """
    shed north capacity 900t
    truck t12 capacity 12t
    route hospital from north needs 20t
    route hill-road from north needs 50t
    """
  surveys = """
    2027-01-02 08:00 survey north 40..50t
    2027-01-05 08:00 survey north 400..450t
    """
  yard = """
    2027-01-05 08:00 survey t12 3..4t
    2027-01-05 09:00 delivery north 30..31t
    2027-01-05 10:00 load north t12 5..6t
    """
  stdout = """
    Salt as of 2027-01-05 10:00

    Shed   At least   At most
    north   24.00 t  895.00 t

    Started again  Uses records            Surveyed since
    north          after 2027-01-05 08:00  no

    Route      Shed     Needs  Running total  Verdict
    hospital   north  20.00 t        20.00 t  covered
    hill-road  north  50.00 t        70.00 t  uncertain

    Truck  At least  At most
    t12      5.00 t  12.00 t

    County               At least   At most
    in sheds and trucks   30.00 t  907.00 t
    spread on roads       unknown   unknown

    These records contradict each other by at least 350.00 t:
      surveys:1: 2027-01-02 08:00 survey north 40..50t
      surveys:2: 2027-01-05 08:00 survey north 400..450t

    """
  expect run_salt("--recover", files: [
    ("county", county_file),
    ("surveys", surveys),
    ("yard", yard),
  ]) == contradicted(stdout)
}

test "the latest break is listed first, and a load that's set aside sizes no bucket" {
  log = """
    shed north capacity 900t
    truck t12 capacity 12t
    loader cat bucket 1.2..1.8t
    route hospital from north needs 45t
    2026-12-01 08:00 survey north 100..110t
    2026-12-02 04:00 load north t12 6±0 buckets by cat 9t±0t
    2026-12-02 06:00 spread t12 80t±0t
    2026-12-10 08:00 survey north 90..100t
    2026-12-20 08:00:30 survey north 60..70t
    2026-12-20 08:00:45 survey north 62..72t
    2027-01-05 04:00 load north t12 5±0 buckets by cat
    """
  stdout = """
    Salt as of 2027-01-05 04:00

    Shed   At least  At most
    north   53.00 t  66.00 t

    Started again  Uses records               Surveyed since
    north          after 2026-12-20 08:00:30  yes

    Route     Shed     Needs  Running total  Verdict
    hospital  north  45.00 t        45.00 t  covered

    Truck  At least  At most
    t12      6.00 t  12.00 t

    Bucket of  At least  At most  Weighed
    cat          1.20 t   1.80 t  0 loads

    County               At least  At most
    in sheds and trucks   62.00 t  78.00 t
    spread on roads       unknown  unknown

    These records contradict each other by at least 20.00 t:
      log:8: 2026-12-10 08:00 survey north 90..100t
      log:9: 2026-12-20 08:00:30 survey north 60..70t

    These records contradict each other by at least 68.00 t:
      log:2: truck t12 capacity 12t
      log:7: 2026-12-02 06:00 spread t12 80t±0t

    """
  expect run_salt("--recover", files: [("log", log)]) == contradicted(stdout)
}

test "a break is judged without any later record" {
  log = """
    shed north capacity 900t
    truck t12 capacity 12t
    loader cat bucket 1.2..1.8t
    route hospital from north needs 45t
    2027-01-04 03:00 survey t12 empty
    2027-01-04 04:00 load north t12 6±0 buckets by cat
    2027-01-04 06:00 spread t12 10t±0t
    2027-01-04 08:00 survey north 100..110t
    2027-01-05 04:00 load north t12 4±0 buckets by cat 6t±0t
    """
  stdout = """
    Salt as of 2027-01-05 04:00

    Shed   At least   At most
    north    0.00 t  900.00 t

    Started again  Uses records            Surveyed since
    north          after 2027-01-05 04:00  no

    Route     Shed     Needs  Running total  Verdict
    hospital  north  45.00 t        45.00 t  uncertain

    Truck  At least  At most
    t12      0.00 t  12.00 t

    Bucket of  At least  At most  Weighed
    cat          1.20 t   1.80 t  0 loads

    County               At least   At most
    in sheds and trucks    0.00 t  912.00 t
    spread on roads       unknown   unknown

    These records contradict each other by at least 1.00 t:
      log:5: 2027-01-04 03:00 survey t12 empty
      log:6: 2027-01-04 04:00 load north t12 6±0 buckets by cat
      log:7: 2027-01-04 06:00 spread t12 10t±0t
      log:9: 2027-01-05 04:00 load north t12 4±0 buckets by cat 6t±0t

    """
  expect run_salt("--recover", files: [("log", log)]) == contradicted(stdout)
}

test "--recover works on what a restart leaves" {
  log = """
    shed north capacity 900t
    shed river capacity 300t
    truck t12 capacity 12t
    route hospital from north needs 45t
    route bridges from river needs 25t
    2026-12-01 04:00 load north t12 9..10t
    2026-12-01 07:00 unload t12 river all
    2027-01-03 06:30:15 restart
    2027-01-03 08:00 survey north 100..110t
    2027-01-03 08:00 survey river 35..45t
    2027-01-05 08:00 survey north 60..70t
    """
  stdout = """
    Salt as of 2027-01-05 08:00

    Shed   At least   At most
    north    0.00 t  900.00 t
    river   35.00 t   45.00 t

    Started again  Uses records              Surveyed since
    north          after 2027-01-05 08:00    no
    river          from 2027-01-03 06:30:15  yes

    Route     Shed     Needs  Running total  Verdict
    hospital  north  45.00 t        45.00 t  uncertain
    bridges   river  25.00 t        25.00 t  covered

    Truck  At least  At most
    t12      0.00 t  12.00 t

    County               At least   At most
    in sheds and trucks   35.00 t  957.00 t
    spread on roads       unknown   unknown

    These records contradict each other by at least 30.00 t:
      log:9: 2027-01-03 08:00 survey north 100..110t
      log:11: 2027-01-05 08:00 survey north 60..70t

    """
  expect run_salt("--recover", files: [("log", log)]) == contradicted(stdout)
}

test "a break that reaches no shed still leaves the roads unknown" {
  result = run_salt("--recover", input: "{county}2027-01-03 06:00 spread t12 80t±0t")
  expect result.exit_code == 1 and result.stdout.count("unknown") == 2
  expect not result.stdout.contains("Started again")
}

test "--recover changes nothing if the records agree" {
  expect run_salt("--recover", files: [("county", county), ("storm", storm)])
    == run_salt(files: [("county", county), ("storm", storm)])
}

const example_later: Str = embed "../examples/later.txt"
const example_recovered: Str = embed "../examples/recovered.txt"

test "the README's recovery" {
  expect run_salt("--recover", files: [
    ("examples/county.txt", example),
    ("examples/later.txt", example_later),
  ]) == CommandResult { exit_code: 1, stdout: example_recovered }
}

pub const two_depots = """
  shed north capacity 200t
  shed river capacity 100t
  truck t12 capacity 12t
  truck t30 capacity 12t
  loader cat bucket 1..2t
  loader deere bucket 1..2t
  route hospital from north needs 45t

  """

test "two loaders that filled one truck aren't taken to have counted the same salt" {
  log = """
    2027-01-04 07:00 survey north 51..52t
    2027-01-04 08:00 load north t12 3±0 buckets by cat 3±0 buckets by deere
    """
  stderr = "salt: log:2: this move has counts by both cat and deere; "
    + "give each loader's part its own line and time\n"
  expect run_salt(files: [("county", two_depots), ("log", log)])
    == CommandResult { exit_code: 2, stderr }
}

fn refused_for_no_unit(line: Str, word: Str) -> CommandResult {
  advice = "a tolerance in pounds needs a t or lb before it too, as in 8.9t±40lb"
  stderr = "salt: {line}: the unit is missing from the first number in `{word}`; {advice}\n"
  CommandResult { exit_code: 2, stderr }
}

test "a scale ticket without its t isn't read as pounds" {
  log = """
    2027-01-04 07:00 survey north 48..50t
    2027-01-04 08:00 load north t12 8.9±40lb
    """
  expect run_salt(files: [("county", two_depots), ("log", log)])
    == refused_for_no_unit("log:2", "8.9±40lb")
}

test "a bucket needs its own unit too, even if it's meant in pounds" {
  declared = "{two_depots}loader volvo bucket 3000+-200lb\n"
  expect run_salt(files: [("county", declared)]) == refused_for_no_unit("county:8", "3000+-200lb")
}

test "one loader may count twice, and a unit may be left to tons or to a range" {
  log = """
    2027-01-04 07:00 survey north 51..52t
    2027-01-04 07:00 survey river 30..31t
    2027-01-04 07:00 survey t12 empty
    2027-01-04 07:00 survey t30 empty
    2027-01-04 08:00 load north t12 2..3 buckets by cat 3..4 buckets by cat
    2027-01-04 08:05 load north t12 3±0 buckets by deere
    2027-01-04 08:10 load river t30 8.9±0.1t 17000..17900lb
    2027-01-04 09:00 spread t30 8000lb±40lb
    """
  stdout = """
    Salt as of 2027-01-04 09:00

    Shed   At least  At most
    north   39.00 t  46.00 t
    river   21.05 t  22.20 t

    Route     Shed     Needs  Running total  Verdict
    hospital  north  45.00 t        45.00 t  uncertain

    Truck  At least  At most
    t12      6.00 t  12.00 t
    t30      4.78 t   4.97 t

    Bucket of  At least  At most  Weighed
    cat          1.00 t   2.00 t  0 loads
    deere        1.00 t   2.00 t  0 loads

    County               At least  At most
    in sheds and trucks   76.98 t  79.02 t
    spread on roads        3.98 t   4.02 t

    """
  expect run_salt(files: [("county", two_depots), ("log", log)]) == CommandResult { stdout }
}
