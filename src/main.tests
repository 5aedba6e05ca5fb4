// Runs the real main on a simulated machine. The tests of each subject are in command/, and share
// this runner and these records.
import server/scenarios { CommandResult, run_command, write_file }

with scenarios

pub const county = """
  shed north capacity 900t
  truck t12 capacity 12t

  """

pub const storm = """
  2027-01-03 06:00 survey north 100t±10%
  2027-01-03 06:00 survey t12 empty
  2027-01-04 04:10 load north t12 8.9t±30lb
  2027-01-04 07:05 spread t12 7.5t±5%

  """

pub const two_depots = """
  shed north capacity 200t
  shed river capacity 100t
  truck t12 capacity 12t
  truck t30 capacity 12t
  loader cat bucket 1..2t
  loader deere bucket 1..2t
  route hospital from north needs 45t

  """

// Writes each file, and runs the command with their names after its other arguments.
pub fn run_salt(arguments: Str = "", files: [(Str, Str)] = [], input: Str = "") -> CommandResult {
  var result = CommandResult {}
  scenarios.run(main, autostart: false, () => {
    for (name, text) in files { write_file(name, text) }
    result = run_command("{arguments} {files.map(file => file.0).join(" ")}", input: input)
  })

  result
}

// What a run gives if just this line is refused.
pub fn refused(position: Str, message: Str) -> CommandResult {
  CommandResult { exit_code: 2, stderr: "salt: {position}: {message}\n" }
}

// What a run gives if this report ends in contradictions.
pub fn contradicted(report: Str) -> CommandResult {
  advice = """
    Correct or remove the record that's wrong. If salt came or went unrecorded,
    add a delivery or a loss, with ? for its amount.
    """
  CommandResult { exit_code: 1, stdout: "{report}\n{advice}\n" }
}

test "files and standard input get the same report" {
  stdout = """
    Salt as of 2027-01-04 07:05

    Shed   At least   At most
    north   81.08 t  101.12 t

    Truck  At least  At most
    t12      1.01 t   1.79 t

    County               At least   At most
    in sheds and trucks   82.12 t  102.88 t
    spread on roads        7.12 t    7.88 t

    """
  expect run_salt(files: [("county", county), ("storm", storm)]) == CommandResult { stdout }
  expect run_salt(input: county + storm) == CommandResult { stdout }
}

test "a record that's dated in the future counts, and shows in the first line" {
  input = "{two_depots}2099-01-04 07:00 delivery north 50t±0t"
  report = run_salt(input: input).stdout
  expect report.starts_with("Salt as of 2099-01-04 07:00\n") and report.contains("  covered")
}

test "a name can't send escape codes to the terminal" {
  name = "\u{1b}[2J"
  disputed = run_salt(input: "shed {name} capacity 1t\n2027-01-03 06:00 survey {name} 5t±1%")
  expect disputed.exit_code == 1 and not disputed.stdout.contains(name)
  unread = run_salt(input: "2027-01-03 06:00 survey {name} empty")
  expect unread.exit_code == 2 and not unread.stderr.contains(name)
}

test "each loader's bucket is reported" {
  input = """
    loader cat bucket 1..2t
    loader deere bucket 1t±20%
    2027-01-04 04:10 load north t12 6±5% buckets by cat 8.9t±30lb
    """
  buckets = """
    Bucket of  At least  At most  Weighed
    cat          1.41 t   1.57 t  1 load
    deere        0.80 t   1.20 t  0 loads
    """
  expect run_salt(input: county + input).stdout.contains(buckets)
}

const readme: Str = embed "../README.md"
const first_example: Str = embed "../examples/first.txt"

test "the README shows its first example's records, and just the report that they get" {
  result = run_salt(files: [("examples/first.txt", first_example)])
  expect result.exit_code == 0
  expect readme.contains("```\n{first_example}```") and readme.contains("```\n{result.stdout}```")
}

const example: Str = embed "../examples/county.txt"
const example_report: Str = embed "../examples/report.txt"

test "the README's county gets the report that it links to" {
  expect run_salt(files: [("example", example)]) == CommandResult { stdout: example_report }
}

const example_later: Str = embed "../examples/later.txt"
const example_recovered: Str = embed "../examples/recovered.txt"

test "the README's example of --recover gets the report that it links to" {
  expect run_salt("--recover", files: [
    ("examples/county.txt", example),
    ("examples/later.txt", example_later),
  ]) == CommandResult { exit_code: 1, stdout: example_recovered }
}
