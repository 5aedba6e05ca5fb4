// Runs the command on input that's wrong, or that could be misread.
import server/scenarios { CommandResult }
import ../main { county, refused, run_salt, two_depots }
import ../refusals

with scenarios

test "input that can't be read gives no report" {
  expect run_salt("x", files: [("county", county)])
    == CommandResult { exit_code: 2, stderr: "salt: \"x\": no such file or folder\n" }

  stderr = """
    salt: county:1: there's already a shed called north
    salt: county:2: there's already a truck called t12

    """
  expect run_salt(files: [("county", county), ("county", county)])
    == CommandResult { exit_code: 2, stderr }
}

test "a comment doesn't hide the rest of a log whose lines end in CR" {
  route = "route hill from north needs 85t\n2027-01-03 06:00 survey north 100t±10%"
  log = "# loader's log\r2027-01-04 04:10 load north t12 9t±0t\r"
  expect run_salt(files: [("county", county), ("route", route), ("log", log)]).stdout
    .contains("85.00 t  uncertain")
}

test "a named file is read whatever ends its lines, and standard input then isn't" {
  log = "\u{feff}# the fleet\r\n"
    + "shed north capacity 200t\r\n"
    + "truck #12 capacity 12t # the new one\r"
    + "2027-01-04 06:00 survey north 100t+-10%\r\n"
    + "2027-01-04 06:00 survey #12 empty\n"
    + "# page two\u{c}"
    + "2027-01-04 07:00\tload north #12 8..9t"
  input = "2027-01-04 08:00 loss north 5..6t\n"
  stdout = """
    Salt as of 2027-01-04 07:00

    Shed   At least   At most
    north   81.00 t  102.00 t

    Truck  At least  At most
    #12      8.00 t   9.00 t

    County               At least   At most
    in sheds and trucks   90.00 t  110.00 t
    spread on roads        0.00 t    0.00 t

    """
  expect run_salt(files: [("log", log)], input: input) == CommandResult { stdout }
}

test "the largest figures don't overflow, and larger ones are refused" {
  (tolerance, exit_code) = each(("1000%", 0), ("999999999.999%", 2))
  input = """
    shed north capacity 999999999.999t±{tolerance}
    loader cat bucket 999999999.999t±{tolerance}
    2027-01-04 04:10 delivery north 999999999.999±{tolerance} buckets by cat
    2027-01-04 04:11 loss north 0.001±{tolerance} buckets by cat 999999999.999t±{tolerance}
    """
  expect run_salt(input: input).exit_code == exit_code
}

test "a scale ticket without its t isn't read as pounds" {
  log = """
    2027-01-04 07:00 survey north 48..50t
    2027-01-04 08:00 load north t12 8.9±40lb
    """
  expect run_salt(files: [("county", two_depots), ("log", log)])
    == refused("log:2", refusals.missing_unit("8.9±40lb"))
}

test "a bucket with a tolerance in pounds needs its own unit, even if that's pounds" {
  declared = "{two_depots}loader volvo bucket 3000+-200lb\n"
  expect run_salt(files: [("county", declared)])
    == refused("county:8", refusals.missing_unit("3000+-200lb"))
}

test "two loaders that filled one truck aren't taken to have counted the same salt" {
  log = """
    2027-01-04 07:00 survey north 51..52t
    2027-01-04 08:00 load north t12 3±0 buckets by cat 3±0 buckets by deere
    """
  expect run_salt(files: [("county", two_depots), ("log", log)])
    == refused("log:2", refusals.two_loaders("cat", "deere"))
}

test "one loader may count twice, and a unit may be left to tons or to a range" {
  log = """
    2027-01-04 07:00 survey north 51..52t
    2027-01-04 07:00 survey river 30..31t
    2027-01-04 07:00 survey t12 empty
    2027-01-04 07:00 survey t30 empty
    2027-01-04 08:00 load north t12 2..3 buckets by cat 3..4 buckets by cat
    2027-01-04 08:05 load north t12 3±0 buckets by deere
    2027-01-04 08:10 load river t30 8.9±0.1t 17000..17900lb
    2027-01-04 09:00 spread t30 8000lb±40lb
    """
  stdout = """
    Salt as of 2027-01-04 09:00

    Shed   At least  At most
    north   39.00 t  46.00 t
    river   21.05 t  22.20 t

    Route     Shed     Needs  Running total  Verdict
    hospital  north  45.00 t        45.00 t  uncertain

    Truck  At least  At most
    t12      6.00 t  12.00 t
    t30      4.78 t   4.97 t

    Bucket of  At least  At most  Weighed
    cat          1.00 t   2.00 t  0 loads
    deere        1.00 t   2.00 t  0 loads

    County               At least  At most
    in sheds and trucks   76.98 t  79.02 t
    spread on roads        3.98 t   4.02 t

    """
  expect run_salt(files: [("county", two_depots), ("log", log)]) == CommandResult { stdout }
}
