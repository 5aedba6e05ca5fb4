// Runs the command on records that contradict each other, and checks which ones it quotes.
import server/scenarios { CommandResult }
import ../main { contradicted, county, run_salt, storm }

with scenarios

test "records that contradict each other are quoted, and give no figures" {
  stdout = """
    Salt as of 2027-01-05 09:00

    Shed   At least   At most
    north  disputed  disputed

    Truck  At least   At most
    t12    disputed  disputed

    County               At least   At most
    in sheds and trucks  disputed  disputed
    spread on roads      disputed  disputed

    These records contradict each other by at least 26.08 t:
      storm:1: 2027-01-03 06:00 survey north 100t±10%
      storm:3: 2027-01-04 04:10 load north t12 8.9t±30lb
      late:1: 2027-01-05 09:00 survey north 50t±10%

    """
  late = "2027-01-05 09:00 survey north 50t±10%"
  var files: List<(Str, Str)> = [("county", county), ("storm", storm), ("late", late)]
  expect run_salt(files: files) == contradicted(stdout)

  files.push(("mended", "2027-01-05 08:00 loss north ?"))
  mended = run_salt(files: files)
  expect mended.exit_code == 0 and mended.stdout.contains("north   45.00 t  55.00 t")
}

test "a true count links a shed to a disputed one, and another loader's count doesn't" {
  log = """
    shed north capacity 200t
    shed river capacity 100t
    shed east capacity 100t
    loader cat bucket 1..2t
    loader deere bucket 1..2t
    2027-01-04 06:00 survey north 60..70t
    2027-01-04 06:00 survey east 30..32t
    2027-01-04 06:00 survey river 20t±0t
    2027-01-04 07:00 survey river 40199lb±0lb
    2027-01-04 08:00 loss river 1±0 buckets by cat
    2027-01-04 08:10 loss north 3..4 buckets by cat 5t±40lb
    2027-01-04 08:20 loss east 2±0 buckets by deere
    """
  stdout = """
    Salt as of 2027-01-04 08:20

    Shed   At least   At most
    north  disputed  disputed
    river  disputed  disputed
    east    26.00 t   30.00 t

    Bucket of  At least   At most  Weighed
    cat        disputed  disputed
    deere        1.00 t    2.00 t  0 loads

    County               At least   At most
    in sheds and trucks  disputed  disputed
    spread on roads      disputed  disputed

    These records contradict each other by at least 199 lb:
      log:8: 2027-01-04 06:00 survey river 20t±0t
      log:9: 2027-01-04 07:00 survey river 40199lb±0lb

    """
  expect run_salt(files: [("log", log)]) == contradicted(stdout)
}

test "a gap of a few pounds isn't shown as none" {
  input = "{county}2027-01-03 06:00 delivery north 100..200lb 203..300lb"
  expect run_salt(input: input).stdout.contains("by at least 3 lb:")
}

test "a gap is shown in tons from a tenth of one" {
  (pounds, shown) = each((199, "199 lb"), (200, "0.10 t"), (219, "0.10 t"))
  input = "{county}2027-01-03 06:00 delivery north 0lb±0lb {pounds}lb±0lb"
  expect run_salt(input: input).stdout.contains("by at least {shown}:")
}

// A record for each minute from 07:00.
fn repeated(count: Int, record: Str) -> Text {
  List.filled_by(count, minute => "2027-01-04 07:{minute.zero_pad(2)} {record}\n").join("")
}

test "a long contradiction is shortened, but keeps its surveys" {
  last = "2027-01-05 06:00 survey north 500t±1%"
  input = "{county}2027-01-03 06:00 survey north 100t±1%\n{repeated(20, "loss north 1t±1%")}{last}"
  expect run_salt(input: input).stdout
    .contains("{last}\n  ... and 12 more records, which --all shows\n")
  in_full = run_salt("--all", input: input).stdout
  expect in_full.count("\n  input:") == 22 and not in_full.contains("...")
}

test "--all quotes every record of a long contradiction" {
  log = """
    shed north capacity 200t
    2027-01-04 06:00 survey north 100..110t
    2027-01-04 07:00 loss north 1..2t
    2027-01-04 07:01 loss north 1..2t
    2027-01-04 07:02 loss north 1..2t
    2027-01-04 07:03 loss north 1..2t
    2027-01-04 07:04 loss north 1..2t
    2027-01-04 07:05 loss north 1..2t
    2027-01-04 07:06 loss north 1..2t
    2027-01-04 07:07 loss north 1..2t
    2027-01-04 07:08 loss north 1..2t
    2027-01-04 07:09 loss north 1..2t
    2027-01-04 07:10 loss north 1..2t
    2027-01-04 08:00 survey north 50..60t
    """
  stdout = """
    Salt as of 2027-01-04 08:00

    Shed   At least   At most
    north  disputed  disputed

    County               At least   At most
    in sheds and trucks  disputed  disputed
    spread on roads      disputed  disputed

    These records contradict each other by at least 18.00 t:
      log:2: 2027-01-04 06:00 survey north 100..110t
      log:3: 2027-01-04 07:00 loss north 1..2t
      log:4: 2027-01-04 07:01 loss north 1..2t
      log:5: 2027-01-04 07:02 loss north 1..2t
      log:6: 2027-01-04 07:03 loss north 1..2t
      log:7: 2027-01-04 07:04 loss north 1..2t
      log:8: 2027-01-04 07:05 loss north 1..2t
      log:9: 2027-01-04 07:06 loss north 1..2t
      log:10: 2027-01-04 07:07 loss north 1..2t
      log:11: 2027-01-04 07:08 loss north 1..2t
      log:12: 2027-01-04 07:09 loss north 1..2t
      log:13: 2027-01-04 07:10 loss north 1..2t
      log:14: 2027-01-04 08:00 survey north 50..60t

    """
  expect run_salt("--all", files: [("log", log)]) == contradicted(stdout)
}

test "a shortened contradiction shows the delivery that lost its decimal point" {
  log = """
    shed north capacity 600t
    2027-01-04 06:00 survey north 100..110t
    2027-01-04 07:00 delivery north 24..25t
    2027-01-04 07:05 delivery north 24..25t
    2027-01-04 07:10 delivery north 24..25t
    2027-01-04 07:15 delivery north 24..25t
    2027-01-04 07:20 delivery north 24..25t
    2027-01-04 07:25 delivery north 24..25t
    2027-01-04 07:30 delivery north 24..25t
    2027-01-04 07:35 delivery north 24..25t
    2027-01-04 07:40 delivery north 24..25t
    2027-01-04 07:45 delivery north 24..25t
    2027-01-04 07:50 delivery north 251.2t±40lb
    2027-01-04 07:55 delivery north 24..25t
    """
  stdout = """
    Salt as of 2027-01-04 07:55

    Shed   At least   At most
    north  disputed  disputed

    County               At least   At most
    in sheds and trucks  disputed  disputed
    spread on roads      disputed  disputed

    These records contradict each other by at least 15.18 t:
      log:1: shed north capacity 600t
      log:2: 2027-01-04 06:00 survey north 100..110t
      log:3: 2027-01-04 07:00 delivery north 24..25t
      log:4: 2027-01-04 07:05 delivery north 24..25t
      log:5: 2027-01-04 07:10 delivery north 24..25t
      log:6: 2027-01-04 07:15 delivery north 24..25t
      log:7: 2027-01-04 07:20 delivery north 24..25t
      log:8: 2027-01-04 07:25 delivery north 24..25t
      log:9: 2027-01-04 07:30 delivery north 24..25t
      log:13: 2027-01-04 07:50 delivery north 251.2t±40lb
      ... and 4 more records, which --all shows

    """
  expect run_salt(files: [("log", log)]) == contradicted(stdout)
}

test "a break's long contradiction keeps its surveys, though they're set aside" {
  last = "2027-01-05 06:00 survey north 500t±1%"
  input = "{county}2027-01-03 06:00 survey north 100t±1%\n{repeated(20, "loss north 1t±1%")}{last}"
  expect run_salt("--recover", input: input).stdout
    .contains("{last}\n  ... and 12 more records, which --all shows\n")
}

test "a long list of contradictions is shortened" {
  input = county + repeated(11, "delivery north 1t±1% 2t±1%")
  shortened = run_salt(input: input).stdout
  expect shortened.count("These records") == 10 and shortened.contains("and 1 more contradiction,")
  expect run_salt("--all", input: input).stdout.count("These records") == 11
}

test "a shortened list of contradictions keeps the first ten" {
  log = """
    shed north capacity 200t
    2027-01-04 07:00 delivery north 1..2t 2.1..3t
    2027-01-04 07:01 delivery north 1..2t 2.1..3t
    2027-01-04 07:02 delivery north 1..2t 2.1..3t
    2027-01-04 07:03 delivery north 1..2t 2.1..3t
    2027-01-04 07:04 delivery north 1..2t 2.1..3t
    2027-01-04 07:05 delivery north 1..2t 2.1..3t
    2027-01-04 07:06 delivery north 1..2t 2.1..3t
    2027-01-04 07:07 delivery north 1..2t 2.1..3t
    2027-01-04 07:08 delivery north 1..2t 2.1..3t
    2027-01-04 07:09 delivery north 1..2t 2.1..3t
    2027-01-04 07:10 delivery north 1..2t 2.1..3t
    """
  stdout = """
    Salt as of 2027-01-04 07:10

    Shed   At least   At most
    north  disputed  disputed

    County               At least   At most
    in sheds and trucks  disputed  disputed
    spread on roads      disputed  disputed

    These records contradict each other by at least 0.10 t:
      log:2: 2027-01-04 07:00 delivery north 1..2t 2.1..3t

    These records contradict each other by at least 0.10 t:
      log:3: 2027-01-04 07:01 delivery north 1..2t 2.1..3t

    These records contradict each other by at least 0.10 t:
      log:4: 2027-01-04 07:02 delivery north 1..2t 2.1..3t

    These records contradict each other by at least 0.10 t:
      log:5: 2027-01-04 07:03 delivery north 1..2t 2.1..3t

    These records contradict each other by at least 0.10 t:
      log:6: 2027-01-04 07:04 delivery north 1..2t 2.1..3t

    These records contradict each other by at least 0.10 t:
      log:7: 2027-01-04 07:05 delivery north 1..2t 2.1..3t

    These records contradict each other by at least 0.10 t:
      log:8: 2027-01-04 07:06 delivery north 1..2t 2.1..3t

    These records contradict each other by at least 0.10 t:
      log:9: 2027-01-04 07:07 delivery north 1..2t 2.1..3t

    These records contradict each other by at least 0.10 t:
      log:10: 2027-01-04 07:08 delivery north 1..2t 2.1..3t

    These records contradict each other by at least 0.10 t:
      log:11: 2027-01-04 07:09 delivery north 1..2t 2.1..3t

    ... and 1 more contradiction, which --all shows

    """
  expect run_salt(files: [("log", log)]) == contradicted(stdout)
}

test "the limit of ten is for all the breaks together, and keeps the latest" {
  input = county + repeated(11, "delivery north 1t±1% 2t±1%")
  shortened = run_salt("--recover", input: input).stdout
  expect shortened.count("These records") == 10 and shortened.contains("and 1 more contradiction,")
  expect not shortened.contains("07:00 delivery")
  expect run_salt("--recover --all", input: input).stdout.count("These records") == 11
}
