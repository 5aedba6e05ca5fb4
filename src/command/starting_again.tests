// Runs the command with restarts, and with --recover.
import server/scenarios { CommandResult }
import ../main { contradicted, county, run_salt, storm }

with scenarios

test "the latest restart sets aside all that's earlier, and keeps its own time" {
  county_file = """
    shed north capacity 900t
    shed river capacity 300t
    route hospital from north needs 45t
    route bridges from river needs 25t
    2026-11-20 08:00 survey north 200..220t
    2026-12-01 08:00 restart
    2026-12-02 08:00 survey north 200..220t
    2026-12-02 08:00 survey river 80..90t
    2026-12-20 08:00 survey north 100..110t
    2027-01-05 08:00 survey north 95..115t
    2027-01-05 08:00 restart
    """
  office = """
    2027-01-05 08:00:00 restart
    """
  stdout = """
    Salt as of 2027-01-05 08:00

    Shed   At least   At most
    north   95.00 t  115.00 t
    river    0.00 t  300.00 t

    Started again  Uses records           Surveyed since
    north          from 2027-01-05 08:00  yes
    river          from 2027-01-05 08:00  no

    Route     Shed     Needs  Running total  Verdict
    hospital  north  45.00 t        45.00 t  covered
    bridges   river  25.00 t        25.00 t  uncertain

    County               At least   At most
    in sheds and trucks   95.00 t  415.00 t
    spread on roads       unknown   unknown

    """
  expect run_salt(files: [("county", county_file), ("office", office)]) == CommandResult { stdout }
}

test "records before a restart link nothing, and later ones can be disputed" {
  log = """
    shed north capacity 900t
    shed river capacity 300t
    truck t12 capacity 12t
    route hospital from north needs 45t
    route bridges from river needs 25t
    2026-12-01 04:00 load north t12 9..10t
    2026-12-01 07:00 unload t12 river all
    2027-01-03 06:30:15 restart
    2027-01-03 08:00 survey north 100..110t
    2027-01-03 08:00 survey river 35..45t
    2027-01-05 08:00 survey north 60..70t
    """
  stdout = """
    Salt as of 2027-01-05 08:00

    Shed   At least   At most
    north  disputed  disputed
    river   35.00 t   45.00 t

    Started again  Uses records              Surveyed since
    north          from 2027-01-03 06:30:15  yes
    river          from 2027-01-03 06:30:15  yes

    Route     Shed     Needs  Running total  Verdict
    hospital  north  45.00 t        45.00 t  disputed
    bridges   river  25.00 t        25.00 t  covered

    Truck  At least  At most
    t12      0.00 t  12.00 t

    County               At least   At most
    in sheds and trucks  disputed  disputed
    spread on roads      disputed  disputed

    These records contradict each other by at least 30.00 t:
      log:9: 2027-01-03 08:00 survey north 100..110t
      log:11: 2027-01-05 08:00 survey north 60..70t

    """
  expect run_salt(files: [("log", log)]) == contradicted(stdout)
}

test "a restart counts by itself, and shows in the first line" {
  (before, rows) = each(("", 0), (county, 1), (county + storm, 1))
  result = run_salt(input: "{before}2099-01-04 07:00:30 restart")
  expect result.exit_code == 0 and result.stdout.starts_with("Salt as of 2099-01-04 07:00\n")
  expect result.stdout.count("from 2099-01-04 07:00:30  no\n") == rows
  expect result.stdout.count("north    0.00 t  900.00 t\n") == rows
  expect result.stdout.count("unknown") == 2
}

test "a start is shown with as much of its time as it has" {
  (written, shown) =
    each(("07:00:00", "07:00"), ("07:00:05", "07:00:05"), ("07:00:00.05", "07:00:00.050"))
  report = run_salt(input: "{county}2027-01-04 {written} restart").stdout
  expect report.contains("from 2027-01-04 {shown}  no\n")
}

test "a restart is compared with other records to the millisecond" {
  log = """
    shed north capacity 200t
    2027-01-04 08:00:00.249 survey north 10..20t
    2027-01-04 08:00:00.25 survey north 50..60t
    2027-01-04 08:00:00.2509 restart
    """
  stdout = """
    Salt as of 2027-01-04 08:00

    Shed   At least  At most
    north   50.00 t  60.00 t

    Started again  Uses records                  Surveyed since
    north          from 2027-01-04 08:00:00.250  yes

    County               At least  At most
    in sheds and trucks   50.00 t  60.00 t
    spread on roads       unknown  unknown

    """
  expect run_salt(files: [("log", log)]) == CommandResult { stdout }
}

test "--recover changes nothing if the records agree" {
  expect run_salt("--recover", files: [("county", county), ("storm", storm)])
    == run_salt(files: [("county", county), ("storm", storm)])
}

test "--recover starts a group again after its break, and leaves the others" {
  county_file = """
    shed north capacity 900t
    shed river capacity 300t
    shed east capacity 200t
    truck t12 capacity 12t
    route hospital from north needs 45t
    route bridges from river needs 25t
    route school from east needs 30t
    2026-11-20 08:00 survey north 200..220t
    2026-11-20 08:00 survey river 80..90t
    2026-11-20 08:00 survey east 50..60t
    2026-11-20 08:00 survey t12 empty
    2026-11-28 05:00 spread t12 8..9t
    2027-01-04 08:00 survey north 100..110t
    2027-01-05 04:00 load north t12 9..10t
    2027-01-05 06:00 spread t12 7..8t
    2027-01-05 07:00 unload t12 river all
    """
  stdout = """
    Salt as of 2027-01-05 07:00

    Shed   At least   At most
    north   90.00 t  101.00 t
    river    1.00 t  300.00 t
    east    50.00 t   60.00 t

    Started again  Uses records            Surveyed since
    north          after 2026-11-28 05:00  yes
    river          after 2026-11-28 05:00  no

    Route     Shed     Needs  Running total  Verdict
    hospital  north  45.00 t        45.00 t  covered
    bridges   river  25.00 t        25.00 t  uncertain
    school    east   30.00 t        30.00 t  covered

    Truck  At least  At most
    t12      0.00 t   0.00 t

    County               At least   At most
    in sheds and trucks  142.00 t  461.00 t
    spread on roads       unknown   unknown

    These records contradict each other by at least 8.00 t:
      county:11: 2026-11-20 08:00 survey t12 empty
      county:12: 2026-11-28 05:00 spread t12 8..9t

    """
  expect run_salt("--recover", files: [("county", county_file)]) == contradicted(stdout)
}

test "a break sets aside all its group's records with that time" {
  county_file = """
    shed north capacity 900t
    truck t12 capacity 12t
    route hospital from north needs 20t
    route hill-road from north needs 50t
    """
  surveys = """
    2027-01-02 08:00 survey north 40..50t
    2027-01-05 08:00 survey north 400..450t
    """
  yard = """
    2027-01-05 08:00 survey t12 3..4t
    2027-01-05 09:00 delivery north 30..31t
    2027-01-05 10:00 load north t12 5..6t
    """
  stdout = """
    Salt as of 2027-01-05 10:00

    Shed   At least   At most
    north   24.00 t  895.00 t

    Started again  Uses records            Surveyed since
    north          after 2027-01-05 08:00  no

    Route      Shed     Needs  Running total  Verdict
    hospital   north  20.00 t        20.00 t  covered
    hill-road  north  50.00 t        70.00 t  uncertain

    Truck  At least  At most
    t12      5.00 t  12.00 t

    County               At least   At most
    in sheds and trucks   30.00 t  907.00 t
    spread on roads       unknown   unknown

    These records contradict each other by at least 350.00 t:
      surveys:1: 2027-01-02 08:00 survey north 40..50t
      surveys:2: 2027-01-05 08:00 survey north 400..450t

    """
  expect run_salt("--recover", files: [
    ("county", county_file),
    ("surveys", surveys),
    ("yard", yard),
  ]) == contradicted(stdout)
}

test "the latest break is listed first, and a load that's set aside sizes no bucket" {
  log = """
    shed north capacity 900t
    truck t12 capacity 12t
    loader cat bucket 1.2..1.8t
    route hospital from north needs 45t
    2026-12-01 08:00 survey north 100..110t
    2026-12-02 04:00 load north t12 6±0 buckets by cat 9t±0t
    2026-12-02 06:00 spread t12 80t±0t
    2026-12-10 08:00 survey north 90..100t
    2026-12-20 08:00:30 survey north 60..70t
    2026-12-20 08:00:45 survey north 62..72t
    2027-01-05 04:00 load north t12 5±0 buckets by cat
    """
  stdout = """
    Salt as of 2027-01-05 04:00

    Shed   At least  At most
    north   53.00 t  66.00 t

    Started again  Uses records               Surveyed since
    north          after 2026-12-20 08:00:30  yes

    Route     Shed     Needs  Running total  Verdict
    hospital  north  45.00 t        45.00 t  covered

    Truck  At least  At most
    t12      6.00 t  12.00 t

    Bucket of  At least  At most  Weighed
    cat          1.20 t   1.80 t  0 loads

    County               At least  At most
    in sheds and trucks   62.00 t  78.00 t
    spread on roads       unknown  unknown

    These records contradict each other by at least 20.00 t:
      log:8: 2026-12-10 08:00 survey north 90..100t
      log:9: 2026-12-20 08:00:30 survey north 60..70t

    These records contradict each other by at least 68.00 t:
      log:2: truck t12 capacity 12t
      log:7: 2026-12-02 06:00 spread t12 80t±0t

    """
  expect run_salt("--recover", files: [("log", log)]) == contradicted(stdout)
}

test "a break is judged without any later record" {
  log = """
    shed north capacity 900t
    truck t12 capacity 12t
    loader cat bucket 1.2..1.8t
    route hospital from north needs 45t
    2027-01-04 03:00 survey t12 empty
    2027-01-04 04:00 load north t12 6±0 buckets by cat
    2027-01-04 06:00 spread t12 10t±0t
    2027-01-04 08:00 survey north 100..110t
    2027-01-05 04:00 load north t12 4±0 buckets by cat 6t±0t
    """
  stdout = """
    Salt as of 2027-01-05 04:00

    Shed   At least   At most
    north    0.00 t  900.00 t

    Started again  Uses records            Surveyed since
    north          after 2027-01-05 04:00  no

    Route     Shed     Needs  Running total  Verdict
    hospital  north  45.00 t        45.00 t  uncertain

    Truck  At least  At most
    t12      0.00 t  12.00 t

    Bucket of  At least  At most  Weighed
    cat          1.20 t   1.80 t  0 loads

    County               At least   At most
    in sheds and trucks    0.00 t  912.00 t
    spread on roads       unknown   unknown

    These records contradict each other by at least 1.00 t:
      log:5: 2027-01-04 03:00 survey t12 empty
      log:6: 2027-01-04 04:00 load north t12 6±0 buckets by cat
      log:7: 2027-01-04 06:00 spread t12 10t±0t
      log:9: 2027-01-05 04:00 load north t12 4±0 buckets by cat 6t±0t

    """
  expect run_salt("--recover", files: [("log", log)]) == contradicted(stdout)
}

test "a break that reaches no shed still leaves the roads unknown" {
  result = run_salt("--recover", input: "{county}2027-01-03 06:00 spread t12 80t±0t")
  expect result.exit_code == 1 and result.stdout.count("unknown") == 2
  expect not result.stdout.contains("Started again")
}

test "a truck's break leaves the figures of a shed that it isn't linked to" {
  log = """
    shed north capacity 200t
    truck t12 capacity 12t
    2027-01-04 06:00 survey north 50..60t
    2027-01-04 07:00 spread t12 80t±5%
    """
  stdout = """
    Salt as of 2027-01-04 07:00

    Shed   At least  At most
    north   50.00 t  60.00 t

    Truck  At least  At most
    t12      0.00 t  12.00 t

    County               At least  At most
    in sheds and trucks   50.00 t  72.00 t
    spread on roads       unknown  unknown

    These records contradict each other by at least 64.00 t:
      log:2: truck t12 capacity 12t
      log:4: 2027-01-04 07:00 spread t12 80t±5%

    """
  expect run_salt("--recover", files: [("log", log)]) == contradicted(stdout)
}

test "--recover works on what a restart leaves" {
  log = """
    shed north capacity 900t
    shed river capacity 300t
    truck t12 capacity 12t
    route hospital from north needs 45t
    route bridges from river needs 25t
    2026-12-01 04:00 load north t12 9..10t
    2026-12-01 07:00 unload t12 river all
    2027-01-03 06:30:15 restart
    2027-01-03 08:00 survey north 100..110t
    2027-01-03 08:00 survey river 35..45t
    2027-01-05 08:00 survey north 60..70t
    """
  stdout = """
    Salt as of 2027-01-05 08:00

    Shed   At least   At most
    north    0.00 t  900.00 t
    river   35.00 t   45.00 t

    Started again  Uses records              Surveyed since
    north          after 2027-01-05 08:00    no
    river          from 2027-01-03 06:30:15  yes

    Route     Shed     Needs  Running total  Verdict
    hospital  north  45.00 t        45.00 t  uncertain
    bridges   river  25.00 t        25.00 t  covered

    Truck  At least  At most
    t12      0.00 t  12.00 t

    County               At least   At most
    in sheds and trucks   35.00 t  957.00 t
    spread on roads       unknown   unknown

    These records contradict each other by at least 30.00 t:
      log:9: 2027-01-03 08:00 survey north 100..110t
      log:11: 2027-01-05 08:00 survey north 60..70t

    """
  expect run_salt("--recover", files: [("log", log)]) == contradicted(stdout)
}
