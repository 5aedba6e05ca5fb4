// Runs the command on records that have the same time.
import server/scenarios { CommandResult }
import ../main { county, refused, run_salt, two_depots }
import ../refusals

with scenarios

const depot = """
  shed north capacity 200t
  truck t12 capacity 12t
  truck t30 capacity 12t
  loader cat bucket 1..2t
  route hill from north needs 45t
  """

// A log of records that are all on 2027-01-04.
fn dated(records: [Str]) -> Text { records.map(record => "2027-01-04 {record}\n").join("") }

fn refused_as_one_move(line: Str, earlier: Str) -> CommandResult {
  refused(line, refusals.repeated_move(earlier))
}

test "a ticket that's typed in twice isn't two deliveries" {
  input = """
    route hill from north needs 45t
    2027-01-03 08:00 delivery north 24t±40lb
    2027-01-03 08:00 delivery north 24t+-40lb
    """
  expect run_salt(input: county + input) == refused_as_one_move("input:5", "input:4")
}

test "a delivery that's in two logs isn't two deliveries" {
  surveys = dated(["06:00 survey north empty"])
  scale = dated(["07:00 delivery north 24t±40lb"])
  yard = dated(["07:00 delivery north 22..26t"])
  expect run_salt(files: [("depot", depot), ("surveys", surveys), ("scale", scale), ("yard", yard)])
    == refused_as_one_move("yard:1", "scale:1")
}

test "a load's count and its ticket, on two lines of one log, aren't two loads" {
  day = dated([
    "06:00 survey north 60..70t",
    "08:00 load north t12 6±5% buckets by cat",
    "08:00 spread t30 ?",
    "08:00:00 load north t12 8.9t±40lb",
  ])
  expect run_salt(files: [("depot", depot), ("day", day)]) == refused_as_one_move("day:4", "day:2")
}

fn refused_as_unordered(line: Str, earlier: Str, place: Str) -> CommandResult {
  refused(line, refusals.tie(earlier, "different files", place))
}

test "the order of the files doesn't decide whether a survey came before a load" {
  loads = dated(["08:00 load north t12 9t±40lb"])
  surveys = dated(["08:00 survey north 48..50t"])
  expect run_salt(files: [("depot", depot), ("loads", loads), ("surveys", surveys)])
    == refused_as_unordered("surveys:1", "loads:1", "north")
  expect run_salt(files: [("depot", depot), ("surveys", surveys), ("loads", loads)])
    == refused_as_unordered("loads:1", "surveys:1", "north")
}

test "the order of the files doesn't decide whether a delivery came before a load" {
  scale = dated(["08:00 delivery north 24t±40lb"])
  loads = dated(["07:10 load north t30 8..10t", "08:00:00 load north t12 9t±40lb"])
  expect run_salt(files: [("depot", depot), ("scale", scale), ("loads", loads)])
    == refused_as_unordered("loads:2", "scale:1", "north")
}

test "the order of the files doesn't decide whether a truck was emptied before it unloaded" {
  spreader = dated(["09:00 spread t12 all"])
  yard = dated(["09:00 unload t12 north 1..2t"])
  expect run_salt(files: [("depot", depot), ("spreader", spreader), ("yard", yard)])
    == refused_as_unordered("yard:1", "spreader:1", "t12")
}

test "files may share a time where the order can't matter" {
  stdout = """
    Salt as of 2027-01-04 09:00

    Shed   At least  At most
    north   56.98 t  63.02 t

    Route  Shed     Needs  Running total  Verdict
    hill   north  45.00 t        45.00 t  covered

    Truck  At least  At most
    t12      0.00 t   0.00 t
    t30      0.00 t   0.00 t

    Bucket of  At least  At most  Weighed
    cat          1.60 t   2.00 t  1 load

    County               At least  At most
    in sheds and trucks   56.98 t  63.02 t
    spread on roads       11.00 t  11.00 t

    """
  surveys =
    dated(["06:00 survey north 40..50t", "06:00 survey t12 empty", "06:00 survey t30 empty"])
  drone = dated(["06:00 survey north 44..54t"])
  east = dated([
    "07:00 load north t12 4..5 buckets by cat 8t±0t",
    "08:00 spread t12 5t±0t",
    "09:00 unload t12 north all",
  ])
  west = dated([
    "07:00 load north t30 5±0 buckets by cat",
    "08:00 spread t30 6t±0t",
    "09:00 unload t30 north all",
  ])
  scale = dated(["09:00 delivery north 24t±40lb"])
  expect run_salt(files: [
    ("depot", depot),
    ("surveys", surveys),
    ("drone", drone),
    ("east", east),
    ("west", west),
    ("scale", scale),
  ]) == CommandResult { stdout }
}

test "in one file, records with the same time go in the order of their lines" {
  stdout = """
    Salt as of 2027-01-04 08:00

    Shed   At least  At most
    north   38.98 t  41.02 t

    Route  Shed     Needs  Running total  Verdict
    hill   north  45.00 t        45.00 t  short

    Truck  At least  At most
    t12      8.98 t  12.00 t
    t30      0.00 t   0.00 t

    Bucket of  At least  At most  Weighed
    cat          1.00 t   2.00 t  0 loads

    County               At least  At most
    in sheds and trucks   48.00 t  53.02 t
    spread on roads        0.00 t   0.00 t

    """
  day = dated(["08:00 survey north 48..50t", "08:00 load north t12 9t±40lb"])
  trucks = dated(["08:00 survey t30 empty"])
  expect run_salt(files: [("depot", depot), ("day", day), ("trucks", trucks)])
    == CommandResult { stdout }
}

test "seconds set records in order, and one line holds both weights of a move" {
  stdout = """
    Salt as of 2027-01-04 09:00

    Shed   At least  At most
    north   62.96 t  65.04 t

    Route  Shed     Needs  Running total  Verdict
    hill   north  45.00 t        45.00 t  covered

    Truck  At least  At most
    t12      8.98 t  12.00 t
    t30      0.00 t  12.00 t

    Bucket of  At least  At most  Weighed
    cat          1.00 t   2.00 t  0 loads

    County               At least  At most
    in sheds and trucks   71.98 t  89.04 t
    spread on roads        0.00 t   0.00 t

    """
  surveys = dated(["08:00 survey north 48..50t"])
  loads = dated(["08:00:30 load north t12 9t±40lb"])
  scale = dated(["09:00 delivery north 24t±40lb 22..26t"])
  expect run_salt(files: [
    ("depot", depot),
    ("surveys", surveys),
    ("loads", loads),
    ("scale", scale),
  ]) == CommandResult { stdout }
}

test "a log with its newest line first doesn't lose the load after a survey" {
  log = """
    2027-01-04 09:00 spread t12 all
    2027-01-04 08:00 load north t12 9t±40lb
    2027-01-04 08:00 survey north 48..50t
    """
  expect run_salt(files: [("county", two_depots), ("log", log)])
    == refused("log:3", refusals.tie("log:2", "a file that runs backward", "north"))
  expect run_salt(input: two_depots + log)
    == refused("input:10", refusals.tie("input:9", "a file that runs backward", "north"))
}

test "a log that falls as often as it rises keeps its ties, and a backward one its harmless ties" {
  yard = """
    2027-01-04 08:00 survey north 48..50t
    2027-01-04 08:00 load north t12 9t±40lb
    2027-01-04 09:00 spread t12 all
    2027-01-04 07:00 survey t12 empty
    """
  river = """
    2027-01-04 10:00 load river t30 8..9t
    2027-01-04 10:00 loss river 1..2t
    2027-01-04 06:00 survey river 30..32t
    2027-01-04 06:00 survey t30 empty
    """
  stdout = """
    Salt as of 2027-01-04 10:00

    Shed   At least  At most
    north   38.98 t  41.02 t
    river   19.00 t  23.00 t

    Route     Shed     Needs  Running total  Verdict
    hospital  north  45.00 t        45.00 t  short

    Truck  At least  At most
    t12      0.00 t   0.00 t
    t30      8.00 t   9.00 t

    Bucket of  At least  At most  Weighed
    cat          1.00 t   2.00 t  0 loads
    deere        1.00 t   2.00 t  0 loads

    County               At least  At most
    in sheds and trucks   66.98 t  72.02 t
    spread on roads        8.98 t   9.02 t

    """
  expect run_salt(files: [("county", two_depots), ("yard", yard), ("river", river)])
    == CommandResult { stdout }
}

test "bad input is refused even before a restart" {
  office = dated(["09:00 restart"])
  loads = dated(["08:00 load north t12 9t±40lb"])
  surveys = dated(["08:00 survey north 48..50t"])
  expect run_salt(files: [
    ("depot", depot),
    ("office", office),
    ("loads", loads),
    ("surveys", surveys),
  ]) == refused_as_unordered("surveys:1", "loads:1", "north")
  unknown_shed = dated(["08:00 survey south empty"])
  expect run_salt(files: [("depot", depot), ("office", office), ("surveys", unknown_shed)])
    == refused("surveys:1", "no shed or truck is called south")
}

test "one move on two lines is refused even if it would be set aside" {
  log = """
    shed north capacity 900t
    2027-01-02 08:00 delivery north 24..25t
    2027-01-02 08:00 delivery north 24.6t±40lb
    2027-01-05 08:00 restart
    """
  expect run_salt("--recover", files: [("log", log)]) == refused_as_one_move("log:3", "log:2")
}
