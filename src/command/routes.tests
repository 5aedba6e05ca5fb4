// Runs the command on counties with routes, and checks the routes' table.
import server/scenarios { CommandResult }
import ../main { contradicted, county, refused, run_salt, storm, two_depots }

with scenarios

test "with no events, a shed covers nothing" {
  report = run_salt(input: "{county}route hill from north needs 1lb").stdout
  expect report.starts_with("Nothing has been recorded yet.") and report.contains("uncertain")
}

test "with no events, a route is short if its shed could never hold enough" {
  log = """
    shed north capacity 180..200t
    truck t12 capacity 12t
    loader cat bucket 1.5t±10%
    route hospital from north needs 40..45t
    route highway from north needs 161t
    """
  stdout = """
    Nothing has been recorded yet.

    Shed   At least   At most
    north    0.00 t  200.00 t

    Route     Shed      Needs  Running total  Verdict
    hospital  north   45.00 t        45.00 t  uncertain
    highway   north  161.00 t       206.00 t  short

    Truck  At least  At most
    t12      0.00 t  12.00 t

    Bucket of  At least  At most  Weighed
    cat          1.35 t   1.65 t  0 loads

    County               At least   At most
    in sheds and trucks    0.00 t  212.00 t
    spread on roads        0.00 t    0.00 t

    """
  expect run_salt(files: [("log", log)]) == CommandResult { stdout }
}

test "routes are judged by their own shed's lower bound, with no help from an unnamed truck" {
  input = """
    route hill from north needs 80t
    route ridge from south needs 1t
    route mill from north needs 1..2t
    route lake from north needs 30t
    shed south capacity 50t
    """
  routes = """
    Route  Shed     Needs  Running total  Verdict
    hill   north  80.00 t        80.00 t  covered
    mill   north   2.00 t        82.00 t  uncertain
    lake   north  30.00 t       112.00 t  short
    ridge  south   1.00 t         1.00 t  uncertain
    """
  expect run_salt(input: county + storm + input).stdout.contains(routes)
}

test "a need is shown rounded up, and judged on the pounds" {
  input = """
    route hill from north needs 2001lb
    route mill from north needs 0.5lb
    2027-01-03 06:00 survey north 2001.5..2020.5lb
    """
  report = run_salt(input: county + input).stdout
  expect report.contains("north    1.00 t   1.02 t")
  expect report.contains("hill   north  1.01 t         1.01 t  covered")
  expect report.contains("mill   north  0.01 t         1.01 t  uncertain")
}

test "the routes' table has a column for trucks if any route names one" {
  input = """
    route hill from north needs 80t
    route ridge from south needs 1t with spare-truck
    shed south capacity 50t
    truck spare-truck capacity 8t
    """
  routes = """
    Route  Shed   Truck          Needs  Running total  Verdict
    hill   north  -            80.00 t        80.00 t  covered
    ridge  south  spare-truck   1.00 t         1.00 t  uncertain
    """
  expect run_salt(input: county + storm + input).stdout.contains(routes)
}

test "a route uses its truck's salt first" {
  input = """
    shed north capacity 200t
    truck t12 capacity 12t
    truck t30 capacity 12t
    route hospital from north needs 25t with t12
    route hill from north needs 30t with t30
    route lake from north needs 10t
    route farm from north needs 10t
    2027-01-04 16:00 survey north 60..70t
    2027-01-04 16:00 survey t12 empty
    2027-01-04 16:00 survey t30 empty
    2027-01-04 18:00 load north t12 9..10t
    2027-01-04 18:10 load north t30 8..9t
    """
  stdout = """
    Salt as of 2027-01-04 18:10

    Shed   At least  At most
    north   41.00 t  53.00 t

    Route     Shed   Truck    Needs  Running total  Verdict
    hospital  north  t12    25.00 t        16.00 t  covered
    hill      north  t30    30.00 t        38.00 t  covered
    lake      north  -      10.00 t        48.00 t  uncertain
    farm      north  -      10.00 t        58.00 t  short

    Truck  At least  At most
    t12      9.00 t  10.00 t
    t30      8.00 t   9.00 t

    County               At least  At most
    in sheds and trucks   60.00 t  70.00 t
    spread on roads        0.00 t   0.00 t

    """
  expect run_salt(input: input) == CommandResult { stdout }
}

test "a share is judged on the pounds" {
  input = """
    shed a capacity 50t
    shed b capacity 50t
    shed c capacity 50t
    shed d capacity 50t
    truck t1 capacity 12t
    truck t2 capacity 12t
    truck t3 capacity 12t
    truck t4 capacity 12t
    route just from a needs 30t with t1
    route nearly from b needs 30t with t2
    route under from c needs 30t with t3
    route ranged from d needs 30..34t with t4
    2027-01-04 16:00 survey a 20t±0t
    2027-01-04 16:00 survey b 20t±0t
    2027-01-04 16:00 survey c 20t±0t
    2027-01-04 16:00 survey d 20t±0t
    2027-01-04 16:00 survey t1 10t±0t
    2027-01-04 16:00 survey t2 19999..20000lb
    2027-01-04 16:00 survey t3 19999lb±0lb
    2027-01-04 16:00 survey t4 8..10t
    """
  stdout = """
    Salt as of 2027-01-04 16:00

    Shed  At least  At most
    a      20.00 t  20.00 t
    b      20.00 t  20.00 t
    c      20.00 t  20.00 t
    d      20.00 t  20.00 t

    Route   Shed  Truck    Needs  Running total  Verdict
    just    a     t1     30.00 t        20.00 t  covered
    nearly  b     t2     30.00 t        20.01 t  uncertain
    under   c     t3     30.00 t        20.01 t  short
    ranged  d     t4     34.00 t        26.00 t  uncertain

    Truck  At least  At most
    t1      10.00 t  10.00 t
    t2       9.99 t  10.00 t
    t3       9.99 t  10.00 t
    t4       8.00 t  10.00 t

    County               At least   At most
    in sheds and trucks  117.99 t  120.00 t
    spread on roads        0.00 t    0.00 t

    """
  expect run_salt(input: input) == CommandResult { stdout }
}

test "a route that its truck may cover isn't short, even after one that is" {
  input = """
    shed north capacity 200t
    truck t1 capacity 12t
    truck t2 capacity 12t
    truck t3 capacity 12t
    truck t4 capacity 12t
    route school from north needs 2t with t1
    route highway from north needs 7t
    route bridge from north needs 8t with t2
    route hill from north needs 9t with t3
    route lake from north needs 11t with t4
    2027-01-04 16:00 survey north 5..6t
    2027-01-04 16:00 survey t1 10..11t
    2027-01-04 16:00 survey t2 8..9t
    2027-01-04 16:00 survey t3 8..9t
    2027-01-04 16:00 survey t4 9..10t
    """
  stdout = """
    Salt as of 2027-01-04 16:00

    Shed   At least  At most
    north    5.00 t   6.00 t

    Route    Shed   Truck    Needs  Running total  Verdict
    school   north  t1      2.00 t         0.00 t  covered
    highway  north  -       7.00 t         7.00 t  short
    bridge   north  t2      8.00 t         7.00 t  covered
    hill     north  t3      9.00 t         8.00 t  uncertain
    lake     north  t4     11.00 t        10.00 t  short

    Truck  At least  At most
    t1      10.00 t  11.00 t
    t2       8.00 t   9.00 t
    t3       8.00 t   9.00 t
    t4       9.00 t  10.00 t

    County               At least  At most
    in sheds and trucks   40.00 t  45.00 t
    spread on roads        0.00 t   0.00 t

    """
  expect run_salt(input: input) == CommandResult { stdout }
}

test "a truck covers its route though the shed is disputed, and a disputed one may be empty or full" {
  input = """
    shed north capacity 200t
    shed river capacity 100t
    truck t1 capacity 12t
    truck t2 capacity 12t
    truck t3 capacity 12t
    truck t4 capacity 12t
    route school from north needs 8t with t1
    route highway from north needs 20t with t2
    route bridge from river needs 15t with t3
    route farm from river needs 40t with t4
    2027-01-04 15:00 survey north 50..60t
    2027-01-04 15:00 survey t3 9..10t
    2027-01-04 15:00 survey t4 9..10t
    2027-01-04 16:00 survey north 20..30t
    2027-01-04 16:00 survey river 20..22t
    2027-01-04 16:00 survey t1 9..10t
    2027-01-04 16:00 survey t2 9..10t
    2027-01-04 16:00 survey t3 5..6t
    2027-01-04 16:00 survey t4 empty
    """
  stdout = """
    Salt as of 2027-01-04 16:00

    Shed   At least   At most
    north  disputed  disputed
    river   20.00 t   22.00 t

    Route    Shed   Truck    Needs  Running total  Verdict
    school   north  t1      8.00 t         0.00 t  covered
    highway  north  t2     20.00 t        11.00 t  disputed
    bridge   river  t3     15.00 t        15.00 t  covered
    farm     river  t4     40.00 t        55.00 t  uncertain

    Truck  At least   At most
    t1       9.00 t   10.00 t
    t2       9.00 t   10.00 t
    t3     disputed  disputed
    t4     disputed  disputed

    County               At least   At most
    in sheds and trucks  disputed  disputed
    spread on roads      disputed  disputed

    These records contradict each other by at least 20.00 t:
      input:11: 2027-01-04 15:00 survey north 50..60t
      input:14: 2027-01-04 16:00 survey north 20..30t

    These records contradict each other by at least 3.00 t:
      input:12: 2027-01-04 15:00 survey t3 9..10t
      input:18: 2027-01-04 16:00 survey t3 5..6t

    These records contradict each other by at least 9.00 t:
      input:13: 2027-01-04 15:00 survey t4 9..10t
      input:19: 2027-01-04 16:00 survey t4 empty

    """
  expect run_salt(input: input) == contradicted(stdout)
}

test "one load doesn't cover two routes, and goes to the first that's listed" {
  input = """
    shed south capacity 50t
    route lane from north needs 0t
    route ridge from south needs 6t with t12
    route hill from north needs 6t with t12
    route mill from south needs 6t with t12
    2027-01-04 16:00 survey north empty
    2027-01-04 16:00 survey south empty
    2027-01-04 16:00 survey t12 9..10t
    """
  routes = """
    Route  Shed   Truck   Needs  Running total  Verdict
    lane   north  -      0.00 t         0.00 t  covered
    ridge  south  t12    6.00 t         0.00 t  covered
    hill   north  t12    6.00 t         3.00 t  short
    mill   south  t12    6.00 t         6.00 t  short
    """
  expect run_salt(input: county + input).stdout.contains(routes)
}

test "the table is still grouped by shed if only one shed's routes share a truck" {
  log = """
    shed north capacity 200t
    shed river capacity 100t
    truck t12 capacity 12t
    route bridge from river needs 12t with t12
    route hospital from north needs 45t
    route farm from river needs 10t with t12
    route hill from north needs 10t
    2027-01-04 06:00 survey north 50..56t
    2027-01-04 06:00 survey river 12..14t
    2027-01-04 06:00 survey t12 9..10t
    """
  stdout = """
    Salt as of 2027-01-04 06:00

    Shed   At least  At most
    north   50.00 t  56.00 t
    river   12.00 t  14.00 t

    Route     Shed   Truck    Needs  Running total  Verdict
    bridge    river  t12    12.00 t         3.00 t  covered
    farm      river  t12    10.00 t        13.00 t  uncertain
    hospital  north  -      45.00 t        45.00 t  covered
    hill      north  -      10.00 t        55.00 t  uncertain

    Truck  At least  At most
    t12      9.00 t  10.00 t

    County               At least  At most
    in sheds and trucks   71.00 t  80.00 t
    spread on roads        0.00 t   0.00 t

    """
  expect run_salt(files: [("log", log)]) == CommandResult { stdout }
}

test "the table shows which route gets the salt on a truck that two sheds share" {
  log = """
    route bridge from river needs 10t with t12
    route hill from north needs 10t with t12
    route farm from river needs 40t with t30
    route lake from river needs 8t with t30
    2027-01-04 07:00 survey north 55t±0t
    2027-01-04 07:00 survey river empty
    2027-01-04 07:00 survey t12 10t±0t
    2027-01-04 07:00 survey t30 10t±0t
    """
  stdout = """
    Salt as of 2027-01-04 07:00

    Shed   At least  At most
    north   55.00 t  55.00 t
    river    0.00 t   0.00 t

    Route     Shed   Truck    Needs  Running total  Verdict
    hospital  north  -      45.00 t        45.00 t  covered
    bridge    river  t12    10.00 t         0.00 t  covered
    hill      north  t12    10.00 t        55.00 t  covered
    farm      river  t30    40.00 t        30.00 t  short
    lake      river  t30     8.00 t        38.00 t  short

    Truck  At least  At most
    t12     10.00 t  10.00 t
    t30     10.00 t  10.00 t

    Bucket of  At least  At most  Weighed
    cat          1.00 t   2.00 t  0 loads
    deere        1.00 t   2.00 t  0 loads

    County               At least  At most
    in sheds and trucks   75.00 t  75.00 t
    spread on roads        0.00 t   0.00 t

    """
  expect run_salt(files: [("county", two_depots), ("log", log)]) == CommandResult { stdout }
}

test "a route's truck may be loaded at another shed, and may start again without it" {
  routes = """
    route hospital from north needs 25t with t12  # loaded at river
    route hill from north needs 15t with t30
    route bridge from river needs 20t
    """
  declared = """
    shed north capacity 200t
    shed river capacity 100t
    truck t12 capacity 12t
    truck t30 capacity 12t
    """
  log = """
    2027-01-04 06:00 survey north 20..22t
    2027-01-04 06:00 survey t30 10..11t
    2027-01-04 07:00 survey t30 7..8t
    2027-01-04 16:00 survey river 30..32t
    2027-01-04 16:00 survey t12 empty
    2027-01-04 18:00 load river t12 9..10t
    """
  stdout = """
    Salt as of 2027-01-04 18:00

    Shed   At least  At most
    north   20.00 t  22.00 t
    river   20.00 t  23.00 t

    Route     Shed   Truck    Needs  Running total  Verdict
    hospital  north  t12    25.00 t        16.00 t  covered
    hill      north  t30    15.00 t        31.00 t  uncertain
    bridge    river  -      20.00 t        20.00 t  covered

    Truck  At least  At most
    t12      9.00 t  10.00 t
    t30      0.00 t  12.00 t

    County               At least  At most
    in sheds and trucks   50.00 t  66.00 t
    spread on roads       unknown  unknown

    These records contradict each other by at least 2.00 t:
      log:2: 2027-01-04 06:00 survey t30 10..11t
      log:3: 2027-01-04 07:00 survey t30 7..8t

    """
  expect run_salt("--recover", files: [("routes", routes), ("county", declared), ("log", log)])
    == contradicted(stdout)
}

test "a load before a restart doesn't count toward a route" {
  input = """
    shed north capacity 200t
    truck t12 capacity 12t
    route hospital from north needs 25t with t12
    2027-01-04 18:00 load north t12 9..10t
    2027-01-05 06:00 restart
    2027-01-05 06:30 survey north 18..20t
    """
  stdout = """
    Salt as of 2027-01-05 06:30

    Shed   At least  At most
    north   18.00 t  20.00 t

    Started again  Uses records           Surveyed since
    north          from 2027-01-05 06:00  yes

    Route     Shed   Truck    Needs  Running total  Verdict
    hospital  north  t12    25.00 t        25.00 t  uncertain

    Truck  At least  At most
    t12      0.00 t  12.00 t

    County               At least  At most
    in sheds and trucks   18.00 t  32.00 t
    spread on roads       unknown  unknown

    """
  expect run_salt(input: input) == CommandResult { stdout }
}

test "a shed can't be a route's truck" {
  input = """
    shed north capacity 200t
    shed river capacity 100t
    truck t12 capacity 12t
    route hospital from north needs 25t with t12
    route hill from north needs 25t with river
    """
  expect run_salt(input: input) == refused("input:5", "river is a shed, but a truck belongs here")
}

test "a route can't name two trucks" {
  input = """
    shed north capacity 200t
    truck t12 capacity 12t
    truck t30 capacity 12t
    route hospital from north needs 25t with t12 t30
    """
  expect run_salt(input: input) == refused("input:4", "expected one truck after `with`")
}
