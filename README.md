# salt

`salt` tells a county's snowplow dispatcher how much road salt each shed certainly holds, and which storm routes that covers. It reads bucket counts, scale tickets, spreader logs and pile surveys, each with its stated precision, and works out a lower and an upper figure for every shed and truck. If some records can't all be true, it quotes them.

## A first report

The file [examples/first.txt](examples/first.txt) describes a shed, a truck, a loader and three routes, and then one morning's work:

```
shed north capacity 200t
truck t12 capacity 12t
loader cat bucket 1..2t

route hospital from north needs 45t
route hill-road from north needs 40t
route lake-loop from north needs 30t

2027-01-04 06:00 survey north 100t±10%
2027-01-04 06:00 survey t12 empty
2027-01-04 07:00 load north t12 6±5% buckets by cat 9t±40lb
2027-01-04 08:30 spread t12 7..8t
```

The pile was surveyed at about 100 tons. Then the empty truck was loaded with about six buckets, which weighed 9 tons on the scale, and it spread 7 to 8 tons of them. From this folder, build the program and run it on those records:

```
stet build -o tmp/salt
tmp/salt examples/first.txt
```

It prints this report:

```
Salt as of 2027-01-04 08:30

Shed   At least   At most
north   80.98 t  101.02 t

Route      Shed     Needs  Running total  Verdict
hospital   north  45.00 t        45.00 t  covered
hill-road  north  40.00 t        85.00 t  uncertain
lake-loop  north  30.00 t       115.00 t  short

Truck  At least  At most
t12      0.98 t   2.02 t

Bucket of  At least  At most  Weighed
cat          1.42 t   1.59 t  1 load

County               At least   At most
in sheds and trucks   82.00 t  103.00 t
spread on roads        7.00 t    8.00 t
```

A shed's routes share its salt in the order that they're listed, so list the most important first. "Running total" adds up what a route and those before it need from their shed.
- A route is **covered** if the shed's lower figure is enough for that total. North certainly has the hospital's 45 t.
- It's **short** if even the upper figure isn't enough. North can't have the 115 t that all three routes need.
- Otherwise it's **uncertain**. North may or may not have 85 t, and a closer survey could settle that.

Salt on a truck counts toward the county's total, but toward a route only if [the route names that truck](#a-routes-truck). For a larger example with two sheds, see [examples/county.txt](examples/county.txt) and [its report](examples/report.txt).

## Running it

    tmp/salt [--all] [--recover] [FILE...]

Name any number of files, such as one for each log. They're merged by time, and [a tie is refused](#records-with-the-same-time) if its order could matter and isn't known. If you name none, the program reads standard input. **It doesn't read standard input if any file is named,** so records that you pipe in are then left out with no warning.

`--all` lists every [contradiction](#contradictions) in full, and `--recover` [starts again](#starting-again) after each one.

| Exit code | What it means |
|-|-|
| 0 | The report was written, and lists no contradiction. |
| 1 | The report was written, and some records contradict each other. |
| 2 | A file or a line couldn't be read, so there's no report. |
| 3 | The report couldn't be written. |

A season of 18,000 records for 10 sheds and 60 trucks takes about two seconds, and three such seasons take about ten. `--recover` can triple the time: on 55,000 records it took 20.6 s against 6.8 s. The difference is greater still if a plain run finds everything disputed, since that leaves it no figures to work out.

## What you can rely on

These guarantees are proved, so they hold for any records that have been read, and not only for those that were tried:

1. If the records are true and complete, the salt that's really in each shed and truck is between its two figures.
2. A route is called covered only from lower figures. If the records are true and complete, all the covered routes can go out in turn, and no shed or truck runs out.
3. Adding a measurement never widens a range, so long as no contradiction is then reported and the same other records are used.
4. Moving salt between a shed and a truck never changes how much the county has. The county's figures may still change, since the record shows that the salt was there.
5. A contradiction is only found if the records can't all be true.

Reading the text, laying out the report, and choosing which records a contradiction quotes are only tested. So is the speed. [The fine print](#the-fine-print) says just where each proof stops.

**The figures are only as true as the records.** A wrong or missing record can cover a route with salt that isn't there, so heed the warnings in bold below.

## Records

Each record has a line of its own, and a name is one word. A comment is a line that begins with `#`, or whatever follows a `#` that stands alone. If you join files with `cat`, end each with a line break, or a last comment will take in the next file's first record.

These records declare what the county has:

    shed NAME capacity WEIGHT
    truck NAME capacity WEIGHT
    loader NAME bucket WEIGHT
    route NAME from SHED needs WEIGHT
    route NAME from SHED needs WEIGHT with TRUCK

The rest begin with a date and a time, as in `2027-01-04 04:10`. A PLACE is a shed or a truck, and a record with an AMOUNT is called a **move**.

| Record | What happened |
|-|-|
| `survey PLACE WEIGHT` or `survey PLACE empty` | Someone measured what's there |
| `delivery PLACE AMOUNT` | Salt came from a supplier |
| `load SHED TRUCK AMOUNT` | A truck was loaded |
| `unload TRUCK SHED AMOUNT` | A truck put salt in a shed |
| `spread TRUCK AMOUNT` | Salt went on the roads |
| `loss PLACE AMOUNT` | Salt was spilled, washed away or given away |
| `restart` | The county [starts again](#starting-again), without any earlier record |

A WEIGHT is in US tons or pounds, with its precision: `400t±10%`, `8.9t±40lb` or `380..420t`. You can type `+-` for `±`. Only a capacity or a route's need may be a plain `12t`.

**If the tolerance is in pounds, the number before it needs its own unit.** So `8.9±40lb` is refused, and so is `17800±40lb`: write `8.9t±40lb` or `17800lb±40lb`. In `8.9±0.1t` and `17000..18000lb`, the first number takes the second's unit, so a unit that's left out there by mistake isn't refused.

An AMOUNT is `?` if nobody knows it, or else one or more of these, which all describe the same salt:
- a weight, from a scale ticket or a spreader's log
- a count, such as `6±5% buckets by cat` or `5..7 buckets by cat`
- `all`, if it left the truck or the shed empty

**If two loaders filled one truck, give each one's part its own line and time.** Any move with counts by two different loaders is refused. But several counts by one loader, or several weights, still describe the same salt, and are never added up.

**Don't enter a delivery that's only booked.** No clock is read, so a record that's dated in the future counts, and can cover a route today with salt that hasn't come. The only sign is the report's first line, which gives the latest record's time.

A load with both a count and a weight narrows that loader's bucket, and so every other load that it counted, earlier or later. A bucket is taken to have one size, so make a count's precision wide enough for heaped and slack scoops.

## A route's truck

Salt that's been loaded has left the shed, so name the truck to count it toward a route:

    route hospital from north needs 25t with t12
    route lake from north needs 10t

If t12 holds 9 to 10 t, and north at least 26 t, the table is:

    Route     Shed   Truck    Needs  Running total  Verdict
    hospital  north  t12    25.00 t        16.00 t  covered
    lake      north  -      10.00 t        26.00 t  covered

The route uses the truck's salt first, and the rest is its **share** of the shed's. That's at most its greatest need less the truck's lower figure, and at least its smallest need less the upper figure, but never below nothing. If the truck is disputed, it's anything from nothing to the whole need. With no truck, it's the need. "Running total" and the verdicts go by shares, with two exceptions for a route with a truck:
- If its share is certainly nothing, it's covered, even if the shed is disputed or an earlier route is short.
- If its share may be nothing, it's uncertain where it would have been short.

Spare salt on a truck isn't the shed's. The truck may be declared anywhere and loaded at any shed, and naming it links it to none. Anything after `with` but one declared truck is bad input.

**A rough load onto a route's own truck can leave a covered route uncertain,** because the doubt about it is counted twice, once in the shed and once in the truck. Say that a route needs 25 t, its shed holds at least 25 t, and its truck is empty. After a load of `5..10t`, the shed has at least 15 t and the truck at least 5 t. The route is now uncertain, though the two still hold 25 t between them.

**One load isn't promised to two routes.** If several routes name one truck, even from different sheds, each gets only what those listed before it leave there, whatever their verdicts.

**Send routes out in the table's order.** If any truck is named by routes from different sheds, the whole table is in the order that the routes are listed. Otherwise it's grouped by shed, which changes no figure or verdict. A covered route may not find its salt if one below it goes out first.

## Records with the same time

Times may have seconds, as in `08:00:30`, and `08:00` is the same time as `08:00:00`. Three rules keep the program from guessing. A line that breaks one is listed with an earlier line that it can't go with, there's no report, and the exit code is 2.

**Put all the measurements of a move on one line.** Two moves of the same kind, with the same time and places, are refused whatever their measurements, in one file or in two. If both really happened, give each its own time. But one move that's logged with two different times still counts twice, and can cover a route with salt that never came.

**Two files can't name the same shed or truck at the same time,** since nothing says which record came first. Give each its own time, with seconds if need be. There are three exceptions, where the order can't matter, and a pair has to meet one at each place that it shares:
- Both are surveys.
- Both put salt into it.
- Both take salt out of it, and neither says `all`.

Sharing a loader is no reason to refuse. Logs that are joined by `cat` are one file, so this rule doesn't protect them: name them separately.

**In a file that runs backward, two records with the same time are judged as if they were in different files.** A file, or standard input, runs backward if its time falls more often than it rises, from each dated line to the next, including a restart. In any other file, records with the same time go in the order of their lines. So a log with its newest line first isn't protected if all its lines have one time, or if it's joined to others that rise as often as it falls.

So the order in which you name files of dated records changes no break, figure, verdict or exit code, and nor does the order of a backward file's ties. Either can change which records a contradiction quotes, and the gap between them. Routes have no date, and go in the order that they're read, so keep a shed's routes in one file, and also any that name the same truck.

## Contradictions

    echo '2027-01-05 08:00 survey river 15..20t' | cat examples/county.txt - | tmp/salt

That report ends by naming the records that can't all be true:

    These records contradict each other by at least 7.12 t:
      input:15: 2027-01-02 09:30 survey river 35..45t
      input:23: 2027-01-04 07:20 spread t30 7.5t±5%
      input:24: 2027-01-04 07:30 unload t30 river all
      input:26: 2027-01-05 08:00 survey river 15..20t

Until that's mended or set aside, the shed is **disputed** and its salt covers no route, and so is any shed that's linked to it by a truck or a loader. The county's totals are disputed too, and a later survey doesn't lift any of that. Correct the wrong record, or add the missing one, such as `2027-01-05 07:00 loss river ?`. Mending one contradiction may uncover another.

**The gap isn't always the smallest change that would mend the records.** If one bucket weighed exactly 1.5 t, and then seven weighed exactly 11.2 t, they're said to contradict each other by at least 0.70 t. But adding 0.1 t to the first weight mends them.

Long lists are cut to ten, unless you pass `--all`. A contradiction's ten records always include its heaviest move, which may have lost a decimal point. That's the one with the weight whose lower end is greatest, or the first read of equals. The rest are its surveys, and then its first lines. Counts don't matter here, so **a wrong count, or a wrong weight that isn't the heaviest, may only be shown by `--all`.**

A wrong or missing record that contradicts nothing can't be noticed, such as a load that's misdated to before a survey, or a log that came out empty. Nor is it noticed if unweighed loads would need one bucket to have had different sizes, all within its range.

## Starting again

If there's no time to mend the logs, there are two ways to set dated records aside. The figures then come from the remaining records alone: a place starts with anything up to its capacity, and only remaining loads narrow a bucket. So survey soon afterwards. Bad input, including a tie, is refused even among records that are set aside.

**A record with its year mistyped into the future has to be mended,** since starting again today doesn't get past it. A restart today keeps that record. If it causes a break, `--recover` sets aside its group's true records along with it.

**By hand.** A record such as `2027-01-05 08:00 restart` sets aside every record in the county with an earlier time. Those aren't checked for contradictions, and link nothing. Records with its own time remain, and it may share a time with any record in any file. Of several restarts the latest counts, even if it's dated in the future.

**With `--recover`.** This works on what any restart leaves. A group is the sheds, trucks and loaders that those records link, at whatever time. Its **break** is the earliest time at which its records so far contradict each other. All its records up to and including that time are set aside, since the survey that exposes a mistake may be the mistake. That's repeated on its later records until the rest agree. So nothing is disputed, and a group without a break keeps its figures.

[These records](examples/later.txt) add the survey that was disputed above, another survey an hour later, and a delivery:

    tmp/salt --recover examples/county.txt examples/later.txt

The [report](examples/recovered.txt) begins:

    Salt as of 2027-01-05 11:00

    Shed   At least   At most
    north  103.15 t  127.37 t
    river   39.98 t   43.02 t

    Started again  Uses records            Surveyed since
    river          after 2027-01-05 08:00  yes

"after" gives the last break in the shed's group, or else "from" gives the restart. "yes" means that a survey of the shed remains. After any restart or break, the salt that's been spread on the roads is `unknown`, unless the county's totals are disputed. The report still ends with the contradictions in each stretch that a break set aside, latest break first, and the exit code is the same as without the option.

`--recover` has three limits:
- **Declarations are trusted,** even when a contradiction quotes them. If the mistake is in a capacity or a bucket's size, the figures still rest on it, and may be wrong.
- **A survey after the last break is trusted,** even if a plain run quotes it in a contradiction. So a small mistake can set aside the records that would have exposed a large one, and a wrong survey can then cover a route. Read a plain run's contradictions too.
- **A measurement can widen a range** if it changes a group or a break, since other records may then be set aside. So can a move.

## The fine print

The proofs run from the records, once they've been read, to the figures in whole pounds. Four limits apply to all of them:
- **"True" also means complete.** Every capacity, bucket, time and measurement is right, and no move is missing or entered twice.
- **Each counted load is judged by itself.** Amounts "fit" the records if they meet every measurement and capacity, and a counted load may weigh anything from its fewest and smallest buckets to its most and largest. That's safe, but a range may be wider than one size of bucket would allow, and a contradiction may be missed.
- **After a restart or a break, they're about the remaining records.** So a rule about adding a record only holds if the same others remain.
- **They're about runs that finish.** None says that a run will.

The search for the figures isn't itself proved. Its answers are **checked on every run**, and the proofs about ranges, contradictions and breaks rest on those checks. Figures are given only once amounts have been found that fit, and both ends of each range of salt have been reached. A contradiction that the search proposes has to really be one, and no move may join two groups that were taken to be unlinked. If a check fails, the run stops with no report. It's only tested that the checks always pass, and that nothing overflows.

### Figures

It's **proved** that if the records are true, the salt in each shed and truck, in the county and on the roads is between its two figures. The county's figure counts every shed and truck exactly once. No range of salt is wider than it has to be, since each of its ends comes from amounts that fit the records. What's shown under "At least" is rounded down to 0.01 t, and what's under "At most" is rounded up.

It's also **proved** that sizing a bucket never rules out its true size, even a fractional one, or a true load that was counted in it. Its range is narrowed by every weighed load that doesn't contradict it, and by nothing else. A narrower bucket never gives a wider counted load.

It's **only tested** that the report puts each figure in the right row, and counts the weighed loads correctly.

### Adding a record

It's **proved** that adding surveys at any times, or weights, counts or `all` to any moves, never widens a shed's, a truck's, a bucket's or a total's range, so long as no contradiction is then reported. If there's one elsewhere, even a true count can link a shed to it, and so withhold that shed's figures.

It's also **proved** that a load or an unload leaves the salt in the county as it was, wherever it comes in the records. One that's added after the other records, and contradicts none, never widens the county's totals, however it's measured. They stay exactly the same if there was certainly both the salt and the room for some amount in its range, unless it says `all` or is both counted and weighed.

### Verdicts

It's **proved** that a route's running total adds up its share and those of its shed's earlier routes. It's covered exactly when the shed's lower figure meets the most that this total can be, and short exactly when the upper figure is below the least. The only exceptions are [the two for a route with a truck](#a-routes-truck).

It's also **proved** that if the records are true, all the covered routes can go out in the order in which they're judged, each taking the most that it needs from its truck and then its shed. Putting routes in the table's order leaves each shed and each truck with the same routes, in the order that they're listed.

It's **only tested** that the report judges routes by the figures that it shows, prints them in the order in which they're judged, and rounds their needs and running totals up. Tests also check that a covered route finds its salt even if those above it that aren't covered go out too. They check when the table is grouped by shed or has a column for trucks, that grouping changes no figure or verdict, and that naming a truck changes nothing outside the table.

### Finding contradictions

It's **proved** that a contradiction is found when, and only when, no amounts fit the records, and that the county's totals are then withheld. A shed or a truck that still has figures gets them from a group whose own records fit.

It's **only tested** that a contradiction is printed once and sets the exit code, and that the records it quotes contradict each other by themselves. The same goes for its gap, the choice of those records, and the ten that a shortened list keeps. Tests also check which sheds and buckets it reaches, and that the rest keep the figures that they'd have without it.

### Restarts and breaks

It's **proved** that the figures come from the declarations and from just the records that aren't set aside. If those are true, the salt in each shed and truck and in the county is between its figures. Every record before the restart is set aside, and unless there's a break, no other is. There's no break without `--recover`.

Given a group's records and declarations, it's also **proved** that each break is the earliest time at which no amounts fit its records since the break before, judged without any later one. Some amounts fit its records after the last break.

It's **only tested** that the latest restart is the one that counts, and that a group has the right places and loaders, is judged by their declarations, and starts again after its last break. Tests also check that `--recover` leaves nothing disputed, keeps the exit code and the figures of a group without a break, and uses no dated record that it quotes. They check which contradictions it lists and in what order, the "Started again" table, and when the salt on the roads is `unknown`.

### Reading

It's **proved** that accepted records end up in order of time. They never have two moves with the same time, from and to the same places, or a move with counts by two loaders. A weight or a count is rounded outward from the numbers in it, and no further than to the next pound or thousandth. If two records are next to each other, and meet one of [the three exceptions](#records-with-the-same-time) at each place that they share, swapping them changes none of the amounts that the records allow, for the same bucket sizes.

The rest of reading is **only tested**. That includes which lines and figures are accepted, that no line is skipped, and that each becomes the right record, with the right digits, units, time and places. It also includes the order of ties, which files run backward, which ties are refused, and which lines are then listed. Tests check that neither the order of whole files nor that of a backward file's ties changes a break, figure, bucket, verdict or exit code.

## Working on the program

A change has to pass `stet prove --thorough` and `stet test --thorough --scripts`. [NOTES.md](NOTES.md) has the rules that must always hold, and the small ones that this page leaves out.

| Job | Where it's done, in src/ |
|-|-|
| Reading | inputs.stet splits files into lines, grammar.stet and figures.stet read their words, ties.stet refuses ties, and reader.stet puts the ledger together. |
| Starting again | recovery.stet sets records aside, and breaks.stet finds the breaks. |
| Working out the figures | assessment.stet sizes the buckets (buckets.stet), splits the county (groups.stet), lays each group out as a network (timeline.stet), and bounds it (solver.stet). |
| Reporting | routes.stet gives the verdicts, suspects.stet shortens a contradiction, and report.stet lays it all out. |
| Proving | stock.stet says what the records mean, rules.stet states the main rules, and proofs/ has the lemmas. |

The tests in src/main.tests and src/command/ run the whole command, with a file for each subject. The others are mostly beside their modules, and these try many made-up inputs:
- src/model.tests compares tiny counties with a model that tries every amount, and src/truth.tests checks true histories against their rough records.
- src/ties.tests reads logs full of ties in every order, and src/recovery.tests compares restarts and breaks with a model that tries every time in turn.
- src/routes.tests compares verdicts with a model that tries every need and load, and src/report.tests sends routes out down the printed table.
- test/season.py runs a whole season through the built program, with and without breaks.
