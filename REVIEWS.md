# Reviews

## 2027-01-07, at 64643cb

**No bug found.** The cases under "For the owner to decide" can hurt a user, but each is documented, or could fairly be wanted.

### What I tried
- 3,000 random counties against a separate model (a min-cost flow), with and without `--recover`. They had counts, `all`, `?`, wrong records, ties, restarts and routes with a truck of their own. Every shed's and truck's figures, the county's total, running totals, verdicts, last breaks and exit codes agreed. Quoted records always clashed by themselves, and the order of files changed no figure.
- The same counties without `with`. They got the same report as before the last ticket, and the same outside the routes' table as with it. A season takes the same time as before.
- Odd dates, times, numbers and names, and wrong words after `with`. One log named twice, through a link or through a pipe, file names that aren't UTF-8, a folder, no input, the report as input, and a closed output.
- About 40 large inputs, of up to 276,000 lines: several seasons, a spreader's log by the minute, whole logs missing, wrong capacities and 100,000 routes. None panicked.

### For the owner to decide
The worst come first. Each case was run with these declarations, and a time with no date is on 2027-01-04.

    shed north capacity 200t
    shed river capacity 100t
    truck t12 capacity 12t
    truck t1 capacity 12t
    loader cat bucket 1..2t
    route hospital from north needs 45t

1. **The table doesn't show which route gets a shared truck's salt.** Add `route bridge from river needs 10t with t12`, and then `route hill from north needs 10t with t12`. Survey north at `55t±0t`, river `empty` and t12 at `10t±0t`. All three routes are covered, since bridge was listed first and gets t12's load. But the table groups routes by shed, so hill is printed above bridge. A dispatcher who goes down the table spends that load on hill, and bridge has nothing. This bears on the open question in NOTES.md.
2. **A ticket that lacks its `t` is read as pounds.** After `07:00 survey north 48..50t`, the record `08:00 load north t12 8.9±40lb` counts as 0 to 49 lb. North has at least 47.97 t and hospital is covered, though 8.9 t would make it short. `8.9±0.1t` is a fair way to write tons, but README.md doesn't mention that form. Should a weight that's smaller than its tolerance need its own unit?
3. **Two counts on a line aren't added up.** Add `loader deere bucket 1..2t`. After `07:00 survey north 51..52t`, the record `08:00 load north t12 3±0 buckets by cat 3±0 buckets by deere` is three buckets, and hospital is covered. If two loaders each put in three, north may have only 39 t. README.md says that both describe the same salt, but two loaders seldom count the same salt.
4. **`--recover` trusts a bucket that it has just quoted as wrong.** Take `06:10 load north t12 4±0 buckets by cat 11t±40lb`, `06:20 survey north 53..54t` and `06:30 load north t1 4±0 buckets by cat`. North has at least 45 t and hospital is covered. By the scale, four buckets are 11 t, which leaves 42 to 43 t. The contradiction is printed, and the exit code is 1.
5. **These gaps, which README.md names, each left hospital covered with exit code 0:**
   - `survey north 21..22t`, and a delivery of `25t±40lb` that's dated in March.
   - North surveyed empty, and one delivery logged as `24t±40lb` at 07:00 and `22..26t` at 07:00:30.
   - `survey north 48..50t`, and a later load of 9 t whose year is mistyped as 2026.
   - The same survey and load in two logs joined by `cat`, if the first ends in a comment with no line break, or if they share a time and the load's log comes first.
   - Surveys of 64, 52.5 and 46 t (±0.5t), with exactly six buckets by cat in each gap. No single size of bucket fits both loads, but no contradiction is reported.
6. **Loading a route's own truck can still cost it its cover.** With river at `25..26t` and t12 empty, `route bridge from river needs 25t with t12` is covered. After `load river t12 5±0 buckets by cat` it's uncertain, though river and t12 certainly hold 25 t between them. The ticket's formula counts the doubt about the load twice. That's safe, but it's the trouble that the ticket set out to end.
7. **A short route keeps a shared truck's salt.** With river empty and t12 at `10t±0t`, list bridge (40 t) and then hill (8 t), both from river with t12. Both are short, where the ticket's words would make hill covered. And if two routes with one truck are in different files, the files' order decides which gets the load.
8. **A true count can take away a shed's figures.** If river is disputed and uses cat, adding `3..4 buckets by cat` to a load of `5t±40lb` from north makes north disputed too. That's the rule on linked sheds, but rule 3 in NOTES.md makes no exception for it.
9. **Time grows faster than the records.** These are made as in test/season.py, but for the last:

   | Input | Lines | Time |
   |-|-|-|
   | 10 sheds, 60 trucks, three seasons, surveyed once | 55,000 | 11 s |
   | The same with a wrong survey at the end, under `--recover` | 55,000 | 37 s |
   | 30 sheds, 300 trucks, one season | 92,000 | 34 s |
   | 30 sheds, 300 trucks, three seasons | 276,000 | 149 s |
   | 1 shed, 5 trucks, 25,000 trips weighed to ±40 lb | 65,000 | 31 s |

   So `--recover` can triple the time, where README.md says double. I didn't count the slowest as a bug, since it's fifteen times the season that the owner has asked for.

## 2027-01-07, at c6caa62

**No bug found.** This review looked where the one above didn't. The code is the same, so cases 1 to 9 still stand.

### What I tried
- 10,000 true histories in exact fractions, with parts of a pound and of a bucket, and sheds of 40 lb to 300,000 t. None was called a contradiction, and every figure held the truth.
- The same histories with one record changed. Each of the 9,809 contradictions quoted that record under `--all`, and still clashed with every other measurement taken away. With random bytes changed too, none panicked.
- 400 seasons of 18,000 records, in shapes that test/season.py doesn't have: one shed, sheds that run nearly empty, no surveys, every load weighed, `?` or `all` for every spread, and spreaders that read high. The slowest took 8 s. A county with 1,000 trucks took 11 s, and one with 8,000 contradictions took 2 s and 70 MB.
- 20,000 files at once, a named pipe with a late writer, a pipe that stalls for 35 s, a `±` split between two writes, files named like options, a full disk, 20,000 bad lines, and records cut short at every byte.
- The largest numbers, control characters in names, Latin-1, a log with its newest line first, and mistyped years with a restart or `--recover`.

### For the owner to decide
The worst come first, with the same declarations and date as above. Each is documented, or could fairly be wanted.

10. **Under `--recover`, a small contradiction can hide a large one.** Take `06:00 survey north 21..22t`, `07:00 load north t12 12.05t±40lb`, and a wrong `08:00 survey north 90..100t`. A plain run lists t12 as 60 lb over its capacity, and the surveys as 80.03 t apart. `--recover` lists only the 60 lb, and calls hospital covered by the wrong survey. The exit code is 1. That's what the ticket asks for, but should the report say when a remaining record contradicts those that were set aside?
11. **A log with its newest line first gets its ties backwards.** With `09:00 spread t12 all`, `08:00 load north t12 9t±40lb` and `08:00 survey north 48..50t` in that order, hospital is covered and the exit code is 0. Oldest first, north has at most 41.02 t, and it's short. README.md says that ties go in the order of their lines. Should one be refused in a file whose times run backwards?
12. **These gaps each hid a load of `9t±40lb` that followed `survey north 48..50t`, and left hospital covered with exit code 0:**
    - The clocks go back between a survey at 01:50 and the load at 01:10.
    - A night shift keeps one date for a survey at 23:30 and the load at 00:20.
    - The load's log is an empty file, or a pipe from a command that failed.
    - The load is piped in while other files are named, so standard input isn't read.
13. **The short list often leaves out the wrong record.** In a season from test/season.py, I dropped the decimal point from one delivery, as in `2512t±40lb`. In 10 of 20 tries, that line wasn't among the ten that were shown, though the report says to correct the record that's wrong. `--all` always showed it. Should the largest amounts be kept, as surveys are?
14. **Neither way of starting again gets past a mistyped year.** Take `2028-01-04 08:00 survey north 20..22t`, `09:00 restart` and `10:00 survey north 60..62t`. North is still disputed. Under `--recover` its break is in 2028, so it has 0 to 200 t, and this winter's surveys are set aside. That's safe, and the line is quoted, but it has to be mended.
15. **A gap of "at least" can be more than the mistake.** `07:00 load north t12 1±0 buckets by cat 1.5t±0t` and `08:00 load north t1 7±0 buckets by cat 11.2t±0t` "contradict each other by at least 0.70 t". But changing the first weight by 0.1 t mends it, and with the loads in the other order the gap is 0.10 t.
