# Reviews

## 2027-01-07, at 64643cb

**No bug found.** The cases under "For the owner to decide" can hurt a user, but each is documented, or could fairly be wanted.

### What I tried
- 3,000 random counties against a separate model (a min-cost flow), with and without `--recover`. They had counts, `all`, `?`, wrong records, ties, restarts and routes with a truck of their own. Every shed's and truck's figures, the county's total, running totals, verdicts, last breaks and exit codes agreed. Quoted records always clashed by themselves, and the order of files changed no figure.
- The same counties without `with`. They got the same report as before the last ticket, and the same outside the routes' table as with it. A season takes the same time as before.
- Odd dates, times, numbers and names, and wrong words after `with`. One log named twice, through a link or through a pipe, file names that aren't UTF-8, a folder, no input, the report as input, and a closed output.
- About 40 large inputs, of up to 276,000 lines: several seasons, a spreader's log by the minute, whole logs missing, wrong capacities and 100,000 routes. None panicked.

### For the owner to decide
The worst come first. Each case was run with these declarations, and a time with no date is on 2027-01-04.

    shed north capacity 200t
    shed river capacity 100t
    truck t12 capacity 12t
    truck t1 capacity 12t
    loader cat bucket 1..2t
    route hospital from north needs 45t

1. **The table doesn't show which route gets a shared truck's salt.** Add `route bridge from river needs 10t with t12`, and then `route hill from north needs 10t with t12`. Survey north at `55t±0t`, river `empty` and t12 at `10t±0t`. All three routes are covered, since bridge was listed first and gets t12's load. But the table groups routes by shed, so hill is printed above bridge. A dispatcher who goes down the table spends that load on hill, and bridge has nothing. This bears on the open question in NOTES.md.
2. **A ticket that lacks its `t` is read as pounds.** After `07:00 survey north 48..50t`, the record `08:00 load north t12 8.9±40lb` counts as 0 to 49 lb. North has at least 47.97 t and hospital is covered, though 8.9 t would make it short. `8.9±0.1t` is a fair way to write tons, but README.md doesn't mention that form. Should a weight that's smaller than its tolerance need its own unit?
3. **Two counts on a line aren't added up.** Add `loader deere bucket 1..2t`. After `07:00 survey north 51..52t`, the record `08:00 load north t12 3±0 buckets by cat 3±0 buckets by deere` is three buckets, and hospital is covered. If two loaders each put in three, north may have only 39 t. README.md says that both describe the same salt, but two loaders seldom count the same salt.
4. **`--recover` trusts a bucket that it has just quoted as wrong.** Take `06:10 load north t12 4±0 buckets by cat 11t±40lb`, `06:20 survey north 53..54t` and `06:30 load north t1 4±0 buckets by cat`. North has at least 45 t and hospital is covered. By the scale, four buckets are 11 t, which leaves 42 to 43 t. The contradiction is printed, and the exit code is 1.
5. **These gaps, which README.md names, each left hospital covered with exit code 0:**
   - `survey north 21..22t`, and a delivery of `25t±40lb` that's dated in March.
   - North surveyed empty, and one delivery logged as `24t±40lb` at 07:00 and `22..26t` at 07:00:30.
   - `survey north 48..50t`, and a later load of 9 t whose year is mistyped as 2026.
   - The same survey and load in two logs joined by `cat`, if the first ends in a comment with no line break, or if they share a time and the load's log comes first.
   - Surveys of 64, 52.5 and 46 t (±0.5t), with exactly six buckets by cat in each gap. No single size of bucket fits both loads, but no contradiction is reported.
6. **Loading a route's own truck can still cost it its cover.** With river at `25..26t` and t12 empty, `route bridge from river needs 25t with t12` is covered. After `load river t12 5±0 buckets by cat` it's uncertain, though river and t12 certainly hold 25 t between them. The ticket's formula counts the doubt about the load twice. That's safe, but it's the trouble that the ticket set out to end.
7. **A short route keeps a shared truck's salt.** With river empty and t12 at `10t±0t`, list bridge (40 t) and then hill (8 t), both from river with t12. Both are short, where the ticket's words would make hill covered. And if two routes with one truck are in different files, the files' order decides which gets the load.
8. **A true count can take away a shed's figures.** If river is disputed and uses cat, adding `3..4 buckets by cat` to a load of `5t±40lb` from north makes north disputed too. That's the rule on linked sheds, but rule 3 in NOTES.md makes no exception for it.
9. **Time grows faster than the records.** These are made as in test/season.py, but for the last:

   | Input | Lines | Time |
   |-|-|-|
   | 10 sheds, 60 trucks, three seasons, surveyed once | 55,000 | 11 s |
   | The same with a wrong survey at the end, under `--recover` | 55,000 | 37 s |
   | 30 sheds, 300 trucks, one season | 92,000 | 34 s |
   | 30 sheds, 300 trucks, three seasons | 276,000 | 149 s |
   | 1 shed, 5 trucks, 25,000 trips weighed to ±40 lb | 65,000 | 31 s |

   So `--recover` can triple the time, where README.md says double. I didn't count the slowest as a bug, since it's fifteen times the season that the owner has asked for.
