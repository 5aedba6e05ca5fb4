# Notes

## Rules that must always hold
1. If the declarations and the remaining records are true and complete, the salt that's really there is between the two figures, whatever was set aside.
2. A route is called covered only from the lower bounds of its shed and its truck, and no ton in either is promised to two routes. So if the records are true, every covered route finds its salt when the routes go out in the table's order.
3. Adding a consistent measurement never widens a range. Under `--recover`, that's only promised if it changes no group or break.
   - A true count can still link a shed to a disputed one, through its loader, and so withhold that shed's figures.
4. Moving salt between a shed and a truck never changes the county's total.
   - That total is the salt and not its range. A recorded move is also evidence that the salt was there, so it can narrow the range. One that's entered with a time before a survey changes what that survey shows, so it can also shift or widen it. So can one that changes a group or a break, under `--recover`.
5. Records are said to contradict each other only if they can't all be true. No figure rests on records that were found to, or on a dated record that's set aside or quoted in a contradiction. Under `--recover`, declarations are trusted even when a contradiction quotes them.
6. Two lines with the same kind of move, time and places are never counted as two moves.
7. No break, figure, verdict or exit code depends on the order in which files of dated records are named, or on the order of lines with the same time in a file that runs backward. Either order may change which records a contradiction quotes, and its gap.

## Other rules
These are the ones that neither SPEC.md nor README.md gives.

### Reading
- A line ends at LF, CR LF or CR. A form feed or another of Unicode's line breaks ends a record or a comment too, but isn't counted in line numbers.
- Wrong lines that declare a shed, a truck or a loader are listed first, along with lines of no known kind. Wrong routes and dated records are listed once those are mended.
- A number has up to nine digits and three decimals, and a tolerance is at most 1000%. A tolerance that reaches below zero stops at zero.
- Times have no zone, so keep to one clock when the clocks go back.
- Times are compared to the millisecond, and any further digits are dropped.
- A line that repeats a move gets the message about one move, even if it breaks another rule on records with the same time. A line that's refused by any of those rules still counts as an earlier record for the lines after it.
- Any line with a date and a time counts toward its file's direction, even if it's refused or set aside.

### Figures and routes
- A shed or a truck that hasn't been surveyed may have begun with anything from nothing to its capacity.
- A capacity that's given as a range counts as its upper end, and a route's need is shown by its upper end.
- A load's count and weight agree if they're less than a pound apart. So a weighed load of less than one bucket narrows it a little less than exact arithmetic would: by 1 lb for half a bucket.
- Routes are judged on whole pounds, and not on the rounded tons that are shown.
- When the routes' table is grouped by shed, the sheds come in the order of their first routes.

### Contradictions
- Records that contradict each other in several ways are reported once, with the widest gap.
- A contradiction's heaviest move is chosen by whole pounds. A weight counts even if its lower end is nothing.
- If several groups break at the same time, their contradictions are listed together in the usual order, which is that of the lines that they quote.

### Starting again
- A restart counts even if there's nothing before it to set aside: every shed is listed as started again, and the salt on the roads is unknown.
- A break in a group that has no shed adds no row to "Started again", but still makes the salt on the roads unknown.
- "Started again" shows a fraction of a second if there is one, as in `08:00:00.250`.
