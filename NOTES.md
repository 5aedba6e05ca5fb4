# Notes

## Open questions
None.

## Rules that must always hold
1. If the declarations and the remaining records are true and complete, the salt that's really there is between the two figures, whatever was set aside.
2. A route is called covered only from the lower bounds of its shed and its truck, and no ton in either is promised to two routes.
3. Adding a consistent measurement never widens a range. Under `--recover`, that's only promised if it changes no group or break.
4. Moving salt between a shed and a truck never changes the county's total.
5. Records are said to contradict each other only if they can't all be true, and no figure rests on records that were found to. Under `--recover`, declarations are trusted even when a contradiction quotes them.
6. Two lines with the same kind of move, time and places are never counted as two moves.
7. The order in which files of dated records are named never changes a break, a figure, a verdict or the exit code. It may change which records a contradiction quotes, and its gap.
8. No figure rests on a dated record that's set aside, or that the report quotes in a contradiction.
9. Naming a route's truck changes nothing in the report outside the routes' table.
10. In a file that runs backward, the order of lines with the same time never changes a figure or a verdict. As in rule 7, it may change what a contradiction quotes, and its gap.
11. Going down the routes' table, every covered route finds its salt, if the records are true.

## Other rules
- A record that's dated in the future counts, since no clock is read.
- A contradiction withholds the figures of every shed that's linked to it by a truck or a loader, until the records are mended or set aside. A later survey doesn't lift that.
- A restart counts even if there's nothing before it to set aside: every shed is listed as started again, and the salt on the roads is unknown.
- A break in a group that has no shed adds no row to "Started again", but still makes the salt on the roads unknown.
- If several groups break at the same time, their contradictions are listed together in the usual order, which is that of the lines that they quote.
- When the routes' table is grouped by shed, the sheds come in the order of their first routes.
- A route that names a truck uses that salt first, and the rest is its share of the shed's. If the share is certainly nothing, the route is covered. If it may be nothing, as when the truck is disputed, the route is never short.
- The county's total, in rule 4, is the salt and not its range. A recorded move is also evidence that the salt was there, so it can narrow the range. One that's entered with a time before a survey changes what that survey shows, so it can also shift or widen it. So can one that changes a group or a break, under `--recover`.
- Only weighed loads narrow a bucket. Every other load may be anywhere within its count times the bucket's range, so two stretches between surveys that would need different bucket sizes aren't a contradiction.
- A shed or a truck that hasn't been surveyed may have begun with anything from nothing to its capacity.
- Times have no zone, so keep to one clock when the clocks go back.
- Salt that's on a truck counts toward the county's total, and toward only the routes that name that truck. What they don't need isn't the shed's.
- A line ends at LF, CR LF or CR. A form feed or another of Unicode's line breaks ends a record or a comment too, but isn't counted in line numbers.
- If any line can't be read, there's no report. Wrong declarations are listed first, and other wrong lines once those are mended.
- Times are compared to the millisecond, and any further digits are dropped. "Started again" shows a fraction of a second if there is one, as in `08:00:00.250`.
- A line that repeats a move gets the message about one move, even if it breaks another rule on records with the same time. A line that's refused by any of those rules still counts as an earlier record for the lines after it.
- Any line with a date and a time counts toward its file's direction, even if it's refused or set aside.
- A number has up to nine digits and three decimals, and a tolerance is at most 1000%. A tolerance that reaches below zero stops at zero.
- Amounts are rounded outward to whole pounds, and shown rounded outward to 0.01 t. Routes are judged on the pounds.
- A load's count and weight agree if they're less than a pound apart. So a weighed load of less than one bucket narrows it a little less than exact arithmetic would: by 1 lb for half a bucket.
- A capacity that's given as a range counts as its upper end, and a route's need is shown by its upper end.
- A contradiction's heaviest move is chosen by those whole pounds. A weight counts even if its lower end is nothing.
- Records that clash in several ways are reported once, with the widest gap.
- The county's totals are disputed if any shed or truck is.
