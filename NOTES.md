# Notes

## Open questions
- **Is a contradiction's gap a "figure" in rule 7?** Taken as no, since input that isn't refused has to keep its report. So the order of the files can still change which records are quoted, and the "by at least" between them. For example, two files have loads from one shed at one time, `2±0 buckets by cat 3t±0t` and `4±0 buckets by cat 10t±0t`. The one that's read first sizes the bucket, so the gap is 4.00 t or 2.00 t. Both are true, and the same sheds are disputed.

## Rules that must always hold
1. If the records are true, the salt that's really there is between the two figures.
2. A route is called covered only from the lower bound, and no ton is promised to two routes.
3. Adding a consistent measurement never widens a range.
4. Moving salt between a shed and a truck never changes the county's total.
5. Records are said to contradict each other only if they can't all be true, and no figure rests on records that were found to.
6. Two lines with the same kind of move, time and places are never counted as two moves.
7. The order in which files of dated records are named never changes a figure, a verdict or the exit code.

## Other rules
- A record that's dated in the future counts, since no clock is read.
- A contradiction withholds the figures of every shed that's linked to it by a truck or a loader, until the records are mended. A later survey doesn't lift that.
- Routes share their shed's salt in the order that they're listed.
- The county's total, in rule 4, is the salt and not its range. A recorded move is also evidence that the salt was there, so it can narrow the range. One that's entered with a time before a survey changes what that survey shows, so it can also shift or widen it.
- Only weighed loads narrow a bucket. Every other load may be anywhere within its count times the bucket's range, so two stretches between surveys that would need different bucket sizes aren't a contradiction.
- A shed or a truck that hasn't been surveyed may have begun with anything from nothing to its capacity.
- Times have no zone, so keep to one clock when the clocks go back.
- Salt that's on a truck counts toward the county's total, but toward no route.
- A line ends at LF, CR LF or CR. A form feed or another of Unicode's line breaks ends a record or a comment too, but isn't counted in line numbers.
- If any line can't be read, there's no report. Wrong declarations are listed first, and other wrong lines once those are mended.
- Times are compared to the millisecond, and any further digits are dropped.
- A line that breaks both rules on records with the same time gets the message about one move. A line that's refused by either still counts as an earlier record for the lines after it.
- A number has up to nine digits and three decimals, and a tolerance is at most 1000%. A tolerance that reaches below zero stops at zero.
- Amounts are rounded outward to whole pounds, and shown rounded outward to 0.01 t. Routes are judged on the pounds.
- A load's count and weight agree if they're less than a pound apart. So a weighed load of less than one bucket narrows it a little less than exact arithmetic would: by 1 lb for half a bucket.
- A capacity that's given as a range counts as its upper end, and a route's need is shown by its upper end.
- Records that clash in several ways are reported once, with the widest gap.
- The county's totals are disputed if any shed or truck is.
