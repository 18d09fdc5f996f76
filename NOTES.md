# Notes

## Rules that must always hold
1. Adding a valid measurement never increases the uncertainty beyond rounding.
2. Every scheduled fix is applied exactly once, except during an outage of its own signal, when none
   is. An outage takes away no fix of any other signal.
3. A sensor set passes only if every step stays within that step's limit.
4. The set that I'm told to buy passes, and no cheaper listed set does.
5. The sources' contributions add up to the whole error, and each is charged to the right source.
6. If I'm told that an outage can be tolerated, the set passes with that outage, of the signals
   that its row gives.
7. No verdict or outage length that I'm given rests on a fix that's too fine, or on errors that are
   too alike, as README.md defines them.
8. Every set that's judged has exactly one sensor from each `one_of` list.
9. Every step drifts and is judged as its own phase says, in verdicts, outage lengths and budgets
   alike. So cutting a phase into two that are alike changes none of them beyond rounding.
10. No outage or phase is dropped without my being told.
11. A set's rows never contradict its verdict.

## Other rules
- One signal that's scheduled twice at one time is one fix.
- Errors carry over unchanged into a new phase. Its limit applies at its first step, but its motion first
  shows at the step after that.
- A noise still needs `drives`. One that only acts in some phases has `"drives": {}`.
- Where outages overlap, a signal is lost if any of them takes it. So one outage can't give back a
  signal that another takes.
- An outage whose `signals` names every signal shows those names, and not `(all)`. `"signals": null`
  is the same as leaving it out.
- "Fails anyway" becomes `unknown` if the flight without that outage meets a too fine fix, or errors that
  are too alike, before its breach.
- If the error levels off exactly at the limit, rounding decides the verdict, and a shorter outage may
  fail where a longer one passes. The verdict then decides which rows are marked, and so does each
  phase's. The CSV has no marks, and its last digit may be on the other side of the limit.
- Fixes, outages and phases after the flight's end are checked like the rest, and so is a `during` that
  names such a phase. They get no row, so a late outage's `signals` doesn't give the table that column.
- The warnings of late outages and phases come as soon as the study is read. So they're given before
  the report and any other warning, and even if an option or a set is then refused.
- An unknown field or name, a repeated name, a signal that no sensor measures and a measurement whose
  signal is never listed are all refused, since they're probably typing mistakes. So is a sensor
  named "(vehicle)", which is the budget's name for the vehicle, and so is an empty list in `one_of`.
  Only a phase's name may come again.
- Times have up to 6 decimal places, and costs 2. Any other number is 0 or from 1e-50 to 1e50 in size.
  A measurement's sigma can't be 0.
- A set whose uncertainty overflows fails, and shows as "overflow", or as "Infinity" in the CSV. A
  standard deviation below 1e-140 counts as 0.
- A measurement of a sum that's already known to 1e-10 of its terms has a gain of 0, since it would
  take rounding for information. That's an exception to rule 2, but only for a flight that has
  already failed.
- Of the too fine measurements at one step, the one that's named is the first in the order in which
  the set lists its sensors. A too fine fix is named before errors that are too alike at that step, and
  of those, the two with the largest parts are named.
- The worst step is the first of those whose shares of their limits agree to about 14 digits, and so
  is a phase's. So if the error levels off, rounding decides which step that is. Failing sets are
  compared by about 13 digits, and the first of equals is shown.
- A warning that a failed set's figures may be wrong from some time on covers its rows in the table of
  phases too, even one that says `passes`.
- A schedule takes a bit for each step and signal. If that or the CSV doesn't fit in memory, the
  program ends with exit code 102.
