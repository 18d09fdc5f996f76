# Notes

## Open questions
- **Does the limit apply just before a step's fixes, or only after them?** Both, since the error
  peaks just before a fix. So a flight that starts outside the limit fails, even with a fix at 0 s.
- **If two lines of the timeline schedule the same signal at the same time, is that two fixes?**
  It's one. Counting it twice would claim accuracy that the sensor doesn't have.
- **Can the model change during the flight, as in a turn?** No. The brief speaks of one linear model.
- **What about a fix between two steps?** The study is refused, since moving the fix could carry it
  into or out of an outage. A smaller step mends that.

## Rules that must always hold
1. Adding a valid measurement never increases the uncertainty beyond rounding.
2. Every scheduled fix is applied exactly once, except during an outage, when none is.
3. A sensor set passes only if it stays within the limit at every step.
4. The set that I'm told to buy passes, and no cheaper listed set does.
5. The sources' contributions add up to the whole error, and each is charged to the right source.
6. If I'm told that an outage can be tolerated, the set passes with that outage.
