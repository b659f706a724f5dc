# Notes

## Open questions
SPEC.md is a brief, so these were decided here. An engineer should confirm them.

1. **What are the stopping limits, and when is one crossed?** There are two, load and settlement,
   and reaching one counts as crossing it. Settlement has reached its limit when the mean of the
   gauges has, or when at least half of the gauges have. So a stuck gauge can't hide a failing pile,
   and one bad gauge in three or more ends a test only if it carries the mean with it.
2. **Does drifting pressure restart the hold?** Yes. Only unbroken time at the stage's load counts,
   and it's counted from the first reading that's back on target.
3. **Must unloading wait for movement to slow?** Planned unloading does. After a stop, each stage
   waits only for its minimum hold, since a failing pile may never slow.
4. **Can a test unload and then load again?** No. Each cycle is a test of its own.
5. **Whose clock times a hold?** The server's, so readings can't be entered afterward. If that clock
   is set forward during a test, a hold is shortened by as much.

## What must always hold
1. Load is never increased before the minimum hold has passed and settlement has slowed below the
   set rate.
2. Resetting a gauge preserves accumulated settlement exactly.
3. Crossing a stopping limit always switches the session to unloading.
4. Once unloading has begun, nobody is told to add load again.
5. Load is never increased while the pressure is off target or a gauge disagrees.
6. Every departure from the plan is on the record, and nothing on the record is ever rewritten.
7. Only a test's crew can see it or change it.
