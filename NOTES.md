# Notes

## What must always hold
1. Load is never increased before the minimum hold has passed and settlement has slowed below the
   set rate, at a reading that's on target and whose gauges agree. So a pile is never reloaded until
   it has rested like that at no load.
2. Nobody is told to pump while the gauges disagree. Once a stage has ended, and until pumping
   begins, the next load is only called for while the latest reading's rate is below the set rate,
   and no reset shows movement that a reading hasn't checked.
3. Resetting a gauge preserves accumulated settlement exactly.
4. Crossing a stopping limit always switches the session to unloading, and newly reaching one always
   lowers the target, unless it's already no load.
5. Once unloading has begun, nobody is told to add load until that cycle's rest ends. After a stop
   nobody ever is, even by the reply to a retry, and no other cycle begins.
6. Full memory never keeps a test from being stopped, at the least memory that README.md gives.
7. A test never finishes on an unconfirmed, disagreeing reading.
8. Every departure from the plan is on the record, including each stage that a stop gave up, and
   nothing on the record is ever rewritten.
9. The settlement limit in force is always that of the last change on the record, or the plan's if
   there's none.
10. Only a test's crew can see it or change it, and only its engineer can change its settlement limit.
11. The maximum settlement is never less than any row's, nor than that of any reading at which the
    gauges still in use agreed, and it's a settlement that was really measured.
12. The rebound of a finished test, and of each cycle, is exactly its maximum less its residual
    settlement, and is never negative.

## Other rules

### Plans
- A plan can't be edited. It has 2 to 8 gauges, 1 to 10 cycles, and at most 100 stages in all. A
  cycle has 1 to 50 stages each of loading and unloading. Its loads rise from 0 and then fall to 0, by
  more than twice the load tolerance each time, and stay more than that tolerance below the stopping
  load. Reading times are more than twice the grace apart.
- A plan's `loading` and `unloading` are cycle 1. A later cycle may peak lower than an earlier one.
  Stages are numbered straight through, and each row and the prompt's `target` have a `cycle`.
- A cycle's no-load stage is a rest while another cycle is still to come. It ends and is reopened by
  the same rules as a loading stage.

### Holds and readings
- Load is pressure times the jack's calibration, to the nearest 0.1 kN. A load or a gauge that's
  exactly at its tolerance is within it.
- A hold begins at the first reading that's on target, and only a reading completes it. Drifting
  pressure restarts it, from the first reading that's back on target.
- The server's clock times a hold, so readings can't be entered afterward. If that clock is set back,
  a session's time stands still until it catches up.
- The rate is that of the fastest gauge, up or down, since the hold's last reading that's at least a
  window old. Movement since any later reading counts too, spread over one window. A rate that
  equals the set rate hasn't slowed.
- The plan's reading times count from the start of each hold. A reading that's within the grace of
  one, early or late, stands for it. Another is due as the minimum hold ends. That may be late by the
  grace too, but an early reading doesn't stand for it, even within the grace.
- A late reading is accepted, and is one departure however many times were missed. That's recorded
  when it's taken, or when a stop ends the hold without it. Outside a hold no reading is due, so no
  wait there is a departure.
- A reading that lacks a gauge is refused, even if it shows a limit. The message says that a lost
  gauge can be dropped, or the test stopped by hand.

### Between stages
- Pumping has begun once a reading is above the finished stage's load by more than the tolerance.
  Until then, each reading's rate is judged over the finished hold's readings and those since. If it
  hasn't slowed, and the reading isn't at a stopping limit, the finished stage is reopened. Only a
  reading does that, and only while a loading stage is called for.
- Pressure that's lost after a stage has ended doesn't withdraw the next load. If the pile is still
  slow, the reading only records `load_off_target`.
- A reopened stage has no row until it ends again, and the reading is judged against it. On target,
  that begins a fresh hold with the full minimum, and below target it's drifting pressure. The
  reading's entry has the stage that was called for, and its departure has the reopened one.
- While a finished stage or rest can still be reopened, and a reset has left any gauge in use at a
  settlement other than its last reading's, the task is `read_gauges` in place of `add_load`. The
  message gives no pressure, though the prompt's `target` is still the next stage. A reset before the
  very first load asks for no reading.
- A test that an older build left between stages is watched from its next reading, unless its last
  load or a hold shows that pumping had begun. Its other readings since the stage ended don't count,
  so movement that they showed asks for a reading too.

### Gauges
- Gauges disagree when two differ in accumulated settlement by more than the tolerance. That holds
  up loading and rests until they agree again or one is dropped, but never an unloading stage that has
  load. It's only recorded as a departure at a reading, since a reset updates one gauge alone.
- In a test's last stage, a reading whose gauges disagree is confirmed if each is within the gauge
  tolerance of its own settlement at that hold's previous reading. An unconfirmed one is recorded.
  While it's the hold's latest and the gauges still disagree, the task is `check_gauges`, and
  `waiting_for` includes `gauge_agreement`.
- Whether that reading disagreed, and whether it's confirmed, is judged by the gauges that are in use
  now. So a drop can end the wait, though it takes another reading to finish. A hold's first reading
  has nothing to confirm it, and confirming isn't enough to end a rest.
- Settlement and its limit count from the test's one zero reading, through every cycle. Resets and
  drops carry over.
- Dropping all but one gauge stops the test if any loading is still to come. The last gauge can't be
  dropped.

### Limits
- There are two stopping limits, load and settlement, and reaching one counts as crossing it.
  Settlement has reached its limit when the mean of the gauges has, or when at least half of the
  gauges have. So a stuck gauge can't hide a failing pile, and one bad gauge in three or more ends a
  test only if it carries the mean with it.
- A limit that's first reached during planned unloading stops the test too. Once it's stopped, each
  action that records `limit_reached` goes down as a further stop would, with no second `stopped`.
  That includes a limit that was left and is reached again. Two limits at once go down once.
- In a stopped test, a reading also newly reaches the settlement limit if it's at that limit, it's on
  target for the stage that was called for, that stage has load, and at least half of the gauges in
  use are each deeper than at the table's last row by more than the gauge tolerance.
- While a test is under way, its engineer may set any settlement limit that a plan could have. The
  prompt and the report show it as `stop_at_settlement_mm`, and the plan still reads as it was
  written. It's recorded as a `limit_change` action, whose `limit_changed` departure has `from_mm` and
  `to_mm`.
- A changed settlement limit is judged at once, against where the pile is now and not an earlier peak.
  If the pile has newly reached it, the change records `limit_changed` and then `limit_reached`, and
  stops the test, or takes a stopped one further down. A pile that had reached both the old limit and
  the new one hasn't newly reached it.
- Raising the settlement limit brings back no cycle that was given up. If the pile is then short of
  the limit, it can newly reach it again.
- A mistyped reading can't be withdrawn, and if it reaches a limit the test stays stopped.

### Stops and unloading
- A stop stays in the cycle whose stage is called for, and makes that cycle's no-load stage the test's
  last. It goes to the first unloading stage that's below the stage's target, and below the last load
  read by more than the tolerance, or else to the last stage. That one is always held for its time,
  and a stop during a rest keeps its hold.
- Once a rest has ended, the next cycle is the one called for, even if nobody has pumped. So a stop
  then holds that cycle's no-load stage too, and the report lists the cycle.
- The action that first stops a test records each stage of the later cycles as skipped, after the
  stages that the stop passes in its own cycle.
- Planned unloading waits for movement to slow. After a stop, each stage waits only for its minimum
  hold, since a failing pile may never slow.
- Letting off too much while unloading cuts the stage short, rather than pumping back up to it. The
  test goes on at the first stage that needs no pumping, so it never passes a rest. If the same
  reading stops the test or reaches a new limit, that stage is cut short too, and gets a row, unless
  it's at no load.

### The report
- The table's settlement is the mean of the gauges still in use, in every row. The residual
  settlement is the last row's. A row's time held is that of the hold that was unbroken when the
  stage ended, so it's 0 if the last reading was off target.
- `max_settlement_mm` is null until the test starts. It counts every row, even one whose gauges
  disagreed. It also counts the mean after each action at which they agreed, including the zero
  reading, resets and readings that are off target. `residual_settlement_mm` and `rebound_mm` are null
  until the test has finished.
- Only the gauges still in use count, both for a mean and for whether they agreed. So a drop can raise
  or lower the maximum, and change an earlier cycle's figures. A mean is rounded to the nearest
  0.001 mm, and a tie goes to the even digit.
- `cycles` lists each cycle whose no-load stage has a row, numbered from 1. Its actions are those
  after the previous cycle last ended, through the one that ends it. Its `max_load_kn` is the greatest
  load read in those, and its maximum counts just those and its own rows. Its residual is that of its
  no-load row. `added_residual_mm` is that less the previous cycle's, if any, and may be negative.

### Requests and quotas
- A prompt's `task` is `zero_gauges`, `add_load`, `restore_pressure`, `release_load`, `check_gauges`,
  `hold`, `read_gauges` or `done`.
- A departure's `kind` is `reading_overdue`, `load_off_target`, `pressure_drift`, `gauges_disagree`,
  `gauge_reset`, `gauge_dropped`, `limit_reached`, `stopped`, `stage_cut_short`, `stage_skipped`,
  `stage_reopened` or `limit_changed`.
- Accounts can't be deleted.
- A test is stopped at its 5,000th entry, and takes none after its 10,000th. It can then be deleted
  even if it's unfinished. An engineer has at most 200 tests, and a crew at most 50 members.
- Reads take turns: one runs at a time with 128 MB of memory, and one more for each further 100 MB.
- A change of limit whose body has an unknown field gets 400 `bad_request`, where other routes say
  `unknown_name`.
- For a day, a retry under the same idempotency key saves nothing. That of an action at the pile gets
  its first departures and the prompt as it is now, or 409 `already_done` if the test has been
  deleted. Any other gets its first reply, even then. A different request under that key gets 409
  `key_reused`.
- A retry also gets 409 `already_done` if the caller has since been removed from any crew, or if its
  first reply was over 2,000 bytes while memory or the disk was short.
