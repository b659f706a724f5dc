# Loading a Test Pile

An HTTP service that takes a crew through the static load test of a foundation pile. The engineer
sets the load stages, reading times and limits. The service prompts the technician, notices drifting
pressure and disagreeing gauges, and decides from each reading whether to hold, add load or unload.
It produces the table of load against settlement, the rebound, and a record of every departure from
the plan. NOTES.md has the rules in detail.

## Running it

    stet build
    tmp/main

It listens on `HOST`:`PORT` (127.0.0.1:8080), and keeps its data in the folder `DATA` (data). It
needs at least 128 MB of memory. Tests and their records are in Stet's disk tables, which are
experimental. It opens the data of any earlier build, but that build may not open it again, so back
it up before an upgrade.

**Run it on a trusted network.** Anyone who can reach it can sign up, use up its disk, and put any
member on a crew. **Nobody checks who owns a name, even an email address,** so before you add someone
to a crew, ask them what name they signed up with.

**It keeps enough memory free to stop the largest test.** So 128 MB holds 1,000 members, and 80,000
seats on crews, of which each test's engineer has one. Each further MB holds 20 more members and 1,000
more seats. Past that, a sign-up, a new test or a new technician gets 507. `STET_MEMORY` sets the
limit, which is otherwise the container's or the machine's. If an earlier build has stored more than
that, raise the limit to fit it.

**Sign in beforehand.** A login needs several MB, and may be refused while memory is short.

**A write that the disk can't take is refused,** and the prompt then doesn't change. When the disk is
nearly full, a stop or a newly reached limit is still saved from a small reserve, but other readings
and changes of limit aren't, and nothing is once that's gone or the disk fails. Whenever writes are
refused, the crew must watch the limits themselves, and unload at one without waiting for the service.

In another shell, sign up, plan a test, zero the gauges and take a reading:

    field() { python3 -c "import json, sys; print(json.load(sys.stdin)['$1'])"; }
    token=$(curl -s 127.0.0.1:8080/join --json '{"name": "ann", "password": "a long password"}' | field token)
    api() { route=$1; shift; curl -s "127.0.0.1:8080$route" -H "Authorization: Bearer $token" "$@"; echo; }

    id=$(api /tests --json @example-plan.json | field id)
    api /tests/$id/start --json '{"dials_mm": {"north": 2, "east": 1.5, "south": 3, "west": 2}}'
    api /tests/$id/readings --json '{"pressure_bar": 100, "dials_mm": {"north": 3.1, "east": 2.7, "south": 4.1, "west": 3}}'
    api /tests/$id/prompt | field message

That ends with "Hold 100.0 bar (500.0 kN) until the next reading is due."

## Routes

| Route | Body | What it does |
|-|-|-|
| `POST /join`, `POST /login` | `name`, `password` | Returns a `token`, which `POST /logout` ends |
| `POST /tests` | as in example-plan.json | Plans a test, with the caller as its engineer |
| `GET /tests`, `GET /tests/:id` | | The caller's tests, and one test's plan |
| `DELETE /tests/:id` | | Deletes a test that isn't under way (engineer only) |
| `GET /tests/:id/crew` | | The engineer and the technicians |
| `POST /tests/:id/crew` | `name` | Adds a technician (engineer only) |
| `DELETE /tests/:id/crew/:name` | | Removes one (engineer only) |
| `GET /tests/:id/prompt` | | What to do now, when the next reading is due, and what the hold is waiting for |
| `POST /tests/:id/start` | `dials_mm` | Takes the zero reading |
| `POST /tests/:id/readings` | `pressure_bar`, `dials_mm` | Takes a reading, and moves on if it completes the stage |
| `POST /tests/:id/gauge-resets` | `gauge`, `before_mm`, `after_mm` | Records what a dial showed just before and after it was reset |
| `POST /tests/:id/gauge-drops` | `gauge`, `reason` | Gives up on a faulty gauge |
| `POST /tests/:id/stop` | `reason` | Starts unloading, or takes it down another stage |
| `POST /tests/:id/settlement-limit` | `stop_at_settlement_mm`, `reason` | Changes the settlement limit of a test that's under way (engineer only) |
| `GET /tests/:id/report` | | Load against settlement for each stage, the maximum settlement and the rebound, and each cycle's figures |
| `GET /tests/:id/record` | | Every action, with who took it and when |
| `GET /tests/:id/departures` | | Just the entries of the record that depart from the plan |

- A dial rises as the pile sinks. Millimetres may have three decimal places, and kN and bar one.
- Each action at the pile returns the next `prompt`, and the `departures` that it showed or caused.
- A prompt's `task` is `zero_gauges`, `add_load`, `restore_pressure`, `release_load`,
  `check_gauges`, `hold`, `read_gauges` or `done`.
- If a reset shows movement after a stage has finished and before anyone pumps, the task is
  `read_gauges` until a reading has checked it.
- A departure's `kind` is `reading_overdue`, `load_off_target`, `pressure_drift`, `gauges_disagree`,
  `gauge_reset`, `gauge_dropped`, `limit_reached`, `stopped`, `stage_cut_short`, `stage_skipped`,
  `stage_reopened` or `limit_changed`.
- Send an `Idempotency-Key` header with a write, and it's safe to retry when the signal drops. A
  retried action returns its first `departures`, with the `prompt` as it is now, or 409 `already_done`
  if the test has been deleted.
- Lists come in pages: pass a page's `next` as `?from=`. An error has an `error` code and a `message`.

## The maximum settlement and the rebound

A report's `max_settlement_mm` is null until the test starts. From then on it's the greatest of:

- the settlement of each row of the table;
- the mean settlement after each action on the record at which the gauges agreed, including the zero
  reading, resets and readings that are off target.

That keeps one mistyped dial in the middle of a stage from becoming the maximum, but it also means
that **a peak between rows is left out if the gauges disagreed at it.**

A row counts even if its gauges disagreed, since a failing pile may tilt. So **a mistyped dial in a
row can set the maximum and the rebound,** as when 220 for 22 reaches the limit and ends a stage.
Dropping that gauge before the test finishes takes it out of both.

As in the table, only the gauges still in use count, both for the mean and for whether they agreed,
so dropping a gauge can raise or lower the maximum. A mean is rounded to the nearest 0.001 mm, and a
tie goes to the even digit.

`rebound_mm` is the maximum less `residual_settlement_mm`. Both are null until the test has finished.

## Load cycles

A plan's `loading` and `unloading` are cycle 1. It may list up to nine more, with at most 100 stages
in all. Each rises from no load and ends at none, and may peak lower than an earlier one.

    "further_cycles": [
      {
        "loading": [{"load_kn": 1000, "min_hold_seconds": 1800}],
        "unloading": [{"load_kn": 0, "min_hold_seconds": 3600}]
      }
    ]

Stages are numbered straight through, and each row and the prompt's `target` have a `cycle`.
Settlement and its limit count from the test's one zero reading.

A cycle's no-load stage is a rest while another cycle is still to come. It ends and is reopened by
the same rules as a loading stage. **A stop of any cause gives up every later cycle,** and the no-load
stage of the cycle that's called for becomes the test's last.

A report's `cycles` lists each cycle whose no-load stage has a row. A cycle's actions are those after
the previous cycle last ended, through the one that ends it.

| Field | What it is |
|-|-|
| `cycle` | Its number, from 1 |
| `max_load_kn` | The greatest load read in its actions |
| `max_settlement_mm` | As above, over just its rows and actions |
| `residual_settlement_mm` | That of its no-load row |
| `rebound_mm` | Its maximum less its residual |
| `added_residual_mm` | Its residual less the previous cycle's, or less 0 for cycle 1. It may be negative |

These use the gauges still in use, so a later drop can change them.

## Changing the settlement limit

While a test is under way, its engineer may set any settlement limit that a plan could have. It's in
force at once, through every cycle, until it's changed again. The prompt and the report show it as
`stop_at_settlement_mm`, and the plan still reads as it was written.

A change goes on the record as a `limit_change` action, with a `limit_changed` departure that has
`from_mm` and `to_mm`. It isn't a reading, so it neither restarts a hold nor completes one.

**Lowering the limit to where the pile already is, or less, stops the test at once.** Raising it
never undoes a stop, so more has to be allowed before the pile reaches the old limit.

## A pile that goes on plunging

After a stop, a pile that's past its settlement limit isn't held under load while it goes on sinking.
If a reading is on target, and at least half of the gauges are deeper than at the table's last row by
more than the gauge tolerance, it records `limit_reached` again, and more load comes off.

## Confirming the last reading

In a test's last stage, a reading at which the gauges disagree needs confirming. It's confirmed if
each gauge in use is within the gauge tolerance of its own settlement at that hold's previous
reading, so a pile that has really tilted can finish. An unconfirmed reading is recorded, but can't
finish the test. While it's the hold's latest and the gauges still disagree, the task is
`check_gauges`, and `waiting_for` includes `gauge_agreement`.

**A slip that's repeated, or that's within the tolerance, is believed.**

## What's proved

The proofs rely on the server's clock, and on the library's sign-in, request parsing and store. All
the rules below share these gaps:

- A request that panics, or is refused for lack of memory or disk, saves nothing, even if it's a stop.
- The prompt's `task` and target load are proved. Its `message`, which people read, is only tested.
- The rules go by the saved plan, crew and engineer. It's only tested that the plan is saved as it
  was sent, that adding or removing a technician takes effect, and that the engineer never changes.
- That each `GET` route sends the answer that was worked out for it is only tested.

**Each action,** for every plan. These are claims in src/session.stet and src/prompt.stet, in the
terms of src/terms/. To them, a loading stage is one
with more load than the stage before, and a cycle ends at a stage with none.

- The target load only rises to the next stage, at a reading that's on target, that comes at least
  the minimum hold after the hold began, and at which all the gauges agree and each has slowed below
  the set rate. Within a stage, a reading that's on target starts or extends a hold, and one that's
  off target ends it.
- Another cycle only begins once the pile has rested at no load for the minimum hold, with its gauges
  agreeing and slow, and never after a stop.
- Until a reading shows that pumping has begun, the next load is only called for while the latest
  reading's rate is below the set rate. A reading that isn't so slow reopens the finished stage, whose
  hold has to start afresh, or stops the test if it's at a limit. Nothing else takes a test back a
  stage, not even movement that a reset shows. A test that an older build left between stages is
  only covered from its next reading.
- Until pumping begins, the task after a finished stage or rest is to add load just when the gauges
  agree and each is where the latest reading left it. If they agree but a reset has shown one to have
  moved, it's to read them.
- A gauge's settlement changes by exactly what its dial moved. A reset counts what the dial moved up
  to `before_mm`, adds nothing for the jump to `after_mm`, and leaves the other gauges alone. A test
  starts with the plan's gauges, a drop removes just the one that it names, and a stop changes none.
- After any action that leaves the load or the settlement at or past a stopping limit, the test is
  stopped and out of any loading stage, and the target hasn't risen. Settlement is at its limit when
  the mean of the gauges is, or at least half of them are. A stop by hand stops a test too, and no stop
  is undone. Every stop, and every limit that's newly reached, even after a stop, sets the target to
  no load, or to less than both the old target and the last load read.
- In a stopped test, a reading that's on target for a stage with load newly reaches the settlement
  limit if it's at that limit, and at least half of the gauges are deeper than at the table's last row
  by more than the gauge tolerance. No reading leaves such a pile holding that stage.
- Apart from a stop or a newly reached limit, a stage is only cut short or skipped while unloading,
  once the load has fallen too low to be on target for it.
- A change of limit sets the settlement limit to its figure, and no other action moves it. That's the
  limit which stops a test, and which the prompt and the report show. Unless the change stops the test
  or newly reaches the limit, it leaves the stage, the hold, the gauges and the rows as they were.
- Once unloading begins, the target doesn't rise until that cycle's rest ends, and after a stop it
  never does. The prompt shows that target, and its task is never to pump while unloading, or while
  the gauges disagree. It's to let the jack down whenever the last load read is above the target by
  more than the tolerance, and otherwise to check the gauges whenever they disagree in a rest.
- A test only finishes at a reading that completes its last stage, and at which the gauges agree or
  are confirmed. A lone gauge always counts as agreeing. That the prompt asks for unconfirmed gauges
  to be checked is only tested.
- An action yields every departure that it shows or causes, of all twelve kinds and with their
  figures, and no others. A stage that ends without its full hold is one of them, and so is each
  stage of a later cycle, at just the action that first stops the test. Lateness is measured from
  the plan's next reading time, or the end of the minimum hold if that's sooner, for any date from
  1970 to 9999. The departures' order, that none is listed twice, and which gauges are said to
  disagree, are only tested.

**What's saved.** These are in src/state.stet, src/saving.stet, src/field.stet and src/main.stet, in the terms of
src/terms/storage.stet and src/terms/limit_changes.stet.

- A saved test only changes by one action at a time, and each keeps the rules above.
- Each action adds one entry to the record, with its departures, time, stage, load and settlement.
  No entry is added in any other way or rewritten, and one is only deleted with its test.
- Each of the six routes at the pile saves the action that it was sent, on the test in the path and
  under the caller's name. The reply that it makes then has the departures and the prompt for what
  was saved. What a retry is sent is only tested.
- Every stop, and every action that newly reaches a limit, asks to use the store's reserve of room.
  That doesn't prove that it's saved: see what's only tested, below.
- While a test is under way, any of the crew may read, reset or drop its gauges, or stop it, and the
  engineer may change the limit. They have to name the right gauges, and can't drop the last one. A
  record of 10,000 entries takes no more actions, but it's never that long while a test is loading.
- Only a test's crew can change it, and only its engineer can change its settlement limit, choose the
  crew or delete it.
- The settlement limit in force is that of the last change on the record, or the plan's if there's
  none. That's true of an empty store, and every write keeps it true. That a test saved by an older
  build opens with its plan's limit is only tested.

**Who sees what.** These are in src/access.stet and src/privacy.stet.

- No route can look inside a test, its entries or its crew's names, except for one of that test's
  crew. Being on another of the same engineer's tests isn't enough.
- An outsider's well-formed request gets the same 404 from every route under `/tests/:id`, whether or
  not the test exists. It's never in their list, and its title, plan and session make no difference
  to that list or to what they read of other tests. These cover the functions that the handlers
  call, which src/privacy.stet lists by hand.
- That the number of a hidden test's entries or crew makes no difference to other replies is only
  tested, by running the server with and without the test. So is that a removed technician can't
  replay an old reply. Nothing checks how long a reply takes.

**The report.** These are claims in src/report.stet and src/results.stet.

- The maximum is never less than any row's settlement, nor than the mean after any action at which
  the gauges still in use agreed, and it's always one of those. A finished test's rebound is exactly
  that maximum less its residual settlement, which is the last row's, and is never negative. The
  report is worked out from the whole record, in order. That the rows are right is only tested.
- There's a cycle for each no-load row, in order. Its residual is that row's settlement, and its
  added residual is that less the previous one's. Its rebound is exactly its maximum less its
  residual, and is never negative, and its maximum is at least each of its rows'. The rest of the
  rule for that maximum, its greatest load, and which actions and rows are its own, are only tested.

## What's only tested

- That a stage does end once it may, which unloading stage a stop or a later limit goes to, the rest
  of the prompt, and the table's rows, including that a reopened stage has none. src/trials.tests
  runs random sessions of random plans, of one to ten cycles, beside a plain model. After each action
  it compares the departures, every figure of the prompt and the whole report.
- Paging, the wording of refusals, and that a test under way can't be deleted.
- That a retry saves nothing, and has its first departures and the current prompt.
- Requests that race, crashes, power cuts and a failing disk.
- That a test can be stopped, unloaded and finished when 128 MB is full. slow/largest-stops-at-128mb.sh does
  that to the largest tests allowed, in their longest holds, while others read them.
- That a stop by hand, or either limit, is saved on a nearly full disk, even after an earlier
  stop. That disk is a simulated one.

A plan's validity and the quotas are checked as the server runs.
