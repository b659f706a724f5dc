# Loading a Test Pile

An HTTP service that takes a crew through the static load test of a foundation pile. The engineer
sets the load stages, reading times and limits. The service prompts the technician, notices drifting
pressure and disagreeing gauges, and decides from each reading whether to hold, add load or unload.
It produces the table of load against settlement, the rebound, and a record of every departure from
the plan. NOTES.md has the rules in detail.

## Running it

    stet build
    tmp/main

It listens on `HOST`:`PORT` (127.0.0.1:8080), and keeps its data in the folder `DATA` (data). In
another shell, sign up, plan a test, zero the gauges and take a reading:

    field() { python3 -c "import json, sys; print(json.load(sys.stdin)['$1'])"; }
    token=$(curl -s 127.0.0.1:8080/join --json '{"name": "ann", "password": "a long password"}' | field token)
    api() { route=$1; shift; curl -s "127.0.0.1:8080$route" -H "Authorization: Bearer $token" "$@"; echo; }

    id=$(api /tests --json @example-plan.json | field id)
    api /tests/$id/start --json '{"dials_mm": {"north": 2, "east": 1.5, "south": 3, "west": 2}}'
    api /tests/$id/readings --json '{"pressure_bar": 100, "dials_mm": {"north": 3.1, "east": 2.7, "south": 4.1, "west": 3}}'
    api /tests/$id/prompt | field message

That ends with "Hold 100.0 bar (500.0 kN) until the next reading is due."

## Routes

| Route | Body | What it does |
|-|-|-|
| `POST /join`, `POST /login` | `name`, `password` | Returns a `token`, which `POST /logout` ends |
| `POST /tests` | as in example-plan.json | Plans a test, with the caller as its engineer |
| `GET /tests`, `GET /tests/:id` | | The caller's tests, and one test's plan |
| `DELETE /tests/:id` | | Deletes a test that isn't under way (engineer only) |
| `GET /tests/:id/crew` | | The engineer and the technicians |
| `POST /tests/:id/crew` | `name` | Adds a technician (engineer only) |
| `DELETE /tests/:id/crew/:name` | | Removes one (engineer only) |
| `GET /tests/:id/prompt` | | What to do now, when the next reading is due, and what the hold is waiting for |
| `POST /tests/:id/start` | `dials_mm` | Takes the zero reading |
| `POST /tests/:id/readings` | `pressure_bar`, `dials_mm` | Takes a reading, and moves on if it completes the stage |
| `POST /tests/:id/gauge-resets` | `gauge`, `before_mm`, `after_mm` | Records what a dial showed just before and after it was reset |
| `POST /tests/:id/gauge-drops` | `gauge`, `reason` | Gives up on a faulty gauge |
| `POST /tests/:id/stop` | `reason` | Starts unloading, or takes it down another stage |
| `GET /tests/:id/report` | | Load against settlement for each stage, the maximum settlement and the rebound |
| `GET /tests/:id/record` | | Every action, with who took it and when |
| `GET /tests/:id/departures` | | Just the entries of the record that depart from the plan |

- A dial rises as the pile sinks. Millimetres may have three decimal places, and kN and bar one.
- Each action at the pile returns the next `prompt`, and the `departures` that it showed or caused.
- A prompt's `task` is `zero_gauges`, `add_load`, `restore_pressure`, `release_load`,
  `check_gauges`, `hold`, `read_gauges` or `done`.
- A departure's `kind` is `reading_overdue`, `load_off_target`, `pressure_drift`, `gauges_disagree`,
  `gauge_reset`, `gauge_dropped`, `limit_reached`, `stopped`, `stage_cut_short` or `stage_skipped`.
- Send an `Idempotency-Key` header with a write, and it's safe to retry when the signal drops.
- Lists come in pages: pass a page's `next` as `?from=`. An error has an `error` code and a `message`.

## The maximum settlement and the rebound

A report's `max_settlement_mm` is null until the test starts. From then on it's the greatest of:

- the settlement of each row of the table;
- the mean settlement after each action on the record at which the gauges agreed, including the zero
  reading, resets and readings that are off target.

That keeps one mistyped dial in the middle of a stage from becoming the maximum, but it also means
that **a peak between rows is left out if the gauges disagreed at it.**

As in the table, only the gauges still in use count, both for the mean and for whether they agreed,
so dropping a gauge can raise or lower the maximum. A mean is rounded to the nearest 0.001 mm, and a
tie goes to the even digit.

`rebound_mm` is the maximum less `residual_settlement_mm`. Both are null until the test has finished.

## What's proved

The first four hold for every plan and every action that a session handles. They're claims on
`Session.apply` in src/session.stet, in the terms of src/terms.stet.

- The target load only rises to the next stage, at a reading that's on target, that comes at least
  the minimum hold after the hold began, and at which all the gauges agree and each has slowed below
  the set rate. A reading that's off target ends the hold.
- A gauge's settlement changes by exactly what its dial moved. A reset counts what the dial moved up
  to `before_mm`, adds nothing for the jump to `after_mm`, and leaves the other gauges alone.
- After any action that leaves the load or the settlement at a stopping limit, the session is
  stopped and past its loading stages, and the target hasn't risen. While it's loading, a session
  accepts every reading that has the right gauges.
- Once unloading begins, the target never rises. The prompt's task is never to pump while unloading,
  or while the gauges disagree.
- The report's maximum is never less than any row's settlement, nor than the mean after any action
  at which the gauges still in use agreed, and it's always one of those. A finished test's rebound
  is exactly that maximum less its residual settlement, which is the last row's, and is never
  negative. These are claims on `for_session` in src/report.stet. That the rows are right, and that
  the route gives it the test's whole record, is only tested.
- Only a test's crew can change it, and only its engineer can choose the crew or delete it. Each
  change to a test adds an entry to its record, and an entry only changes by being deleted with its
  test. These rely on the library's sign-in and store.

## What's only tested

- That a stage does end once it may, and which unloading stage a stop goes to. Random sessions are
  compared with a plain model.
- Reading times, which departures are recorded, the prompt's wording and figures, and the table's
  rows.
- That a test is only shown to its crew. Reading one takes a pass that's proved to go only to its
  crew, but that each route shows nothing else is tested.
- That the routes give a session the right action and time, and save the result. That includes
  requests that race, crashes, power cuts and a failing disk.

A plan's validity and the quotas are checked as the server runs.
