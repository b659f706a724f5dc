# Loading a Test Pile

Before a bridge is built, a trial foundation pile is pushed down with a jack while gauges measure how
far it sinks. This HTTP service takes a crew through that test. The engineer plans the load stages,
reading times and limits. The service prompts the technician, notices drifting pressure and
disagreeing gauges, and decides from each reading whether to hold, add load or unload. It produces a
table of load against settlement, the rebound, and a record of every departure from the plan.

A crew should read the [warnings](#warnings) before a real test. NOTES.md has the rules in detail.

## Running a test

Build the server and start it:

    stet build
    tmp/main

It listens on `HOST`:`PORT` (127.0.0.1:8080), keeps its data in the folder `DATA` (data), and needs at
least 128 MB of memory.

In another shell, this signs up, plans a test, and takes the pile to 500 kN, to 1,000 kN and back to
no load. Each hold lasts a second here, while example-plan.json has realistic times.

    field() { python3 -c "import json, sys; print(json.load(sys.stdin)['$1'])"; }
    token=$(curl -s 127.0.0.1:8080/join --json '{"name": "ann", "password": "a long password"}' | field token)
    api() { route=$1; shift; curl -s "127.0.0.1:8080$route" -H "Authorization: Bearer $token" "$@"; }

    id=$(api /tests --json '{"title": "A first try", "plan": {
      "gauges": ["a", "b"],
      "jack_kn_per_bar": 5,
      "loading": [{"load_kn": 500, "min_hold_seconds": 1}, {"load_kn": 1000, "min_hold_seconds": 1}],
      "unloading": [{"load_kn": 0, "min_hold_seconds": 1}],
      "readings": {"at_seconds": [], "then_every_seconds": 600, "grace_seconds": 30},
      "limits": {"settled_mm_per_hour": 0.25, "rate_window_seconds": 1, "load_tolerance_kn": 20,
        "gauge_tolerance_mm": 1, "stop_at_settlement_mm": 25, "stop_at_load_kn": 1600}}}' | field id)

    act() { api /tests/$id/$1 --json "$2" > /dev/null; api /tests/$id/prompt | field message; }
    reading() { act readings "{\"pressure_bar\": $1, \"dials_mm\": {\"a\": $2, \"b\": $2}}"; }

    act start '{"dials_mm": {"a": 0, "b": 0}}'
    reading 100 1.2; sleep 2; reading 100 1.2
    reading 200 3.5; sleep 2; reading 200 3.5
    reading 0 1; sleep 2; reading 0 1

    api /tests/$id/report | python3 -c "
    import json, sys
    report = json.load(sys.stdin)
    for row in report['rows']: print(row['load_kn'], 'kN:', row['settlement_mm'], 'mm')
    print('Rebound:', report['rebound_mm'], 'mm')"

It prints the prompt after each action, and then the table and the rebound:

    Pump up to 100.0 bar (500.0 kN), then take a reading.
    Hold 100.0 bar (500.0 kN) until the next reading is due.
    Pump up to 200.0 bar (1000.0 kN), then take a reading.
    Hold 200.0 bar (1000.0 kN) until the next reading is due.
    Let the jack down to 0.0 bar (0.0 kN), then take a reading.
    Hold 0.0 bar (0.0 kN) until the next reading is due.
    The test is finished.
    500.0 kN: 1.2 mm
    1000.0 kN: 3.5 mm
    0.0 kN: 1.0 mm
    Rebound: 2.5 mm

To load the pile again after a rest, give the plan a list of `further_cycles`, each with its own
`loading` and `unloading`. The report gives each cycle's figures.

## Warnings

### Before the test
- **Run it on a trusted network.** Anyone who can reach it can sign up, use up its disk, and put any
  member on a crew.
- **Nobody checks who owns a name, even an email address.** Before you add someone to a crew, ask
  them what name they signed up with.
- **Sign in beforehand.** A login needs several MB, and may be refused while memory is short.
- **Memory limits how many people it holds,** since it keeps enough free to stop the largest test.
  128 MB holds 1,000 members and 80,000 seats on crews, of which each test's engineer has one. Each
  further MB holds 20 more members and 1,000 more seats. Past that, a sign-up, a new test or a new
  technician gets 507. `STET_MEMORY` sets the limit, which is otherwise the container's or the
  machine's. If an earlier build has stored more than that, raise the limit to fit it.
- **Back up the data before an upgrade.** It opens the data of any earlier build, but that build may
  not open it again. Tests and their records are in Stet's disk tables, which are experimental.

### At the pile
- **Whenever writes are refused, watch the limits yourselves,** and unload at one without waiting for
  the service, whose prompt won't change. A nearly full disk still saves a stop or a newly reached
  limit from a small reserve, but no other reading or change of limit. Nothing is saved once that's
  gone, or if the disk fails.
- **Each dial has to rise as the pile sinks.** Dials that run backward never reach the settlement
  limit.
- **Never retry a reading that may not have arrived once a gauge has been reset.** It would count
  against the new dial.
- **Don't set the server's clock forward.** That lowers the rate, as well as shortening the hold.
- **A stop of any cause is final, and gives up every later cycle.** Two stops that are sent at once
  take the load down two stages.
- **Lowering the settlement limit to where the pile already is, or less, stops the test at once.**
  Raising it never undoes a stop, so allow more before the pile reaches the old limit.

### In the report
- **A mistyped dial in a row can set the maximum and the rebound,** as when 220 for 22 reaches the
  limit and ends a stage. Dropping that gauge before the test finishes takes it out of both.
- **A slip at the last reading is believed if it's repeated, or is within the gauge tolerance.** A
  lone gauge's last reading is always believed.
- **A peak between rows is left out of the maximum if the gauges disagreed at it.**
- **A row's rate still counts a gauge that's dropped later,** though its settlement doesn't.
- **One mistyped pressure can set a cycle's `max_load_kn`.**

## Routes

| Route | Body | What it does |
|-|-|-|
| `POST /join`, `POST /login` | `name`, `password` | Returns a `token`, which `POST /logout` ends |
| `POST /tests` | as in example-plan.json | Plans a test, with the caller as its engineer |
| `GET /tests`, `GET /tests/:id` | | Lists the caller's tests, or shows one test's plan |
| `DELETE /tests/:id` | | Deletes a test that isn't under way (engineer only) |
| `GET /tests/:id/crew` | | Lists the engineer and the technicians |
| `POST /tests/:id/crew` | `name` | Adds a technician (engineer only) |
| `DELETE /tests/:id/crew/:name` | | Removes one (engineer only) |
| `GET /tests/:id/prompt` | | Says what to do now, and when the next reading is due |
| `POST /tests/:id/start` | `dials_mm` | Takes the zero reading |
| `POST /tests/:id/readings` | `pressure_bar`, `dials_mm` | Takes a reading, and moves on if it completes the stage |
| `POST /tests/:id/gauge-resets` | `gauge`, `before_mm`, `after_mm` | Records a dial just before and after it was reset |
| `POST /tests/:id/gauge-drops` | `gauge`, `reason` | Gives up on a faulty gauge |
| `POST /tests/:id/stop` | `reason` | Starts unloading, or takes it down another stage |
| `POST /tests/:id/settlement-limit` | `stop_at_settlement_mm`, `reason` | Changes the limit during a test (engineer only) |
| `GET /tests/:id/report` | | Gives the table, the maximum, the rebound and each cycle's figures |
| `GET /tests/:id/record` | | Lists every action, with who took it and when |
| `GET /tests/:id/departures` | | Lists just the actions that depart from the plan |
| `GET /healthz` | | Answers 200, and needs no token |

Millimetres may have three decimal places, and kN and bar one. Each action at the pile returns the
next `prompt`, and the `departures` that it showed or caused. A write that's sent with an
`Idempotency-Key` header is only saved once if it's retried, but see the warning about resets. Lists
come in pages, so pass a page's `next` as `?from=`. An error has an `error` code and a `message`.

## What's proved

These hold for every plan and every action. src/terms/rules.stet leads to the exact wording of those
about an action.

- **Loading.** The target only rises one stage at a time, at a reading that's on target after an
  unbroken minimum hold, with every gauge agreeing and slower than the set rate. Another cycle needs
  such a rest at no load. Until pumping begins, a reading that isn't so slow withdraws the next load,
  and a reset that shows movement asks for the gauges to be read or checked. A test that an older
  build left between stages is only covered from its next reading.
- **Gauges.** A gauge's settlement changes by exactly what its dial moved, and a reset adds nothing
  for the jump. Only a drop removes a gauge.
- **Stopping.** Reaching the load limit or the settlement limit stops the test, as a stop by hand
  does. No stop is undone, and the target never rises after one. Each stop and each newly reached
  limit lowers the target, unless it's already no load. A stopped pile that's read on target while
  plunging past its limit has more load taken off.
- **The prompt.** It shows the true target. Its task is never to pump while unloading or while the
  gauges disagree, and is always to let off a load that's above the target's tolerance.
- **Finishing.** A test only finishes at a reading that completes its last stage, with gauges that
  agree or that the previous reading confirms. Apart from a stop or a new limit, a stage is only cut
  short or skipped once too much load has been let off.
- **The record.** Each route at the pile saves the action that it was sent as one entry, under the
  caller's name, with every departure that it showed or caused and no others. Its first reply matches
  what was saved. A test changes in no other way, and an entry is never rewritten, and only deleted
  with its test.
- **Changes of limit.** The settlement limit in force is the last one on the record, or else the
  plan's. A change leaves the stage and its hold alone, unless it stops the test or newly reaches the
  limit.
- **Access.** Only a test's crew can see inside it or change it, and only its engineer can change its
  limit, choose the crew or delete it. The crew's actions are accepted if they're in turn, name the
  right gauges, leave one in use and fit on the record, which is never full while loading. An
  outsider gets the same 404 whether or not the test exists, from the routes that src/privacy.stet
  lists by hand.
- **The report.** The maximum is the deepest of the table's rows and of the means at which the gauges
  agreed. The rebound of the test, and of each cycle, is exactly its maximum less its residual
  settlement, and is never negative.

The proofs rely on the server's clock, with dates from 1970 to 9999, and on the library's sign-in,
request parsing and store. A request that panics, or is refused for lack of memory or disk, saves
nothing, even if it's a stop. A plan's validity and the quotas are checked as the server runs.

## What's only tested

src/trials.tests runs random sessions beside a plain model, and compares them after each action. It
tests that a stage does end once it may, and which stage a stop goes to. It also covers the table's
rows, each cycle's maximum and greatest load, the order of the departures and that none is repeated,
and which gauges are said to disagree. The rest of the prompt is only tested in this way too,
including the `message` that people read, and the request to check unconfirmed gauges.

src/scenes/ and src/main.tests run the whole server on a simulated machine. They test that a plan is
saved as it was sent, that crew changes take effect and keep the same engineer, and that each `GET`
sends the answer that was worked out. They cover paging, refusals, retries, deletion, races, crashes
and power cuts, and that a nearly full disk saves a stop. They also test that a hidden test's entries
and crew change no outsider's reply, and that a removed technician can't replay an old one. Nothing
checks whether a reply's timing gives a test away.

The scripts in test/ and slow/ run the built server on an older build's data, and on the largest
plans and records. They test that the largest test can be stopped and finished when 128 MB is full.

To check all of this, run `stet prove --thorough` and `stet test --thorough --scripts`. The scripts in
slow/ are run by hand, as their comments say.
