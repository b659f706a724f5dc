# Reviews

## 2027-01-08, at 1e1b970

Tried on the built server: the edges of a limit change's body; odd names, reasons and numbers;
outsiders, repeats, races and a kill during writes; 150 random sessions at once, with settlement,
stops and the maximum worked out separately; the data of four earlier builds; and holds of nearly
10,000 readings, with ample and with little memory. A full disk and a changed clock weren't tried.
No bug was found in changing the limit.

### Bugs, worst first

**1. When memory is full, a test in a long hold can't be stopped.**

- Input: start a test of example-plan.json, and give it 2,160 readings of 100 bar and 1 mm, as many
  as one every 10 seconds for six hours. Restart with `STET_MEMORY=32M`. Have other members plan tests
  with crews of 49 until one gets 507, which took about 1,690. Then read 100 bar and 30 mm in the first
  test, and `POST /tests/:id/stop`.
- Right answer: either stops the test. SPEC.md says that crossing a limit always does. README.md says
  that 32 MB is enough, and said that a test can be stopped and unloaded when memory is full.
- What it did: both got 503 `unavailable`, "the service is low on memory right now", again 30 seconds
  later, and again after a restart. The prompt either said "Hold 100.0 bar (500.0 kN)" or got 503 too.
  A restart with more memory cleared it. A hold of 1,000 readings could be stopped, and one of 1,500
  couldn't. With 64 MB, one of 4,900 readings on 8 gauges couldn't. `POST /login` got 503 at both
  sizes, so someone with no token can't stop any test then.

**2. Someone who signs up with an email address can never be put on a crew.**

- Input: `POST /join` with the name `bob@example.com`, which succeeds, as does logging in. A test's
  engineer then sends `POST /tests/:id/crew` with `{"name": "bob@example.com"}`.
- Right answer: 204, since NOTES.md says that an engineer may add any member. If such a name isn't
  wanted, the sign-up should be refused.
- What it did: 400 `unknown_member`, "nobody has that name", and Bob gets 404 for the test. `bob@site`
  fails too. `bob`, `@bob` and `Bob  Smith` work.

**3. The largest test doesn't fit in 32 MB, even alone on the server.**

- Input: with `STET_MEMORY=32M`, take a test of 8 gauges to an unloading stage with a long minimum
  hold by stopping it, and give it 9,899 readings on target, one at a time.
- Right answer: 200 for each, and for the report. A record may have 10,000 entries, and README.md
  says that 32 MB is enough.
- What it did: from reading 8,202, about one in seven got 507 `over_memory`. From 8,500 the report
  always did, even after a restart, until a new hold began. With 40-byte gauge names and idempotency
  keys, refusals began at about 6,400. With 4 gauges, or with ample memory, nothing was refused.

### For the owner to decide

These look deliberate, but could hurt. They use TICKET.md's plan and terms.

1. **Should a stopped pile that goes on plunging be unloaded further?** Go through stage 1, and read
   200 bar, 25 mm, and then 100 bar, 100 mm. The task is to hold 500 kN, with no departure. Lowering the
   limit to 10 leaves it at `hold` too.
2. **Should a lowered limit count an earlier peak?** Cycle 1 reaches 20 mm at 1,000 kN, and rests at 8.
   Change the limit to 10. The crew is told to pump to 1,000 kN again, with no warning.
3. **Should movement that resets show withdraw the next load?** Go through stage 1, and reset each
   gauge from 9 to 0. The pile has sunk 8 mm at once, and the task is `add_load`. So it is after
   reading 104.1 bar, 9 mm, which counts as pumping, and then 100 bar, 20 mm.
4. **Should lost pressure withdraw it?** Go through stage 1, and read 80 or even 0 bar, 1 mm. The task
   is to pump to 200 bar. An earlier ticket allows that, but rule 5 in NOTES.md reads as forbidding it.
5. **Should a slip that ends a test need confirming?** A mistyped limit at or below the pile's
   settlement stops it for good. So does 220 on one dial of four, or a reset from 24 to 0 that's sent
   twice without a key, which adds 24 mm to that gauge.
6. **Should a lone gauge's last reading need confirming?** After a stop at 25 mm, with three gauges
   dropped, 220 for 22 finishes the test, with a residual and maximum of 220 and a rebound of 0.
7. **Should dials that run backward be noticed?** 100 bar, -30 mm, held, calls for the next load with
   no departure, and such dials never reach the limit.
8. **Should a row's rate leave out a dropped gauge?** After 220 is typed for 1 and that gauge is
   dropped, the row's settlement is 1 mm, but its rate is still over 700,000 mm an hour.
9. **Should a plan that asks for over 5,000 readings be refused?** The example plan with a reading
   every 5 seconds is accepted, though the 5,000th entry would stop it in its six-hour hold.
10. **Should a stranger be able to spoil a retry?** Anyone can add a member to a crew and remove them.
    That member's retry on their own test then gets 409 `already_done`, and not the first reply that
    NOTES.md promises. Nothing is saved twice.

## 2027-01-08, a second review, at fcdd0f1

**No new bug was found.** The code hasn't changed, so the three above are still open.

Tried on the built server:

- 600 random plans at the edges of calibration, tolerance and stopping load. The 315 valid ones
  finished with no departure at the pressures that the prompt gave, and the rest were refused.
- Odd gauge names, keys and cursors, repeated JSON fields, removing technicians with odd names, logging
  out, both quotas, a delete that races a start, and 60 additions to a crew at once.
- A record of 10,000 entries, nearly all departures: paging it, deleting it, and stopping another test
  while 60 callers read it. No reading took over 0.04 seconds, and the data stayed near 125 MB.
- Data files cut short, altered, missing, linked or replaced while in use, a second server on the same
  folder, and a limit on file size. Only question 18's case lost a write that had been acknowledged.

Tried only in simulation: a changed clock, and a nearly full disk. That disk still saved stops after a
restart and in ten long holds, and took a login, a removal and a deletion.

### For the owner to decide

These follow a written rule or look deliberate, but could hurt. They use TICKET.md's plan and terms,
unless they name the example plan, and are numbered on from those above.

11. **Should a retry say to pump after a stop?** A technician's keyed reading completes stage 1, and
    its reply is lost. The engineer stops the test. The retry gets 200, "Pump up to 200.0 bar", with
    `is_stopped` false. Only the header `x-already-done`, which README.md doesn't mention, shows that
    it's old. NOTES.md promises the first reply, but its rule 4 says that nobody is told to add load
    after a stop. Both can't hold here. `GET /tests/:id/prompt` is right.
12. **Should a jump in the clock end a hold?** In the example plan, read 100 bar, 1 mm. Two minutes
    later, set the clock forward an hour, and read 1.2 mm. The task is `add_load`, though the hold is
    28 minutes short and the pile is sinking 6 mm an hour, against a set rate of 0.25. The row says
    3,720 seconds and 0.193 mm an hour. NOTES.md warns of the shorter hold, but not of the lower rate.
13. **Should a session say that its time is standing still?** Read once with the clock ten days fast,
    and then correct it. Three hours later, the example plan's 30-minute hold still waits, with no
    reading due and no warning. A stop works, but the test can't finish or be deleted until the clock
    catches up, and each entry gets the same wrong time.
14. **Should a plunging pile be pumped back up?** Go through stage 1, and read 200 bar, 3 mm, and then
    150 bar, 20 mm. The task is to restore 200 bar, as it would be for a leaking jack.
15. **Should a reading that arrives after a reset be believed?** Go through stage 1, and read 200 bar,
    5 mm. A second such reading never arrives, every gauge is reset from 5 to 0, and that reading is
    then retried under its key, which README.md calls safe. It counts as 10 mm, with no departure.
    The next reading is 5 mm again, but the maximum stays at 10. At 13 mm, the same thing stops the test.
16. **Should a finished test let a gauge be dropped?** Go through stage 1, and read 200 bar, 25 mm, and
    100 bar, 24 mm. Give that again with north at 240, and then 0 bar, 22 mm, held. The slip is recorded
    as `gauges_disagree`, but its prompt only says to let the jack down. The rebound is 56 mm and not 3,
    for good, since a drop then gets 409 `finished`. A gauge that sticks in the last stage confirms
    itself too: north at 25 and the others at 22, held, finish with a rebound of 2.25.
17. **Should two stops at once go down two stages?** Go through stage 1, and read 200 bar, 3 mm. The
    engineer and a technician stop together. One is told 100 bar and the other 0, and the 500 kN stage
    is cut short before anyone has touched the jack.
18. **Should the crew be told when a restart loses writes?** Stop a test at 30 mm, kill the server, and
    cut 100 bytes off the journal's last write, as a bad copy might. It starts, and the prompt is back
    to "Hold 100.0 bar". Only the log says so. After a clean shutdown, it refuses such a file.
19. **Should a refused reading leave the call for load standing?** Go through stage 1, and nearly fill
    the disk. 100 bar, 20 mm gets 507, and the task is still `add_load`. README.md tells the crew to
    watch the limits then, but not the rate.
20. **Should a small fault in the body keep a test from stopping?** 100.05 bar at 30 mm gets 400, and
    so does a stop whose reason is 167 Chinese characters, which is over 500 bytes.
21. **Should a reading just before the minimum hold ends count as on time?** In the example plan, read
    10 seconds early at 29:50, with the pile still moving, and next at 40:00. The record says that a
    reading was 600 seconds late. The prompt did ask again for 30:00, but NOTES.md says that a reading
    within the grace, early or late, is on time.
