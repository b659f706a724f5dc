# Reviews

## 2027-01-08, at 1e1b970

Tried on the built server: the edges of a limit change's body; odd names, reasons and numbers;
outsiders, repeats, races and a kill during writes; 150 random sessions at once, with settlement,
stops and the maximum worked out separately; the data of four earlier builds; and holds of nearly
10,000 readings, with ample and with little memory. A full disk and a changed clock weren't tried.
No bug was found in changing the limit.

### Bugs, worst first

**1. When memory is full, a test in a long hold can't be stopped.**

- Input: start a test of example-plan.json, and give it 2,160 readings of 100 bar and 1 mm, as many
  as one every 10 seconds for six hours. Restart with `STET_MEMORY=32M`. Have other members plan tests
  with crews of 49 until one gets 507, which took about 1,690. Then read 100 bar and 30 mm in the first
  test, and `POST /tests/:id/stop`.
- Right answer: either stops the test. SPEC.md says that crossing a limit always does. README.md says
  that 32 MB is enough, and said that a test can be stopped and unloaded when memory is full.
- What it did: both got 503 `unavailable`, "the service is low on memory right now", again 30 seconds
  later, and again after a restart. The prompt either said "Hold 100.0 bar (500.0 kN)" or got 503 too.
  A restart with more memory cleared it. A hold of 1,000 readings could be stopped, and one of 1,500
  couldn't. With 64 MB, one of 4,900 readings on 8 gauges couldn't. `POST /login` got 503 at both
  sizes, so someone with no token can't stop any test then.

**2. Someone who signs up with an email address can never be put on a crew.**

- Input: `POST /join` with the name `bob@example.com`, which succeeds, as does logging in. A test's
  engineer then sends `POST /tests/:id/crew` with `{"name": "bob@example.com"}`.
- Right answer: 204, since NOTES.md says that an engineer may add any member. If such a name isn't
  wanted, the sign-up should be refused.
- What it did: 400 `unknown_member`, "nobody has that name", and Bob gets 404 for the test. `bob@site`
  fails too. `bob`, `@bob` and `Bob  Smith` work.

**3. The largest test doesn't fit in 32 MB, even alone on the server.**

- Input: with `STET_MEMORY=32M`, take a test of 8 gauges to an unloading stage with a long minimum
  hold by stopping it, and give it 9,899 readings on target, one at a time.
- Right answer: 200 for each, and for the report. A record may have 10,000 entries, and README.md
  says that 32 MB is enough.
- What it did: from reading 8,202, about one in seven got 507 `over_memory`. From 8,500 the report
  always did, even after a restart, until a new hold began. With 40-byte gauge names and idempotency
  keys, refusals began at about 6,400. With 4 gauges, or with ample memory, nothing was refused.

### For the owner to decide

These look deliberate, but could hurt. They use TICKET.md's plan and terms.

1. **Should a stopped pile that goes on plunging be unloaded further?** Go through stage 1, and read
   200 bar, 25 mm, and then 100 bar, 100 mm. The task is to hold 500 kN, with no departure. Lowering the
   limit to 10 leaves it at `hold` too.
2. **Should a lowered limit count an earlier peak?** Cycle 1 reaches 20 mm at 1,000 kN, and rests at 8.
   Change the limit to 10. The crew is told to pump to 1,000 kN again, with no warning.
3. **Should movement that resets show withdraw the next load?** Go through stage 1, and reset each
   gauge from 9 to 0. The pile has sunk 8 mm at once, and the task is `add_load`. So it is after
   reading 104.1 bar, 9 mm, which counts as pumping, and then 100 bar, 20 mm.
4. **Should lost pressure withdraw it?** Go through stage 1, and read 80 or even 0 bar, 1 mm. The task
   is to pump to 200 bar. An earlier ticket allows that, but rule 5 in NOTES.md reads as forbidding it.
5. **Should a slip that ends a test need confirming?** A mistyped limit at or below the pile's
   settlement stops it for good. So does 220 on one dial of four, or a reset from 24 to 0 that's sent
   twice without a key, which adds 24 mm to that gauge.
6. **Should a lone gauge's last reading need confirming?** After a stop at 25 mm, with three gauges
   dropped, 220 for 22 finishes the test, with a residual and maximum of 220 and a rebound of 0.
7. **Should dials that run backward be noticed?** 100 bar, -30 mm, held, calls for the next load with
   no departure, and such dials never reach the limit.
8. **Should a row's rate leave out a dropped gauge?** After 220 is typed for 1 and that gauge is
   dropped, the row's settlement is 1 mm, but its rate is still over 700,000 mm an hour.
9. **Should a plan that asks for over 5,000 readings be refused?** The example plan with a reading
   every 5 seconds is accepted, though the 5,000th entry would stop it in its six-hour hold.
10. **Should a stranger be able to spoil a retry?** Anyone can add a member to a crew and remove them.
    That member's retry on their own test then gets 409 `already_done`, and not the first reply that
    NOTES.md promises. Nothing is saved twice.
