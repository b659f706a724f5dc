// Planning a test, and deleting it.
import server/scenarios { wait }
import ./kit { Pile, sign_up, with_server }
import ./plans { DraftCycle, cycle, cyclic, long_cycle }

with scenarios

test "a plan is checked, and only its engineer can read it back" {
  with_server(() => {
    ann = sign_up("ann")
    var overloaded = plans.sample()
    overloaded.limits.stop_at_load_kn = 1400
    refused = ann.post("/tests", overloaded.body())
    expect refused.status() == 400 and refused.contains("below the stopping load")

    pile = Pile.planned(plans.sample(), by: ann)
    expect pile.plan().json_at("plan.loading.2.load_kn") == "1500.0"
    expect pile.used_by(sign_up("bo")).plan().status() == 404
  })
}

test "further cycles obey the rules for stages, and are limited in number" {
  with_server(() => {
    ann = sign_up("ann")
    refusals: List<(List<DraftCycle>, Text)> = [
      ([cycle([1000], [500])], "no load"),
      ([cycle([40, 1000], [0])], "raise the load"),
      ([long_cycle(1), cycle([1000, 1580], [0])], "below the stopping load"),
      ([cycle([500], [750, 0])], "lower the load"),
      ([cycle([], [0])], "1 to 50 stages"),
      (List.filled(10, long_cycle(1)), "at most 9 cycles"),
      ([long_cycle(31), long_cycle(31), long_cycle(32)], "at most 100 stages"),
    ]

    for (further, reason) in refusals {
      refused = ann.post("/tests", cyclic(further).body())
      expect refused.status() == 400 and refused.text_at("error") == "bad_request"
      expect refused.contains(reason)
    }

    for further in [List.filled(9, long_cycle(1)), List.filled(3, long_cycle(31))] {
      id = ann.post("/tests", cyclic(further).body()).text_at("id")
      expect ann.get("/tests/{id}").int_at("plan.further_cycles.size") == further.size
    }

    expect ann.post("/tests", cyclic([]).body()).json_at("plan")
      == ann.post("/tests", cyclic(none).body()).json_at("plan")
  })
}

test "a test can't be deleted until its pile is unloaded" {
  with_server(() => {
    pile = Pile.started(plans.sample())
    expect pile.delete().status() == 409
    pile.stop()
    expect pile.delete().status() == 409

    pile.read(0, "0")
    wait(20m)
    pile.read(0, "0")
    expect pile.delete().status() == 204
    expect pile.plan().status() == 404 and pile.client.get("/tests").int_at("tests.size") == 0
  })
}
