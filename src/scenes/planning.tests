// Planning a test, and deleting it.
import server/scenarios { Reply, wait }
import ./kit { Pile, sign_up, with_server }
import ./plans { DraftCycle, cycle, cyclic, long_cycle }

with scenarios

fn ids_on(page: Reply) -> List<Text> {
  List.filled_by(page.int_at("tests.size"), i => page.text_at("tests.{i}.id"))
}

test "a plan is checked, and only its engineer can read it back" {
  with_server(() => {
    ann = sign_up("ann")
    var overloaded = plans.sample()
    overloaded.limits.stop_at_load_kn = 1400
    refused = ann.post("/tests", overloaded.body())
    expect refused.status() == 400 and refused.contains("below the stopping load")

    pile = Pile.planned(plans.sample(), by: ann)
    expect pile.plan().json_at("plan.loading.2.load_kn") == "1500.0"
    expect pile.used_by(sign_up("bo")).plan().status() == 404
  })
}

test "further cycles obey the rules for stages, and are limited in number" {
  with_server(() => {
    ann = sign_up("ann")
    refusals: List<(List<DraftCycle>, Text)> = [
      ([cycle([1000], [500])], "no load"),
      ([cycle([40, 1000], [0])], "raise the load"),
      ([long_cycle(1), cycle([1000, 1580], [0])], "below the stopping load"),
      ([cycle([500], [750, 0])], "lower the load"),
      ([cycle([], [0])], "1 to 50 stages"),
      (List.filled(10, long_cycle(1)), "at most 9 cycles"),
      ([long_cycle(31), long_cycle(31), long_cycle(32)], "at most 100 stages"),
    ]

    for (further, reason) in refusals {
      refused = ann.post("/tests", cyclic(further).body())
      expect refused.status() == 400 and refused.text_at("error") == "bad_request"
      expect refused.contains(reason)
    }

    for further in [List.filled(9, long_cycle(1)), List.filled(3, long_cycle(31))] {
      id = ann.post("/tests", cyclic(further).body()).text_at("id")
      expect ann.get("/tests/{id}").int_at("plan.further_cycles.size") == further.size
    }

    expect ann.post("/tests", cyclic([]).body()).json_at("plan")
      == ann.post("/tests", cyclic(none).body()).json_at("plan")
  })
}

test "a plan is refused for the first rule that it breaks, whichever cycle breaks it" {
  with_server(() => {
    // The first cycle is too near the stopping load, and the second's step is too small.
    var draft = cyclic([cycle([40], [0])])
    draft.limits.stop_at_load_kn = 1000
    refused = sign_up("ann").post("/tests", draft.body())
    expect refused.contains("raise the load") and not refused.contains("stopping load")
  })
}

test "a test can't be deleted until its pile is unloaded" {
  with_server(() => {
    pile = Pile.started(plans.sample())
    expect pile.delete().status() == 409
    pile.stop()
    expect pile.delete().status() == 409

    pile.read(0, "0")
    wait(20m)
    pile.read(0, "0")
    expect pile.delete().status() == 204
    expect pile.plan().status() == 404 and pile.client.get("/tests").int_at("tests.size") == 0
  })
}

test "an engineer has at most 200 tests, which are listed in pages" {
  with_server(() => {
    (ann, body) = (sign_up("ann"), plans.two_cycles().body())
    ids = List.filled_by(200, _ => ann.post("/tests", body).text_at("id"))
    refused = ann.post("/tests", body)
    expect refused.status() == 409 and refused.text_at("error") == "conflict"
    expect refused.text_at("message") == "You have too many tests."

    var listed = List<Text>(), cursor = ""
    for number in 1..=4 {
      page = ann.get("/tests?from={cursor}")
      expect ids_on(page).size == 50 and (page.json_at("next") == "null") == (number == 4)
      listed += ids_on(page)
      if number < 4 { cursor = page.text_at("next") }
    }

    expect listed.sorted() == ids.sorted()
    expect ids_on(ann.get("/tests?limit=200")) == listed
    for limit in [0, 201] {
      odd = ann.get("/tests?limit={limit}")
      expect odd.status() == 400 and odd.text_at("error") == "bad_request"
    }

    expect ann.delete("/tests/{ids[0]}").status() == 204
    expect ann.post("/tests", body).status() == 201
  })
}
