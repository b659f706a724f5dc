// The scenes that try every route at once. The others are in src/scenes/, by subject.
import server/access_test { Customer }
import server/request_search
import server/scenarios { anonymous }
import server/two_worlds
import ./scenes/kit { Pile, limit_body, sign_up, with_server }
import ./scenes/plans { cyclic, long_cycle }

with scenarios

// An engineer and a technician, who have sent a request to each route that's hard to guess.
fn set_up_customer(name: Str) -> Customer {
  (engineer, technician, spare) = (sign_up(name), sign_up("{name}-tech"), sign_up("{name}-spare"))
  plan = plans.sample()
  pile = Pile.started(plan, by: engineer)
  for person in [technician, spare] { pile.add_to_crew(person.name) }

  pile.used_by(technician).read(100, "1")
  pile.used_by(technician).reset("a", from: "1", to: "0")
  pile.act("settlement-limit", limit_body("40", "{name}'s designer says so"))
  Pile.started(plan, by: engineer).drop_gauge("c")
  unwanted = engineer.post("/tests", plan.body("{name}'s spare pile")).text_at("id")
  _ = engineer.delete("/tests/{unwanted}")
  _ = engineer.post("/tests", cyclic([long_cycle(1)]).body("{name}'s bridge"))
  Customer {
    people: [engineer, technician],
    refused: [
      (technician, "POST DELETE /tests/:id/crew/*"),
      (technician, "DELETE /tests/:id"),
      (technician, "POST /tests/:id/settlement-limit"),
    ],
    leavers: [(spare, engineer.new_request("DELETE", "{pile.path}/crew/{spare.name}", ""))],
  }
}

test "each route keeps crews apart" {
  set_time_limit(5m)

  // An engineer may name any member as a technician.
  access_test.run(with_server, set_up_customer, [:shared_input("POST /tests/:id/crew", "name")])
}

test "no sequence of requests breaks a rule" (seed: request_search.Seed) {
  request_search.run(with_server, seed, set_up_customer)
}

test "only its crew can tell that a test exists" {
  set_time_limit(5m)
  two_worlds.run(with_server, worlds => {
    (ann, bob, eve) = (sign_up("ann"), sign_up("bob"), sign_up("eve"))
    plan = plans.sample()

    // Bob works on two of Ann's other tests, whose rows lie on each side of the secret one's.
    shared_pile = Pile.started(plan, by: ann)
    shared_pile.add_to_crew("bob")
    secret = worlds.secretly(owner: ann, outsiders: [bob, eve, anonymous()], () => {
      pile = Pile.started(plan, by: ann)
      pile.read(90, "26")
      pile.plan()
    })

    Pile.started(plan, by: ann).add_to_crew("bob")
    shared_pile.used_by(bob).read(90, "1")
    for outsider in [bob, eve] { _ = outsider.delete("/tests/" + secret.text_at("id")) }
    _ = Pile.started(plan, by: eve)
    worlds.also_get(["/tests?limit=1", "{shared_pile.path}/record?limit=2"])
  })
}
