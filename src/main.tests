// These tests run the real server on a simulated network, disk and clock.
import server/scenarios { TestClient, anonymous, as_user, kill, start }
import ./samples

fn with_server(scenario: fn()) { scenarios.run(main, scenario) }

fn sign_up(name: Str) -> TestClient {
  as_user(name).with_login(anonymous().post("/join", "name={name}&password={name}+password", :form))
}

fn new_test(title: Str) -> Text { `{"title":"` + title + `","plan":` + samples.plan_json + "}" }

test "a test is saved once for each idempotency key, even across a crash" with scenarios {
  with_server(() => {
    ann = sign_up("ann").with_header("idempotency-key", "k")
    id = ann.post("/tests", new_test("P1")).text_at("id")
    kill()
    start([])
    expect ann.post("/tests", new_test("P1")).text_at("id") == id
    expect anonymous().post("/tests", new_test("P1")).status() == 401
  })
}

test "a plan is checked, and only its engineer can read it back" with scenarios {
  with_server(() => {
    ann = sign_up("ann")
    refused = ann.post("/tests", new_test("P1").replace("1600", "1400"))
    expect refused.status() == 400 and refused.contains("below the stopping load")

    id = ann.post("/tests", new_test("P1")).text_at("id")
    expect ann.get("/tests/{id}").json_at("plan.loading.2.load_kn") == "1500.0"
    expect sign_up("bo").get("/tests/{id}").status() == 404
  })
}
