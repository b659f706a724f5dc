// These tests run the real server on a simulated network, disk and clock.
import server/scenarios { TestClient, anonymous, as_user, kill, start }

fn with_server(scenario: fn()) { scenarios.run(main, scenario) }

fn sign_up(name: Str) -> TestClient {
  as_user(name).with_login(anonymous().post("/join", "name={name}&password={name}+password", :form))
}

test "a test is saved once for each idempotency key, even across a crash" with scenarios {
  with_server(() => {
    ann = sign_up("ann").with_header("idempotency-key", "k")
    id = ann.post("/tests", `{"title":"P1"}`).text_at("id")
    kill()
    start([])
    expect ann.post("/tests", `{"title":"P1"}`).text_at("id") == id
    expect anonymous().post("/tests", `{"title":"P1"}`).status() == 401
  })
}
