// What every scene uses. A scene runs the real server on a simulated network, disk and clock.
import json
import server/scenarios { Reply, TestClient, anonymous, as_user, kill, start, wait }
import ../main
import ./plans { Draft }

pub fn with_server(scene: fn()) { scenarios.run(main.main, scene) }

pub fn crash_and_restart() {
  kill()
  start([])
}

pub fn sign_up(name: Str) -> TestClient {
  as_user(name).with_login(anonymous().post("/join", login_body(name)))
}

// Bodies. Millimetres are text, so that a scene can send a figure that's refused.

pub fn login_body(name: Str) -> Text {
  json.object().put("name", name).put("password", "{name} password").finish()
}

pub fn Pile.zero_body(self) -> Text { json.object().object("dials_mm", @dials("0")).finish() }

pub fn Pile.reading_body(self, bar: Int, mm: Str, north: Str? = none) -> Text {
  json.object().object("dials_mm", @dials(mm, north)).put("pressure_bar", bar).finish()
}

// Every dial shows `mm`, unless the north one has a figure of its own.
fn Pile.dials(self, mm: Str, north: Str? = none) -> json.Writer {
  var dials = json.object()
  for gauge in @gauges {
    dials = dials.raw(gauge, if gauge == "north" { north else mm } else { mm })
  }

  dials
}

pub fn reset_body(gauge: Str, before_mm: Str, after_mm: Str) -> Text {
  json.object().put("gauge", gauge).raw("before_mm", before_mm).raw("after_mm", after_mm).finish()
}

pub fn limit_body(mm: Str, reason: Str = "the designer says so") -> Text {
  json.object().raw("stop_at_settlement_mm", mm).put("reason", reason).finish()
}

// Setting up a test

// One pile's test, as one client uses it.
pub data Pile { client: TestClient, path: Text, gauges: List<Text> }

// Unless an engineer is given, Ann signs up to plan it.
pub fn Pile.planned(plan: Draft = plans.quick(), by: TestClient? = none) -> Pile {
  client = by else sign_up("ann")
  id = client.post("/tests", plan.body("{client.name}'s pile")).text_at("id")
  Pile { client, path: "/tests/{id}", gauges: plan.gauges }
}

pub fn Pile.started(plan: Draft = plans.quick(), by: TestClient? = none) -> Pile {
  pile = Pile.planned(plan, by)
  pile.zero()
  pile
}

// A test of two cycles, whose first stages have each been held.
pub fn Pile.through(stage: Size, plan: Draft = plans.two_cycles()) -> Pile {
  pile = Pile.started(plan)
  pile.go_through(stage)
  pile
}

pub fn Pile.stopped_at_limit() -> Pile {
  pile = Pile.through(1)
  pile.read(200, "25")
  pile
}

pub fn Pile.used_by(self, client: TestClient) -> Pile { Pile { ..self, client } }

pub fn Pile.with_key(self, key: Str) -> Pile {
  @used_by(@client.with_header("idempotency-key", key))
}

// Requests that return the reply, whatever its status

pub fn Pile.get(self, route: Str) -> Reply { @client.get("{@path}/{route}") }
pub fn Pile.post(self, route: Str, body: Str) -> Reply { @client.post("{@path}/{route}", body) }
pub fn Pile.plan(self) -> Reply { @client.get(@path) }
pub fn Pile.delete(self) -> Reply { @client.delete(@path) }

pub fn Pile.send_reading(self, bar: Int, mm: Str) -> Reply {
  @post("readings", @reading_body(bar, mm))
}

// A request that has been sent once, under an idempotency key.
pub data Sent { pile: Pile, route: Text, body: Text, first_reply: Reply }

pub fn Pile.send_under_key(self, key: Str, route: Str, body: Str) -> Sent {
  pile = @with_key(key)
  Sent { pile, route, body, first_reply: pile.post(route, body) }
}

pub fn Sent.retry(self) -> Reply { @pile.post(@route, @body) }

// Requests that expect a status

pub fn Pile.act(self, route: Str, body: Str, status: Int = 200) {
  expect @post(route, body).status() == status
}

pub fn Pile.zero(self) { @act("start", @zero_body()) }

pub fn Pile.read(self, bar: Int, mm: Str, north: Str? = none, status: Int = 200) {
  @act("readings", @reading_body(bar, mm, north), status)
}

// That's long enough to complete a stage of the quick plans.
pub fn Pile.hold(self, bar: Int, mm: Str, north: Str? = none) {
  @read(bar, mm, north)
  wait(1.1s)
  @read(bar, mm, north)
}

pub fn Pile.go_through(self, stage: Size) {
  for (bar, mm) in [(100, "1"), (200, "3"), (100, "2.5"), (0, "1")][..stage] { @hold(bar, mm) }
}

pub fn Pile.reset(self, gauge: Str, from: Str, to: Str) {
  @act("gauge-resets", reset_body(gauge, from, to))
}

pub fn Pile.drop_gauge(self, gauge: Str) {
  @act("gauge-drops", json.object().put("gauge", gauge).put("reason", "it's faulty").finish())
}

pub fn Pile.stop(self) { @act("stop", `{"reason":"the beam lifts"}`) }

pub fn Pile.change_limit(self, mm: Str) { @act("settlement-limit", limit_body(mm)) }

pub fn Pile.add_to_crew(self, name: Str, status: Int = 204) {
  @act("crew", json.object().put("name", name).finish(), status)
}

pub fn Pile.remove_from_crew(self, name: Str, status: Int = 204) {
  expect @client.delete("{@path}/crew/{name.percent_encode()}").status() == status
}

// What the prompt shows

pub fn Pile.prompt(self) -> Reply { @get("prompt") }
pub fn Pile.task(self) -> Text { @prompt().text_at("task") }
pub fn Pile.phase(self) -> Text { @prompt().text_at("phase") }
pub fn Pile.stage(self) -> Int { @prompt().int_at("target.stage") }

pub fn Pile.is_let_down_to_no_load(self) -> Bool {
  @task() == "release_load" and @prompt().json_at("target.load_kn") == "0.0"
}

// The prompt and the report have to agree on it.
pub fn Pile.limit(self) -> Text {
  shown = @prompt().json_at("stop_at_settlement_mm")
  expect @report().json_at("stop_at_settlement_mm") == shown
  shown
}

// What the record shows

pub fn Pile.record(self) -> Reply { @get("record") }
pub fn Pile.entry_count(self) -> Int { @record().int_at("entries.size") }

// The latest action's departures, as JSON.
pub fn Pile.departures(self) -> List<Text> {
  record = @record()
  list = "entries.{record.int_at("entries.size") - 1}.departures"
  List.filled_by(record.int_at("{list}.size"), i => record.json_at("{list}.{i}"))
}

pub fn Pile.departure_kinds(self) -> List<Text> {
  @departures().map(departure => json.parse(departure).at("kind").text())
}

// The latest action's departures, each as its kind and any stage or cause.
pub fn Pile.outline(self) -> List<Text> {
  @departures().map(departure => {
    fields = json.parse(departure)
    kind = fields.at("kind").text()
    if fields.at("stage").opt_int() is some(stage) { return "{kind} {stage}" }
    if fields.at("cause").opt_text() is some(cause) { "{kind} {cause}" } else { kind }
  })
}

// How the outline ends when a test of two cycles is stopped in its first.
pub const second_cycle_skipped: List<Text> = List.filled_by(4, i => "stage_skipped {5 + i}")

// What the report shows

pub fn Pile.report(self) -> Reply { @get("report") }
pub fn Pile.maximum(self) -> Text { @report().json_at("max_settlement_mm") }
pub fn Pile.residual(self) -> Text { @report().json_at("residual_settlement_mm") }
pub fn Pile.rebound(self) -> Text { @report().json_at("rebound_mm") }

// Each row's settlement.
pub fn Pile.rows(self) -> List<Text> {
  report = @report()
  List.filled_by(report.int_at("rows.size"), i => report.json_at("rows.{i}.settlement_mm"))
}

// Each cycle's number, greatest load, maximum, residual, rebound and added residual.
pub fn Pile.cycles(self) -> List<Text> {
  report = @report()
  fields = [
    "cycle", "max_load_kn", "max_settlement_mm", "residual_settlement_mm", "rebound_mm",
    "added_residual_mm",
  ]
  List.filled_by(report.int_at("cycles.size"), i => {
    fields.map(field => report.json_at("cycles.{i}.{field}")).join(" ")
  })
}
