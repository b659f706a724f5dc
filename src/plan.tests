import ./samples

// Why the sample plan is refused once `from` is replaced by `to`.
fn complaint(from: Str, to: Str) -> Text {
  _ = json.decode<Plan>(samples.plan_json.replace(from, to)) catch e { return "{e}" }
  "accepted"
}

test "a plan that can't be followed is refused, with the reason" {
  expect complaint(`"a", "b", "c"`, `"a"`).contains("2 to 8 names")
  expect complaint(`"b", "c"`, `"b", "b"`).contains("a name of its own")
  expect complaint(`"load_kn": 500`, `"load_kn": 40`).contains("raise the load")
  expect complaint(`"load_kn": 1000`, `"load_kn": 540`).contains("raise the load")
  expect complaint(`"load_kn": 1000`, `"load_kn": 540.1`) == "accepted"
  expect complaint(`"load_kn": 750`, `"load_kn": 1500`).contains("lower the load")
  expect complaint(`"load_kn": 750`, `"load_kn": 40`).contains("lower the load")
  expect complaint(`"load_kn": 0`, `"load_kn": 100`).contains("no load")
  expect complaint("1600", "1520").contains("below the stopping load")
  expect complaint(`bar": 5`, `bar": 0.1`).contains("reaches the stopping load")
  expect complaint(`bar": 5`, `bar": 200`).contains("more than 0.1 bar")
  expect complaint("120, 300", "300, 120").contains("must rise")
  expect complaint("120, 300", "60, 300").contains("twice the grace")
  expect complaint(`every_seconds": 600`, `every_seconds": 60`).contains("twice the grace")
}

test "pressure and load convert by the jack's calibration" {
  plan = Plan { ..samples.plan(), jack_kn_per_bar: 2.865 }
  expect plan.load_at(174.5) == 499.9
  expect plan.load_at(10) == 28.7
  expect plan.pressure_for(500) == 174.5
  expect plan.pressure_for(1000) == 349
  expect plan.pressure_for(0) == 0
}

test "readings follow the list and then repeat, and one within the grace counts" {
  schedule = samples.plan().readings
  expect [0s, 89s, 90s, 150s, 569s, 570s, 1500s].map(time => schedule.next_after(time))
    == [120s, 120s, 300s, 300s, 600s, 1200s, 1800s]
  expect Schedule { ..schedule, at_seconds: [] }.next_after(0s) == 600s
}
