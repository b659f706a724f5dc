import ./events { Drop }
import ./samples
import ./site { at_stage, dials, started }
import ./units { Dial }

fn table_of(report: Report) -> List<(Kn, Mm)> {
  report.rows.map(row => (row.load_kn, row.settlement_mm))
}

test "a finished test has a row for each stage, and its rebound" {
  expect for_session(Session(samples.plan())).rows.is_empty()

  var site = started()
  shown: List<Dial> = [1.2, 3.45, 7.8, 6.1]
  for dial in shown { site.complete_stage(dial) }
  expect for_session(site.session).rebound_mm is none

  site.complete_stage(2.05)
  report = for_session(site.session)
  expect table_of(report) == [(500, 1.2), (1000, 3.45), (1500, 7.8), (750, 6.1), (0, 2.05)]
  expect report.rows.map(row => row.held_seconds) == [1800, 1800, 3600, 600, 1200]
  expect report.rows[2].phase == :loading and report.rows[3].phase == :unloading
  expect report.max_settlement_mm == 7.8 and report.residual_settlement_mm == 2.05
  expect report.rebound_mm == 5.75
}

test "a pile that goes on sinking after a stop rebounds from its deepest row" {
  var site = at_stage(1)
  _ = site.read(0s, 200, 20)
  _ = site.read(2m, 198, 26)
  site.complete_stage(27)
  site.complete_stage(24)

  report = for_session(site.session)
  expect table_of(report) == [(500, 1), (990, 26), (750, 27), (0, 24)]
  expect report.rows.map(row => row.is_cut_short) == [false, true, false, false]
  expect report.rows[1].held_seconds == 120 and report.rebound_mm == 3
}

test "a dropped gauge is left out of the earlier rows too" {
  var site = started()
  for _ in 0..2 { _ = site.read_each(30m, 100, dials(1, 0.1, 1)) }
  expect table_of(for_session(site.session)) == [(500, 0.7)]
  _ = site.act(0s, :drop(Drop { gauge: "b", reason: "it sticks" }))
  expect table_of(for_session(site.session)) == [(500, 1)]
}
