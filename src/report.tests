import ./events { Drop }
import ./samples
import ./site { Site, at_stage, dials, started }
import ./units { Dial }

fn for_site(site: Site) -> Report { for_session(site.session, site.actions) }

fn table_of(report: Report) -> List<(Kn, Mm)> {
  report.rows.map(row => (row.load_kn, row.settlement_mm))
}

test "a finished test has a row for each stage, and its rebound" {
  expect for_session(Session(samples.plan()), []).rows.is_empty()

  var site = started()
  shown: List<Dial> = [1.2, 3.45, 7.8, 6.1]
  for dial in shown { site.complete_stage(dial) }
  expect for_site(site).rebound_mm is none

  site.complete_stage(2.05)
  report = for_site(site)
  expect table_of(report) == [(500, 1.2), (1000, 3.45), (1500, 7.8), (750, 6.1), (0, 2.05)]
  expect report.rows.map(row => row.held_seconds) == [1800, 1800, 3600, 600, 1200]
  expect report.rows[2].phase == :loading and report.rows[3].phase == :unloading
  expect report.max_settlement_mm == 7.8 and report.residual_settlement_mm == 2.05
  expect report.rebound_mm == 5.75
}

test "a pile that goes on sinking after a stop rebounds from its deepest row" {
  var site = at_stage(1)
  _ = site.read(0s, 200, 20)
  _ = site.read(2m, 198, 26)
  site.complete_stage(27)
  site.complete_stage(24)

  report = for_site(site)
  expect table_of(report) == [(500, 1), (990, 26), (750, 27), (0, 24)]
  expect report.rows.map(row => row.is_cut_short) == [false, true, false, false]
  expect report.rows[1].held_seconds == 120 and report.rebound_mm == 3
}

test "a row counts toward the maximum even if its gauges disagreed" {
  var site = started()
  _ = site.read_each(0s, 100, dials(27, 0, 27))
  expect for_site(site).max_settlement_mm == 18
}

test "gauges that are exactly the tolerance apart count toward the maximum" {
  var site = started()
  _ = site.read_each(0s, 100, dials(2, 3, 2))
  _ = site.read_each(0s, 100, dials(5, 6.001, 5))
  expect for_site(site).max_settlement_mm == 2.333
}

test "a pile that only rises rebounds from its zero reading" {
  var site = started()
  for _ in 0..5 { site.complete_stage(-2) }
  report = for_site(site)
  expect report.max_settlement_mm == 0 and report.rebound_mm == 2
}

test "a dropped gauge is left out of the earlier rows too" {
  var site = started()
  for _ in 0..2 { _ = site.read_each(30m, 100, dials(1, 0.1, 1)) }
  expect table_of(for_site(site)) == [(500, 0.7)]
  _ = site.act(0s, :drop(Drop { gauge: "b", reason: "it sticks" }))
  expect table_of(for_site(site)) == [(500, 1)]
}
