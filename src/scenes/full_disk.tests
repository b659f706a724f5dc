// What's saved when the disk is nearly full.
import server/scenarios { main_host, power_loss, start }
import ./kit { Pile, with_server }

with scenarios

type Emergency = by_hand | settlement_limit | load_limit | limit_at_reset | lowered_limit

// The store's own reserve is then the only room that's left.
fn nearly_fill_disk() {
  main_host().edit_disk(disk => { disk.free_bytes = 0 })
}

test "a nearly full disk refuses a plain reading, but saves a stop or a new limit" {
  (emergency, was_stopped) = (each(Emergency.all), each(false, true))
  with_server(() => {
    pile = Pile.started()
    pile.hold(100, "1")
    pile.read(200, "24.9")
    if was_stopped { pile.stop() }

    nearly_fill_disk()
    pile.read(200, "24.9", status: 507)
    match emergency {
      :by_hand => pile.stop()
      :settlement_limit => pile.read(200, "25")
      :load_limit => pile.read(320, "24.9")
      :limit_at_reset => pile.reset("north", from: "25.3", to: "0")
      :lowered_limit => pile.change_limit("24.9")
    }

    // The reserve isn't spent on anything less.
    pile.read(200, "24.9", status: 507)

    main_host().edit_disk(disk => { disk.free_bytes = 1_000_000_000 })
    power_loss()
    start([])
    expect pile.task() == "release_load" and pile.stage() == if was_stopped { 5 } else { 4 }
  })
}

test "a nearly full disk saves a plunge" {
  with_server(() => {
    pile = Pile.stopped_at_limit()
    nearly_fill_disk()
    pile.read(100, "26", status: 507)
    pile.read(100, "100")
    expect pile.is_let_down_to_no_load()
  })
}
