test "after a change of flue and back, a reading that was on its way doesn't count" {
  var job = synced_job()
  expect job.measure(:roof, 100) == :waiting
  delayed = job.reading(:hearth, 150)
  expect job.measure(:roof, 200, flue: 2) == :refused(:flue_changed(:roof, 1, 2))
  expect job.measure(:roof, 300) == :refused(:flue_changed(:roof, 2, 1))
  expect job.measure(:roof, 400) == :waiting
  expect job.deliver(delayed, 500) == :abandoned
  expect job.measure(:hearth, 600) is :paired(_)
}

test "a late reading from the old flue shows the change, but doesn't move its meter back" {
  var job = synced_job()
  delayed = job.reading(:roof, 100)
  expect job.measure(:roof, 200, flue: 2) == :waiting
  expect job.deliver(delayed, 300) == :refused(:flue_changed(:roof, 1, 2))
  expect job.measure(:roof, 350, flue: 2) == :waiting
  expect job.deliver(delayed, 380) == :late
  expect job.measure(:hearth, 400, flue: 2) is :paired(_)
}

test "a late reading from before a change that was refused leaves the new measurement alone" {
  var job = synced_job()
  expect job.measure(:roof, 100) == :waiting
  delayed = job.reading(:roof, 150, flue: each(1, 2, 3))
  expect job.measure(:roof, 200, flue: 2) == :refused(:flue_changed(:roof, 1, 2))
  expect job.measure(:roof, 300, flue: 2) == :waiting
  expect job.deliver(delayed, 350) == :late
  expect job.measure(:hearth, 400, flue: 2) is :paired(_)
}

test "a change of flue is noticed in a reading that's too old to count, and across a sync" {
  var job = synced_job()
  _ = job.measure(:roof, 100)
  _ = job.sync_at(:roof, 150)
  moved = Reading { ..job.reading(:roof, 200, flue: 2), measurement: each(0, 1) }
  expect job.deliver(moved, each(200, 20_000)) == :refused(:flue_changed(:roof, 1, 2))
}

test "a change of flue is noticed in a reading that a clock answer overtook, and only once" {
  var job = synced_job()
  expect job.measure(:roof, 100) == :waiting
  moved = job.reading(:roof, 200, flue: 2)
  expect job.sync_at(:roof, 300) == :synced(none)
  expect job.deliver(moved, 400) == :refused(:flue_changed(:roof, 1, 2))
  expect job.deliver(moved, 450) == :late
  expect job.measure(:hearth, 500) == :waiting
  expect job.measure(:roof, 600, flue: 2) == :refused(:different_flues(2, 1))
}

test "of the readings that a clock answer overtook, the newest gives the flue and none counts" {
  var job = synced_job()
  older = job.reading(:roof, 100, flue: 2)
  newer = job.reading(:roof, 200)
  expect job.sync_at(:roof, 300) == :synced(none)
  expect job.deliver(newer, 400) == :late
  expect job.deliver(older, 400) == :refused(:flue_changed(:roof, 2, 1))
  expect job.measure(:hearth, 500) == :waiting
  expect job.measure(:roof, 600, flue: 2) == :refused(:flue_changed(:roof, 1, 2))
}

test "readings from before a meter took its position say nothing of its flue" {
  var job = Job(1)
  expect job.sync_at(:roof, 300) == :synced(none)
  expect job.deliver(job.reading(:roof, 100), 400) == :late
  expect job.deliver(job.reading(:roof, 200, flue: 2), 400) == :late
  expect job.measure(:roof, 500, flue: 3) == :waiting
}

test "after a finish, only a meter's first reading may name another flue" {
  var job = finished_job()
  flue = each(1, 2)
  expect job.measure(:roof, 300, flue) == :waiting
  expect job.measure(:roof, 400, flue: 3) == :refused(:flue_changed(:roof, flue, 3))
  expect job.measure(:hearth, 500, flue: 3) == :waiting
}

test "after a finish, a change of flue is noticed even if the first reading is overtaken" {
  var job = finished_job()
  delayed = job.reading(:roof, 300)
  expect job.measure(:roof, 400, flue: 2) == :waiting
  expect job.deliver(delayed, 500) == :refused(:flue_changed(:roof, 1, 2))
}

test "a reading from a finished or earlier measurement doesn't disturb the new one" {
  var job = finished_job()
  stale = Reading { ..job.reading(:roof, 300, flue: each(1, 3)), measurement: each(0, 1) }
  is_overtaken = each(true, false)
  if not is_overtaken { expect job.deliver(stale, 300) == :abandoned }
  expect job.measure(:roof, 400, flue: 2) == :waiting
  expect job.deliver(stale, 450) == :late
  expect job.deliver(Reading { ..stale, sequence: 500, stamp: 500 }, 500) == :abandoned
  expect job.measure(:hearth, 600, flue: 2) is :paired(_)
}

test "a finish that fails doesn't free a meter to change flue, or hide that it did" {
  var job = synced_job()
  expect job.measure(:roof, 100) == :waiting
  moved = job.reading(:roof, 200, flue: 2)
  expect job.finish_at(:roof, 300) == :too_few
  expect job.deliver(moved, 400) == :refused(:flue_changed(:roof, 1, 2))
}
