import ../pairing { limits }

test "a finish counts as hearing from its meter, unless it's late" {
  var job = synced_job()
  expect job.finish_at(:roof, 1000) == :too_few
  expect job.finish(:roof, 1000, 1, 2000, limits) == :late
  expect not job.is_idle(600_999) and job.is_idle(601_000)
}

fn Job.flues_with_results(self) -> List<Flue> { @results.in_order().map(summary => summary.flue) }

test "only a reading of another flue, from that measurement and before its finish, withdraws it" {
  var job = finished_job()
  visit = Reading { ..job.reading(:hearth, 199, flue: 2), measurement: 1 }
  harmless = each(
    Reading { ..visit, flue: 1 },
    Reading { ..visit, measurement: 0 },
    Reading { ..visit, measurement: 2 },
    Reading { ..visit, sequence: 200 },
    Reading { ..visit, position: :roof, sequence: 104 },
  )
  expect job.deliver(harmless, 300) == :late and job.flues_with_results() == [1]
  expect job.deliver(visit, 300) is :withdrawn(_) and job.results.is_empty()
  expect job.is_idle(600_200)
}

test "an older result can be withdrawn, after refusals and other finishes" {
  var job = finished_job()
  visit = Reading { ..job.reading(:roof, 103, flue: 2), measurement: 1 }
  job.take_drafts(300, flue: 2)
  expect job.finish_at(:roof, 400) is :finished(_)
  expect job.measure(:roof, 500, flue: 3) == :waiting
  expect job.measure(:roof, 600, flue: 4) is :refused(_)
  expect job.deliver(visit, 700) is :withdrawn(_) and job.flues_with_results() == [2]
}

test "a replaced result isn't withdrawn, and doesn't come back when the next one is" {
  var job = finished_job()
  job.take_drafts(300)
  expect job.finish_at(:roof, 400) is :finished(_)
  expect job.deliver(Reading { ..job.reading(:roof, 103, flue: 2), measurement: 1 }, 500) == :late
  expect job.flues_with_results() == [1]
  visit = Reading { ..job.reading(:roof, 303, flue: 2), measurement: 2 }
  expect job.deliver(visit, 500) is :withdrawn(_) and job.results.is_empty()
}

test "a result is only withdrawn by a meter that took part, while it has its position" {
  var job = finished_job()
  visit = Reading { ..job.reading(:roof, 103, flue: 2), measurement: 1 }
  expect job.sync(
    :roof,
    "spare",
    1,
    Sample { sent: 40_000, stamp: 40_000, received: 40_000 },
    limits,
  ) == :took_over
  expect job.deliver(visit, 40_000) == :abandoned and job.flues_with_results() == [1]
  expect job.sync_at(:roof, 70_000) == :took_over
  expect job.deliver(visit, 70_000) is :withdrawn(_)
}
