test "a repeated reading doesn't count twice" {
  var job = synced_job()
  roof = job.reading(:roof, 100)
  expect job.deliver(roof, 100) == :waiting
  expect job.measure(:hearth, 200) is :paired(_)
  expect job.deliver(roof, 300) == :late
  expect job.measure(:hearth, 400) == :waiting
}

test "a reading that spent too long in the network has expired" {
  var job = synced_job()
  expect job.deliver(job.reading(:roof, 100), 10_100) == :expired
}
