import ../pairing { limits }

test "a new meter abandons the measurement, and the old one loses its position" {
  var job = synced_job()
  _ = job.measure(:roof, 100)
  expect job.sync(:roof, "spare", 1, Sample { sent: 30_099, stamp: 0, received: 30_099 }, limits)
    == :taken
  expect job.sync(:roof, "spare", 2, Sample { sent: 30_100, stamp: 0, received: 30_100 }, limits)
    == :took_over
  expect job.current.number == 2 and job.current.last_ending == :refused(:meter_changed(:roof))
  expect job.holder(:roof) == "spare"
}
