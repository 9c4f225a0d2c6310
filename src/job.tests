// Helpers for the tests in job/, which has a file for each subject.
import ./pairing { limits }

// Syncs a meter that's named after its position, over a network with no delay.
fn Job.sync_at(edit self, position: Position, now: Millis, ahead: Millis = 0) -> Synced {
  @sync(
    position,
    position.name,
    now,
    Sample { sent: now, stamp: now + ahead, received: now },
    limits,
  )
}

fn synced_job() -> Job {
  var job = Job(1)
  for position in Position.all { expect job.sync_at(position, 0) == :synced(none) }
  job
}

// The time serves as the sequence number.
fn Job.reading(self, position: Position, time: Millis, flue: Flue = 1) -> Reading {
  Reading { position, sequence: time, measurement: @current.number, flue, stamp: time, pressure: 0 }
}

fn Job.deliver(edit self, reading: Reading, now: Millis) -> Outcome {
  @receive(reading, now, limits)
}

// Takes a reading and delivers it at once.
fn Job.measure(edit self, position: Position, now: Millis, flue: Flue = 1) -> Outcome {
  @deliver(@reading(position, now, flue), now)
}

// Gives three drafts, which takes from `start` until 5 ms later.
fn Job.take_drafts(edit self, start: Millis, flue: Flue = 1) {
  for time in start..start + 6 by 2 {
    expect @measure(:roof, time, flue) == :waiting
    expect @measure(:hearth, time + 1, flue) is :paired(_)
  }
}

fn Job.finish_at(edit self, position: Position, now: Millis) -> Finish {
  @finish(position, now, @current.number, now, limits)
}

// Measurement 1 has been finished on flue 1, by the hearth's datagram 200.
fn finished_job() -> Job {
  var job = synced_job()
  job.take_drafts(100)
  expect job.finish_at(:hearth, 200) is :finished(_)
  job
}
