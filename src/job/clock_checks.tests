import ../pairing { limits }

// Delivers a reading with this timestamp.
fn Job.stamped(edit self, position: Position, stamp: Millis, now: Millis) -> Outcome {
  last = @seats.get(position)?.sequence else panic("it has synced")
  @deliver(Reading { ..@reading(position, stamp), sequence: last + 1 }, now)
}

// The roof answers a probe that was sent at 1000 ms, and the answer arrives at 2200 ms.
fn Job.answer_slowly(edit self, stamp: Millis) -> Synced {
  @sync(:roof, "roof", 2200, Sample { sent: 1000, stamp, received: 2200 }, limits)
}

// What a sync says of the readings around it.

test "a clock is unknown a minute after its sync, until the next one" {
  var job = synced_job()
  expect job.measure(:roof, 60_000) == :waiting
  expect job.measure(:roof, 60_001) == :refused(:clocks_unknown)
  _ = job.sync_at(:roof, 60_002)
  expect job.measure(:roof, 60_003) == :waiting
}

test "a waiting reading gives no draft once its meter's clock is unknown" {
  var job = synced_job()
  _ = job.sync_at(:hearth, 59_000)
  expect job.measure(:roof, 59_500) == :waiting
  match each("old", "slow", "jumped") {
    "old" => expect job.measure(:hearth, 60_001) == :refused(:clocks_unknown)
    "slow" => {
      _ = job.sync(
        :roof,
        "roof",
        60_000,
        Sample { sent: 59_000, stamp: 59_900, received: 60_000 },
        limits,
      )
      expect job.measure(:hearth, 60_000) == :refused(:clocks_unknown)
    }
    else => {
      jumped = Reading { ..job.reading(:roof, 59_600), measurement: 0, stamp: 3_600_000 }
      expect job.deliver(jumped, 59_600) == :abandoned
      expect job.measure(:hearth, 59_700) == :refused(:clocks_unknown)
    }
  }
}

test "a sync that finds the clock right leaves a waiting reading its draft" {
  var job = synced_job()
  expect job.measure(:roof, 100) == :waiting
  expect job.sync_at(:roof, 200, ahead: each(0, 496)) == :synced(none)
  expect job.measure(:hearth, 300) is :paired(_)
}

test "putting a clock right doesn't vouch for the readings that it stamped before" {
  var job = synced_job()
  _ = job.sync_at(:roof, 50, ahead: 1000)
  expect job.deliver(Reading { ..job.reading(:roof, 100), stamp: 1100 }, 100) == :waiting
  delayed = Reading { ..job.reading(:roof, 150), stamp: 1150 }
  _ = job.sync_at(:roof, 200)
  expect job.deliver(delayed, 1200) == :late
  expect job.measure(:hearth, 1200) == :refused(:clocks_differ(996))
}

test "setting a clock wrong spoils the readings that it stamped before, and later ones" {
  var job = synced_job()
  expect job.measure(:roof, 100) == :waiting
  expect job.sync_at(:roof, 200, ahead: 1000) == :synced(none)
  expect job.measure(:hearth, 300) == :refused(:clocks_differ(996))
  expect job.deliver(Reading { ..job.reading(:roof, 400), stamp: 1400 }, 400) == :waiting
  expect job.measure(:hearth, 500) == :refused(:clocks_differ(996))
}

// What an answer says of the drafts so far.

test "a sync that's only slow or old doesn't stop a finish" {
  var job = synced_job()
  job.take_drafts(100)
  (received, outcome): (Millis, Synced) = each((5200, :slow(none)), (35_200, :synced(none)))
  if each(true, false) {
    slow = Sample { sent: received - 5000, stamp: received, received }
    expect job.sync(:roof, "roof", received, slow, limits) == outcome
  }

  expect job.finish_at(:hearth, each(received + 100, 70_000, 40_000_000)) is :finished(_)
}

test "a sync that shows the clocks to differ leaves nothing to finish, however long that waits" {
  var job = synced_job()
  job.take_drafts(100)
  _ = job.sync_at(:roof, 200, ahead: 505)
  if each(true, false) {
    undated = Reading { ..job.reading(:roof, 300), measurement: 0 }
    expect job.deliver(undated, 300) == :abandoned
  }

  now: Millis = each(400, 70_000, 500_000)
  expect job.finish(:hearth, now, 1, now, limits) == :abandoned
  expect job.current.number == 2 and job.current.last_ending == :refused(:clocks_differ(501))
}

test "an answer is compared with the partner's latest sync, even one that's old or out of use" {
  var job = synced_job()
  job.take_drafts(100)
  if each(true, false) {
    jumped = Reading { ..job.reading(:hearth, 200), measurement: 0, stamp: 3_600_000 }
    expect job.deliver(jumped, 200) == :abandoned
  }

  // In 100 seconds, the hearth's clock may have drifted by 20 ms.
  (ahead, refusal, number): (Millis, Refusal?, Int) =
    each((524, none, 1), (525, :clocks_differ(501), 2))
  expect job.sync_at(:roof, 100_000, ahead) == :synced(refusal) and job.current.number == number
}

test "a clock that's put right only costs a measurement that had a draft" {
  var job = synced_job()
  _ = job.sync_at(:roof, 50, ahead: 3_600_000)
  expect job.finish_at(:hearth, 60) == :too_few
  _ = job.sync_at(:roof, 70)
  job.take_drafts(100)
  expect job.current.number == 1
  _ = job.sync_at(:roof, 200, ahead: 3_600_000)
  _ = job.sync_at(:roof, 300)
  expect job.current.number == 2 and job.finish_at(:hearth, 400) == :too_few
}

// Timestamps that show a clock was set.

test "a timestamp that's over 50 ms backward or in the future makes the clock unknown" {
  var job = synced_job()
  _ = job.measure(:roof, 1000)
  jumped = Reading { ..job.reading(:roof, 1100), stamp: each(949, 1153, 1 << 53) }
  expect job.deliver(jumped, 1100) == :refused(:clocks_unknown)
  expect job.measure(:roof, 1200) == :refused(:clocks_unknown)
}

test "a timestamp may be 50 ms behind its meter's highest" {
  var job = synced_job()
  if each(true, false) {
    expect job.stamped(:roof, 2000, now: 2000) == :waiting
  } else {
    expect job.sync_at(:roof, 2000) == :synced(none)
  }

  expect job.stamped(:roof, 1950, now: 2000) == :waiting
  expect job.stamped(:roof, 1949, now: 2000) == :refused(:clocks_unknown)
}

test "a timestamp may be 50 ms further ahead than its sync allows" {
  var job = synced_job()
  if each(true, false) { expect job.stamped(:roof, 2052, now: 2000) == :waiting }
  expect job.stamped(:roof, 2053, now: 2000) == :refused(:clocks_unknown)
}

test "a timestamp that runs back as far as it can is refused" {
  var job = synced_job()
  _ = job.sync_at(:roof, 100, ahead: (1 << 53) - 100)
  expect job.stamped(:roof, 0, now: 60_000) == :refused(:clocks_unknown)
}

test "a reading that runs backward and comes late may hide a slip, until one comes promptly" {
  var job = synced_job()
  expect job.measure(:roof, 2000) == :waiting
  expect job.stamped(:roof, 1970, now: 3000) == :waiting
  (stamp, is_right): (Millis, Bool) = each((2070, false), (3100, true))
  expect job.stamped(:roof, stamp, now: 3100) == :waiting
  outcome = job.measure(:hearth, 3100)
  expect if is_right { outcome is :paired(_) } else { outcome == :refused(:clocks_unknown) }
}

test "a reading from a finished measurement still shows that its meter's clock was set" {
  var job = finished_job()
  jumped = Reading { ..job.reading(:roof, 300), measurement: 1, stamp: 3_600_000 }
  expect job.deliver(jumped, 300) == :abandoned
  expect job.measure(:roof, 400) == :refused(:clocks_unknown)
}

// Slow answers.

test "a slow answer only stops a draft if its range misses the earlier sync's by over 50 ms" {
  var job = synced_job()
  expect job.measure(:roof, 500) == :waiting
  (stamp, fits): (Millis, Bool) =
    each((945, false), (946, true), (1600, true), (2254, true), (2255, false), (1 << 53, false))
  expect job.answer_slowly(stamp) == :slow(none)
  outcome = job.measure(:hearth, 2300)
  expect if fits { outcome is :paired(_) } else { outcome == :refused(:clocks_unknown) }
}

test "timestamps that run 51 ms backward, to a slow answer or from it, make the clock unknown" {
  var job = synced_job()
  expect job.measure(:roof, 2000) == :waiting
  (answered, taken): (Millis, Millis) = each((1949, 2300), (2100, 2049))
  expect job.answer_slowly(answered) == :slow(none)
  expect job.deliver(Reading { ..job.reading(:roof, 2300), stamp: taken }, 2300)
    == :refused(:clocks_unknown)
}

test "an answer that's set aside doesn't vouch for a clock that's unknown" {
  var job = synced_job()
  jumped = Reading { ..job.reading(:roof, 100), stamp: 900 }
  expect job.deliver(jumped, 100) == :refused(:clocks_unknown)
  expect job.answer_slowly(2000) == :slow(none)
  expect job.measure(:roof, 2300) == :refused(:clocks_unknown)
}

test "a new meter's slow answer isn't set aside for its predecessor's quick one" {
  var job = synced_job()
  slow = Sample { sent: 28_800, stamp: 30_000, received: 30_000 }
  expect job.sync(:roof, "spare", 1, slow, limits) == :took_over
}

// What's forgiven.

test "what's forgiven counts against the limit, and doesn't hide a known difference" {
  var job = synced_job()
  (ahead, refusal): (Millis, Refusal?) = each(
    (0, none),
    (458, none),
    (459, :clocks_unknown),
    (480, :clocks_unknown),
    (510, :clocks_differ(506)),
  )
  _ = job.sync_at(:roof, 100, ahead)
  expect job.stamped(:roof, 1000 + ahead, now: 1000) == :waiting
  expect (job.measure(:hearth, 1000) is :paired(_)) == (ahead < 500)
  expect job.stamped(:roof, 2040 + ahead, now: 2000) == :waiting
  outcome = job.measure(:hearth, 2000)
  expect if refusal is some(reason) { outcome == :refused(reason) } else { outcome is :paired(_) }
}

test "the two meters' forgiven amounts add up" {
  var job = Job(1)
  (ahead, agrees): (Millis, Bool) = each((420, true), (421, false))
  expect job.sync_at(:roof, 0, ahead) == :synced(none) and job.sync_at(:hearth, 0) == :synced(none)
  expect job.stamped(:roof, 1042 + ahead, now: 1000) == :waiting
  outcome = job.stamped(:hearth, 1038, now: 1000)
  expect if agrees { outcome is :paired(_) } else { outcome == :refused(:clocks_unknown) }
}

test "a reading that was forgiven expires that much sooner" {
  var job = synced_job()
  expect job.stamped(:roof, 1042, now: 1000) == :waiting
  (now, is_fresh): (Millis, Bool) = each((11_000, true), (11_001, false))
  outcome = job.stamped(:hearth, 2000, now)
  expect if is_fresh { outcome is :paired(_) } else { outcome == :waiting }
}

test "each sign counts for a reading that was already waiting, until its meter gets synced" {
  var job = synced_job()
  _ = job.sync_at(:hearth, 100, ahead: 480)
  expect job.measure(:roof, 900) == :waiting
  match each("future", "backward", "slow") {
    "future" => expect job.stamped(:roof, 1040, now: 1000) == :waiting
    "backward" => {
      expect job.measure(:roof, 1000) == :waiting
      expect job.stamped(:roof, 960, now: 1000) == :waiting
    }
    else => expect job.answer_slowly(960) == :slow(none)
  }

  has_synced = each(true, false)
  if has_synced { expect job.sync_at(:roof, 2300) == :synced(none) }
  outcome = job.stamped(:hearth, 900, now: 2400)
  expect if has_synced { outcome is :paired(_) } else { outcome == :refused(:clocks_unknown) }
}

test "a slow answer's step back adds to how far its clock may already be behind" {
  var job = synced_job()
  (ahead, agrees): (Millis, Bool) = each((436, true), (437, false))
  _ = job.sync_at(:hearth, 100, ahead)
  expect job.measure(:roof, 1500) == :waiting
  expect job.stamped(:roof, 1542, now: 1500) == :waiting
  expect job.answer_slowly(1522) == :slow(none)
  outcome = job.stamped(:hearth, 1500, now: 2200)
  expect if agrees { outcome is :paired(_) } else { outcome == :refused(:clocks_unknown) }
}

test "a sync doesn't vouch for a reading that was forgiven before it" {
  var job = synced_job()
  _ = job.sync_at(:roof, 100, ahead: 480)
  expect job.stamped(:roof, 1520, now: 1000) == :waiting
  expect job.sync_at(:roof, 1100) == :synced(none)
  expect job.measure(:hearth, 1200) == :refused(:clocks_unknown)
}
