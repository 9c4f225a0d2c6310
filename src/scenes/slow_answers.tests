// When a slow clock answer is set aside, and what that leaves as it was. What one can show about
// its clock is in clocks.tests.
import sim
import server/scenarios { wait }
import ../main { with_server }
import ./datagrams { inbox, send }
import ./meters { Meter, finish_flue, join, shared_news, sync, take_drafts, wait_until }

with scenarios

test "an answer is slow if it takes more than half of --max-skew" {
  sim.set_max_delay(0ms)
  (flags, longest): (List<Str>, Duration) =
    each(([], 250ms), (["--max-skew", "2s"], 1000ms), (["--max-skew", "501ms"], 250ms))
  with_server(flags, () => {
    var roof = join("ann", "j", "roof")
    (round_trip, status) = each((longest, "synced"), (longest + 1ms, "slow"))
    expect roof.sync(round_trip) == status
  })
}

test "slow answers are set aside until 30 seconds after the quick one's probe" {
  sim.set_max_delay(0ms)
  with_server(() => {
    var roof = join("ann", "j", "roof"), hearth = join("bob", "j", "hearth")
    probed = Clock.monotonic()
    expect roof.sync(round_trip: 100ms) == "synced"
    wait_until(probed + 10_000ms - 1200ms)
    expect roof.sync(round_trip: 1200ms) == "slow"

    (arrival, status, news): (Duration, Str, Text) = each(
      (30_000ms, "slow", "draft j {roof.measurement} 1 0 5 2"),
      (30_001ms, "synced", "refused j {roof.measurement + 1} clocks-unknown"),
    )
    wait_until(probed + arrival - 1200ms)
    expect roof.sync(round_trip: 1200ms) == status
    expect roof.measure() == "waiting" and hearth.news().is_empty()
    _ = hearth.measure()
    expect shared_news(edit roof, edit hearth) == news
  })
}

test "slow answers are accepted from a meter that has no quick sync" {
  with_server(() => {
    var roof = Meter { socket: "ann", origin: "j roof ann" }, hearth = join("bob", "j", "hearth")
    first = hearth.measurement
    for _ in 0..2 { expect roof.sync(round_trip: 1200ms) == "synced" }
    expect roof.measure() == "waiting" and hearth.news().is_empty()
    expect hearth.measure() == "refused"
    expect shared_news(edit roof, edit hearth) == "refused j {first + 1} clocks-unknown"
    expect roof.sync() == "synced"
    take_drafts(edit roof, edit hearth, 1, [7])
  })
}

test "after a slow answer that's accepted, the server can't tell whether the clocks agree" {
  with_server(() => {
    var roof = join("ann", "elm", "roof"), hearth = join("bob", "elm", "hearth")
    wait(30s)
    expect roof.sync(round_trip: 1s) == "synced"
    expect roof.measure() == "waiting" and hearth.news().is_empty()
    expect hearth.measure() == "refused"
    expect shared_news(edit roof, edit hearth) == "refused elm {hearth.measurement} clocks-unknown"
  })
}

test "a slow answer is still turned away as unsynced, taken or full" {
  with_server(["--max-jobs", "1"], () => {
    var roof = join("ann", "j", "roof")
    expect roof.sync(round_trip: 5100ms) == "error j 2 unsynced"
    (job_name, rejection) = each(("j", "taken"), ("k", "full"))
    var stranger = Meter { socket: "cat", origin: "{job_name} roof cat" }
    expect stranger.sync(round_trip: 1200ms) == "error {job_name} 1 {rejection}"
  })
}

test "a slow answer soon after a quick one leaves the measurement its drafts, and uses up its SEQ" {
  with_server(() => {
    var roof = join("ann", "j", "roof"), hearth = join("bob", "j", "hearth")
    first = roof.measurement
    take_drafts(edit roof, edit hearth, 1, List.filled(20, 12_000))
    expect send("ann", roof.answer(1200ms)) == "ack j 22 slow {first}"
    expect inbox("ann").is_empty() and inbox("bob").is_empty()
    expect finish_flue(edit roof, edit hearth, 1, [12_021])
      == "result j {first} 1 21 12001 12000 12021"

    roof.sequence = 28
    overtaken = roof.reading()
    answer = roof.answer(1200ms)
    expect send("ann", answer) == "ack j 30 slow {first + 1} finished 1"
    wait(1s)
    expect send("ann", answer) == "ack j 30 late {first + 1} finished 1"
    expect send("ann", overtaken) == "ack j 29 late {first + 1} finished 1"
  })
}

test "an answer that's set aside moves its meter, and leaves its reading waiting" {
  with_server(() => {
    var roof = join("ann", "j", "roof"), hearth = join("bob", "j", "hearth")
    taken = Clock.monotonic()
    expect roof.measure(pressure: 7) == "waiting" and hearth.news().is_empty()
    roof.socket = "cat"
    expect roof.sync(round_trip: 1200ms) == "slow"
    wait_until(taken + 1300ms)
    expect hearth.measure() == "paired"
    expect shared_news(edit roof, edit hearth) == "draft j {roof.measurement} 1 7 2 2"
    expect inbox("ann").is_empty()
    expect send("ann", roof.reading()) == "error j 4 unsynced"
  })
}

test "an answer that's set aside keeps its meter's position, but doesn't extend its sync's minute" {
  with_server(() => {
    probed = Clock.monotonic()
    var roof = join("ann", "j", "roof"), hearth = join("bob", "j", "hearth")
    first = roof.measurement
    wait_until(probed + 20s - 1200ms)
    expect roof.sync(round_trip: 1200ms) == "slow" and hearth.sync() == "synced"
    wait_until(probed + 40s)
    expect hearth.sync() == "synced"
    wait_until(probed + 45s)
    expect sync("cat", "j roof cat", 1) == "error j 1 taken"
    wait_until(probed + 59s)
    take_drafts(edit roof, edit hearth, 1, [7])
    wait_until(probed + 60s)
    expect hearth.sync() == "synced"
    wait_until(probed + 61s)
    expect roof.measure() == "refused"
    expect shared_news(edit roof, edit hearth) == "refused j {first + 1} clocks-unknown"
  })
}
