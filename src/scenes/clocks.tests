// Clocks that differ, that were set, or that tick coarsely.
import sim
import server/scenarios { wait }
import ../main { with_server }
import ./datagrams { inbox, send, token_for }
import ./meters { finish_flue, join, shared_news, take_drafts }

with scenarios

// Rounding and the probes' round trips leave each clock uncertain by a few milliseconds.
test "by default, clocks may differ by half a second" {
  sim.set_max_delay(0ms)
  with_server(() => {
    (skew, status) = each((490ms, "paired"), (501ms, "refused"))
    var roof = join("ann", "elm", "roof", ahead: skew * each(1, -1))
    var hearth = join("bob", "elm", "hearth")
    expect roof.measure() == "waiting" and hearth.news().is_empty()
    expect hearth.measure() == status
  })
}

test "clocks that differ by more than the limit are refused, until one is put right" {
  with_server(["--max-skew", "1s"], () => {
    var roof = join("ann", "elm", "roof", ahead: each(1300ms, -1300ms, 1h, -24h))
    var hearth = join("bob", "elm", "hearth")
    expect roof.measure() == "waiting" and hearth.news().is_empty()
    expect hearth.measure() == "refused"
    expect shared_news(edit roof, edit hearth).contains(" clocks-differ ")

    roof.ahead = 700ms
    expect roof.sync() == "synced"
    expect roof.measure() == "waiting" and hearth.news().is_empty()
    expect hearth.measure() == "paired"
  })
}

test "a waiting reading gives no draft once a sync has shown that its meter's clock is wrong" {
  with_server(() => {
    var roof = join("ann", "elm", "roof"), hearth = join("bob", "elm", "hearth")
    wait(2s)

    // A clock that slips back looks like a slow network, until its next sync.
    roof.ahead = -1500ms
    expect roof.measure() == "waiting" and hearth.news().is_empty()
    expect roof.sync() == "synced"
    expect hearth.measure() == "refused"
    expect shared_news(edit roof, edit hearth).contains(" clocks-differ ")
  })
}

test "an answer that shows the clocks to differ refuses the drafts so far, at once" {
  sim.set_max_delay(0ms)
  with_server(() => {
    var roof = join("ann", "j", "roof"), hearth = join("bob", "j", "hearth")
    first = roof.measurement
    wait(2s)
    roof.ahead = -1800ms
    take_drafts(edit roof, edit hearth, 1, [1, 2, 3])
    (delay, status) = each((300ms, "slow"), (0ms, "synced"))
    answer = roof.delayed_answer(delay)
    refusal: Text = "{first + 1} clocks-differ 1796"
    expect send("ann", answer) == "ack j 5 {status} {refusal}"
    expect shared_news(edit roof, edit hearth) == "refused j {refusal}"
    expect send("ann", answer) == "ack j 5 late {refusal}"
    expect inbox("ann").is_empty() and inbox("bob").is_empty()

    roof.ahead = 0s
    if status == "synced" { expect roof.sync() == "synced" }
    expect send("bob", hearth.finishing(first)) == "ack j 5 abandoned {refusal}"
    expect hearth.report() == ["reported j 0"]
    expect roof.sync() == "synced"
    expect finish_flue(edit roof, edit hearth, 1, [3000, 3000, 3000])
      == "result j {first + 1} 1 3 3000 3000 3000"
  })
}

test "a finish gives no result once a sync has shown that the clocks differ" {
  with_server(() => {
    var roof = join("ann", "j", "roof"), hearth = join("bob", "j", "hearth")
    first = roof.measurement
    take_drafts(edit roof, edit hearth, 1, [1, 2, 3])
    roof.ahead = 1h
    line = hearth.finishing(first)
    expect roof.sync() == "synced"
    (refusal, skew) = shared_news(edit roof, edit hearth).cut_last(' ')
    expect refusal == "refused j {first + 1} clocks-differ"
    expect skew?.to_int() is some(ms) and 3_599_900 <= ms <= 3_600_000
    expect hearth.submit(line) == "abandoned" and hearth.finish() == "too-few"
  })
}

test "an answer that's set aside leaves nothing to finish, if its clock is far ahead" {
  with_server(() => {
    var roof = join("ann", "j", "roof"), hearth = join("bob", "j", "hearth")
    first = roof.measurement
    take_drafts(edit roof, edit hearth, 1, [1, 2, 3])
    line = hearth.finishing(first)
    roof.ahead = 1h
    expect roof.sync(round_trip: 1200ms) == "slow"
    expect shared_news(edit roof, edit hearth).starts_with("refused j {first + 1} clocks-differ ")
    expect hearth.submit(line) == "abandoned"
  })
}

test "an answer that's only slow refuses nothing" {
  with_server(() => {
    var roof = join("ann", "j", "roof"), hearth = join("bob", "j", "hearth")
    first = roof.measurement
    wait(2s)
    take_drafts(edit roof, edit hearth, 1, [1, 2, 3])
    expect send("ann", roof.delayed_answer(300ms)) == "ack j 5 slow {first}"
    expect inbox("ann").is_empty() and inbox("bob").is_empty()
    expect finish_flue(edit roof, edit hearth, 1, []) == "result j {first} 1 3 2 1 3"
  })
}

test "an answer that shows a difference before the first draft refuses nothing" {
  with_server(() => {
    var roof = join("ann", "j", "roof")
    _ = join("bob", "j", "hearth")
    wait(2s)
    roof.ahead = -1800ms
    (delay, status) = each((300ms, "slow"), (0ms, "synced"))
    expect send("ann", roof.delayed_answer(delay)) == "ack j 2 {status} {roof.measurement}"
    expect inbox("ann").is_empty() and inbox("bob").is_empty()
  })
}

test "an answer that shows a difference after the finish leaves the result standing" {
  with_server(() => {
    var roof = join("ann", "j", "roof"), hearth = join("bob", "j", "hearth")
    first = roof.measurement
    _ = finish_flue(edit roof, edit hearth, 1, [12_000, 12_000, 12_000])
    roof.ahead = 1h
    expect send("ann", roof.answer()) == "ack j 5 synced {first + 1} finished 1"
    expect inbox("ann").is_empty() and inbox("bob").is_empty()
    expect hearth.report() == ["result j {first} 1 3 12000 12000 12000", "reported j 1"]
  })
}

test "a slow answer that shows a clock was set stops drafts until its meter has synced" {
  with_server(() => {
    var roof = join("ann", "j", "roof"), hearth = join("bob", "j", "hearth")
    first = roof.measurement

    // The larger changes also show that the clocks differ, which would refuse any earlier drafts.
    (change, count): (Duration, Int) = each((1h, 0), (600ms, 0), (-3s, 0), (300ms, 2))
    drafts = [1, 2, 3]
    take_drafts(edit roof, edit hearth, 1, drafts[..count])
    wait(5s)
    roof.ahead = change
    expect roof.sync(round_trip: 1200ms) == "slow" and inbox("bob").is_empty()
    if each(true, false) {
      expect roof.measure() == "refused"
      expect shared_news(edit roof, edit hearth) == "refused j {first + 1} clocks-unknown"
    } else {
      roof.ahead = 0s
      expect roof.sync() == "synced"
      expect finish_flue(edit roof, edit hearth, 1, drafts[count..]) == "result j {first} 1 3 2 1 3"
    }
  })
}

test "a right clock that ticks every 10 ms keeps its drafts" {
  sim.set_max_delay(0ms)
  with_server(() => {
    var roof = join("ann", "j", "roof"), hearth = join("bob", "j", "hearth")
    first = roof.measurement
    take_drafts(edit roof, edit hearth, 1, List.filled(20, 12_000))
    roof.ahead = -8ms
    expect send("ann", roof.delayed_answer(0ms)) == "ack j 22 synced {first}"
    wait(1s)
    roof.ahead = 0ms
    expect send("ann", roof.reading(pressure: 12_000)) == "ack j 23 waiting {first}"
    expect hearth.news().is_empty() and hearth.measure() == "paired"
    expect shared_news(edit roof, edit hearth) == "draft j {first} 1 12000 23 22"
    expect finish_flue(edit roof, edit hearth, 1, []) == "result j {first} 1 21 12000 12000 12000"
  })
}

test "a slow answer that's stamped 1 ms before its meter's last reading costs no draft" {
  with_server(() => {
    var roof = join("ann", "j", "roof"), hearth = join("bob", "j", "hearth")
    first = roof.measurement
    take_drafts(edit roof, edit hearth, 1, List.filled(20, 12_000))
    (probe_delay, answer_delay) = each((1200ms, 0ms), (0ms, 1200ms))
    token = token_for("ann", roof.origin)
    wait(probe_delay)
    time = roof.time()
    expect roof.submit(roof.reading(pressure: 12_000, stamp: time + 1)) == "waiting"
    wait(answer_delay)
    expect send("ann", roof.clock(time, token)) == "ack j 23 slow {first}"
    expect hearth.news().is_empty() and hearth.measure() == "paired"
    expect shared_news(edit roof, edit hearth) == "draft j {first} 1 12000 22 22"
  })
}
