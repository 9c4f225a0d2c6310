// The quotas on jobs, and what becomes of one that is idle or is lost in a restart.
import server/scenarios { kill, start, wait }
import ../main { with_server }
import ./meters { finish_flue, join, shared_news, sync }

with scenarios

test "a full server opens no more jobs, but serves those that it has" {
  with_server([each("--max-jobs", "--max-jobs-per-address"), "1"], () => {
    var roof = join("ann", "elm", "roof")
    expect sync("cat", "oak roof cat", 1) == "error oak 1 full"
    var hearth = join("bob", "elm", "hearth")
    expect roof.measure() == "waiting" and hearth.news().is_empty()
    expect hearth.measure() == "paired"
  })
}

test "by default, one address can open a thousand jobs" {
  with_server(() => {
    for index in 0..1000 { _ = join("ann", "job-{index}", "roof") }
    expect sync("ann", "one-more roof ann", 1) == "error one-more 1 full"
  })
}

test "an address's quota counts each job that it opened once, until that job is forgotten" {
  with_server(["--max-jobs-per-address", "2"], () => {
    _ = join("ann", "elm", "roof")
    _ = join("bob", "elm", "hearth")
    wait(5m)
    _ = join("cat", "oak", "roof")
    expect sync("dan", "ash roof dan", 1) == "error ash 1 full"

    wait(320s)
    _ = join("dan", "ash", "roof")
    expect sync("eve", "yew roof eve", 1) == "error yew 1 full"

    wait(620s)
    _ = join("eve", "yew", "roof")
    _ = join("ann", "fir", "roof")
    expect sync("bob", "box roof bob", 1) == "error box 1 full"
  })
}

test "a job is forgotten ten minutes after both fall silent, and its readings stay dead" {
  with_server(["--max-jobs", "1"], () => {
    var roof = join("ann", "elm", "roof")
    delayed = roof.reading()
    wait(5m)
    _ = join("bob", "elm", "hearth")
    wait(595s)
    expect sync("cat", "oak roof cat", 1) == "error oak 1 full"
    wait(20s)
    expect roof.submit(delayed) == "error elm 2 unsynced"
    expect roof.sync() == "synced"
    expect roof.submit(delayed) == "late"
  })
}

test "a job with a result is kept until both have been silent for 12 hours" {
  with_server(() => {
    var roof = join("ann", "j", "roof"), hearth = join("bob", "j", "hearth")
    line = finish_flue(edit roof, edit hearth, 1, [1, 2, 3])
    (silence, is_kept) = each((11h, true), (12h - 5s, true), (12h + 20s, false))
    wait(silence)
    var spare = join("cat", "j", "hearth")
    _ = spare.news()
    expected: List<Text> = if is_kept { [line, "reported j 1"] } else { ["reported j 0"] }
    expect spare.report() == expected
  })
}

test "a reading from before a restart doesn't count after it" {
  with_server(() => {
    var roof = join("ann", "elm", "roof")
    delayed = roof.reading()
    kill()
    start([])
    expect roof.submit(delayed) == "error elm 2 unsynced"
    expect roof.sync() == "synced"
    expect roof.submit(delayed) == "late"
  })
}

// These readings follow their meters' new clock answers, so only their measurement gives them away.
test "a measurement doesn't come back once the server has restarted or forgotten its job" {
  with_server(() => {
    var roof = join("ann", "elm", "roof"), hearth = join("bob", "elm", "hearth")
    first = roof.measurement
    expect roof.measure(flue: 1) == "waiting" and roof.measure(flue: 2) == "refused"
    _ = shared_news(edit roof, edit hearth)
    if each(true, false) {
      kill()
      start([])
    } else {
      wait(620s)
    }

    expect roof.sync() == "synced" and hearth.sync() == "synced"
    for old_number in [first, first + 1] {
      (roof.measurement, hearth.measurement) = (old_number, old_number)
      expect roof.measure(flue: 2) == "abandoned" and hearth.news().is_empty()
      expect hearth.measure(flue: 2) == "abandoned" and roof.news().is_empty()
    }

    expect roof.measure(flue: 2) == "waiting" and hearth.news().is_empty()
    expect hearth.measure(flue: 2) == "paired"
  })
}
