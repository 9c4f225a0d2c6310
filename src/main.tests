// These tests run the real main on a simulated network and clock.
import tasks
import server/scenarios { checkpoint, kill, move_clock, send_sigterm, start, udp_connect_to, wait }
import ./scenes/datagrams { inbox, send }
import ./scenes/meters { finish_flue, join, shared_news, sync, take_drafts }

with scenarios

// Each of these names is a UDP socket with an address of its own.
const sockets: List<Text> = ["ann", "bob", "cat", "dan", "eve"]

pub fn with_server(flags: [Str] = [], scenario: fn()) {
  scenarios.run(main, settings: ["--listen", "127.0.0.1:8090"] + flags, () => {
    for socket in sockets { udp_connect_to(socket, 8090) }
    scenario()
  })
}

test "each reading is relayed to the partner, both get the draft, and another job hears nothing" {
  with_server(() => {
    var roof = join("ann", "elm", "roof"), hearth = join("bob", "elm", "hearth")
    _ = join("cat", "oak", "hearth")
    number = roof.measurement
    time = roof.time()
    expect send("ann", "reading elm roof ann 5 {number} 2 {time} -1500")
      == "ack elm 5 waiting {number}"
    expect inbox("bob") == ["relay elm roof 5 {number} 2 {time} -1500"]
    expect send("bob", "reading elm hearth bob 9 {number} 2 {time + 1} -14000\r\n")
      == "ack elm 9 paired {number}"
    draft = "draft elm {number} 2 12500 5 9"
    expect inbox("ann") == ["relay elm hearth 9 {number} 2 {time + 1} -14000", draft]
    expect inbox("bob") == [draft]
    expect inbox("cat").is_empty()
  })
}

test "both are told of a change of flue, and then need fresh readings from one flue" {
  with_server(() => {
    var roof = join("ann", "elm", "roof"), hearth = join("bob", "elm", "hearth")
    first = roof.measurement
    expect roof.measure(flue: 1) == "waiting"
    expect roof.measure(flue: 2) == "refused"
    expect shared_news(edit roof, edit hearth) == "refused elm {first + 1} flue-changed roof 1 2"

    expect hearth.measure(flue: 1) == "waiting" and roof.news().is_empty()
    expect roof.measure(flue: 2) == "refused"
    expect shared_news(edit roof, edit hearth) == "refused elm {first + 2} different-flues 2 1"

    expect hearth.measure(flue: 2) == "refused"
    expect shared_news(edit roof, edit hearth) == "refused elm {first + 3} flue-changed hearth 1 2"

    expect hearth.measure(flue: 2, pressure: -9000) == "waiting" and roof.news().is_empty()
    expect roof.measure(flue: 2) == "paired"
    expect shared_news(edit roof, edit hearth) == "draft elm {first + 3} 2 9000 5 4"
  })
}

test "both are told of a change of flue that a clock answer overtook" {
  with_server(() => {
    var roof = join("ann", "elm", "roof"), hearth = join("bob", "elm", "hearth")
    first = roof.measurement
    expect roof.measure(flue: 1) == "waiting"
    moved = roof.reading(flue: 2)
    expect roof.sync() == "synced"
    expect roof.submit(moved) == "refused"
    expect shared_news(edit roof, edit hearth) == "refused elm {first + 1} flue-changed roof 1 2"
    expect hearth.measure(flue: 1) == "waiting"
  })
}

test "both are told of a visit to another flue that a later reading overtook, and only once" {
  with_server(() => {
    var roof = join("ann", "elm", "roof"), hearth = join("bob", "elm", "hearth")
    first = roof.measurement
    expect roof.measure(flue: 1) == "waiting"
    before_visit = hearth.reading(flue: 1)
    visit = roof.reading(flue: 2)
    expect roof.measure(flue: 1) == "waiting"
    expect roof.submit(visit) == "refused"
    expect shared_news(edit roof, edit hearth) == "refused elm {first + 1} flue-changed roof 2 1"
    expect hearth.submit(before_visit) == "abandoned" and roof.news().is_empty()

    expect roof.measure(flue: 1) == "waiting" and roof.submit(visit) == "late"
    expect hearth.news().is_empty() and hearth.measure(flue: 1) == "paired"
  })
}

test "a meter that missed a refusal learns the reason from its next acknowledgment" {
  with_server(() => {
    var roof = join("ann", "elm", "roof"), hearth = join("bob", "elm", "hearth")
    _ = roof.measure(flue: 1)
    _ = roof.measure(flue: 2)
    _ = inbox("bob")
    expect send("bob", hearth.reading(flue: 2))
      == "ack elm 2 abandoned {roof.measurement} flue-changed roof 1 2"
  })
}

test "a repeated reading is neither relayed nor counted" {
  with_server(() => {
    var roof = join("ann", "elm", "roof"), hearth = join("bob", "elm", "hearth")
    line = roof.reading()
    expect roof.submit(line) == "waiting" and inbox("bob").size == 1
    expect hearth.measure() == "paired"
    _ = shared_news(edit roof, edit hearth)
    expect roof.submit(line) == "late" and inbox("bob").is_empty()
    expect hearth.measure() == "waiting"
  })
}

test "by default, a pair's timestamps may differ by two seconds" {
  with_server(() => {
    var roof = join("ann", "elm", "roof"), hearth = join("bob", "elm", "hearth")
    (gap, status) = each((2000, "paired"), (2001, "waiting"))
    time = roof.time()
    expect roof.measure() == "waiting" and hearth.news().is_empty()
    wait(3s)
    expect hearth.submit(hearth.reading(stamp: time + gap)) == status
  })
}

test "by default, a reading expires after ten seconds, in the server or on its way there" {
  with_server(() => {
    var roof = join("ann", "elm", "roof"), hearth = join("bob", "elm", "hearth")
    (age, status) = each((8950ms, "paired"), (9001ms, "waiting"), (10_001ms, "expired"))
    expect roof.measure() == "waiting" and hearth.news().is_empty()
    wait(1s)
    delayed = hearth.reading()
    wait(age)
    expect hearth.submit(delayed) == status
  })
}

test "the window and the expiry can be set, and the server's date doesn't matter" {
  with_server(["--window", "20s", "--expiry", "15s"], () => {
    var roof = join("ann", "elm", "roof"), hearth = join("bob", "elm", "hearth")
    expect roof.measure() == "waiting" and hearth.news().is_empty()
    (delay, status) = each((14s, "paired"), (15s, "waiting"))
    wait(delay)
    move_clock(1h)
    hearth.ahead = -1h
    expect hearth.measure() == status
  })
}

test "a reading from before a restart doesn't count after it" {
  with_server(() => {
    var roof = join("ann", "elm", "roof")
    delayed = roof.reading()
    kill()
    start([])
    expect roof.submit(delayed) == "error elm 2 unsynced"
    expect roof.sync() == "synced"
    expect roof.submit(delayed) == "late"
  })
}

// These readings follow their meters' new clock answers, so only their measurement gives them away.
test "a measurement doesn't come back once the server has restarted or forgotten its job" {
  with_server(() => {
    var roof = join("ann", "elm", "roof"), hearth = join("bob", "elm", "hearth")
    first = roof.measurement
    expect roof.measure(flue: 1) == "waiting" and roof.measure(flue: 2) == "refused"
    _ = shared_news(edit roof, edit hearth)
    if each(true, false) {
      kill()
      start([])
    } else {
      wait(620s)
    }

    expect roof.sync() == "synced" and hearth.sync() == "synced"
    for old_number in [first, first + 1] {
      (roof.measurement, hearth.measurement) = (old_number, old_number)
      expect roof.measure(flue: 2) == "abandoned" and hearth.news().is_empty()
      expect hearth.measure(flue: 2) == "abandoned" and roof.news().is_empty()
    }

    expect roof.measure(flue: 2) == "waiting" and hearth.news().is_empty()
    expect hearth.measure(flue: 2) == "paired"
  })
}

test "readings and their copies that arrive together give each operator one draft" {
  with_server(() => {
    var roof = join("ann", "elm", "roof"), hearth = join("bob", "elm", "hearth")
    datagrams = [("ann", roof.reading(pressure: 5)), ("bob", hearth.reading(pressure: 2))]
    heard = simulate(only: [], () => tasks.map(datagrams, ((socket, line)) => {
      replies = [send(socket, line), send(socket, line)]
      _ = tasks.sleep(1s)  // The partner's task may start late.
      replies + inbox(socket)
    }))

    for lines in heard {
      expect lines.filter(line => line.starts_with("draft "))
        == ["draft elm {roof.measurement} 1 3 2 2"]
      expect lines.count(line => line.starts_with("relay ")) == 1
    }
  })
}

test "a full server opens no more jobs, but serves those that it has" {
  with_server([each("--max-jobs", "--max-jobs-per-address"), "1"], () => {
    var roof = join("ann", "elm", "roof")
    expect sync("cat", "oak roof cat", 1) == "error oak 1 full"
    var hearth = join("bob", "elm", "hearth")
    expect roof.measure() == "waiting" and hearth.news().is_empty()
    expect hearth.measure() == "paired"
  })
}

test "by default, one address can open a thousand jobs" {
  with_server(() => {
    for index in 0..1000 { _ = join("ann", "job-{index}", "roof") }
    expect sync("ann", "one-more roof ann", 1) == "error one-more 1 full"
  })
}

test "an address's quota counts each job that it opened once, until that job is forgotten" {
  with_server(["--max-jobs-per-address", "2"], () => {
    _ = join("ann", "elm", "roof")
    _ = join("bob", "elm", "hearth")
    wait(5m)
    _ = join("cat", "oak", "roof")
    expect sync("dan", "ash roof dan", 1) == "error ash 1 full"

    wait(320s)
    _ = join("dan", "ash", "roof")
    expect sync("eve", "yew roof eve", 1) == "error yew 1 full"

    wait(620s)
    _ = join("eve", "yew", "roof")
    _ = join("ann", "fir", "roof")
    expect sync("bob", "box roof bob", 1) == "error box 1 full"
  })
}

test "a job is forgotten ten minutes after both fall silent, and its readings stay dead" {
  with_server(["--max-jobs", "1"], () => {
    var roof = join("ann", "elm", "roof")
    delayed = roof.reading()
    wait(5m)
    _ = join("bob", "elm", "hearth")
    wait(595s)
    expect sync("cat", "oak roof cat", 1) == "error oak 1 full"
    wait(20s)
    expect roof.submit(delayed) == "error elm 2 unsynced"
    expect roof.sync() == "synced"
    expect roof.submit(delayed) == "late"
  })
}

test "a datagram that isn't a request gets no reply" {
  with_server(() => {
    line = each("hello", "ack elm 1 synced", "sync elm attic a", "sync elm/2 roof a")
    expect send("ann", line.pad_end(160)) == ""
    expect send("ann", "sync elm roof a".pad_end(513)) == ""
  })
}

test "a shutdown is prompt" {
  with_server(() => {
    _ = sync("ann", "elm roof a", 1)
    since = checkpoint()
    send_sigterm()
    expect since.exit_codes() == [0] and checkpoint().at - since.at < 1000
  })
}

test "a finish sends both the result, once, and they go on to the next flue with no refusal" {
  with_server(() => {
    var roof = join("ann", "j", "roof"), hearth = join("bob", "j", "hearth")
    first = roof.measurement
    take_drafts(edit roof, edit hearth, 1, [12_000, 12_500, 11_001])
    line = hearth.finishing(first)
    expect send("bob", line) == "ack j 5 finished {first + 1} finished 1"
    expect shared_news(edit roof, edit hearth) == "result j {first} 1 3 11834 11001 12500"
    expect send("bob", line) == "ack j 5 late {first + 1} finished 1"
    expect send("ann", roof.finishing(first)) == "ack j 5 abandoned {first + 1} finished 1"
    expect inbox("ann").is_empty() and inbox("bob").is_empty()

    roof.measurement = first
    expect roof.measure(flue: 1) == "abandoned"
    take_drafts(edit roof, edit hearth, 2, [-1, -2])
    expect roof.finish() == "too-few"
    take_drafts(edit roof, edit hearth, 2, [-3, -4])
    expect roof.finish() == "finished"
    expect shared_news(edit roof, edit hearth) == "result j {first + 1} 2 4 -3 -4 -1"
  })
}

test "a finish with too few drafts lets the measurement go on, and its copy never finishes it" {
  (flags, needed): (List<Str>, Int) = each(([], 3), (["--min-drafts", "1"], 1))
  with_server(flags, () => {
    var roof = join("ann", "j", "roof"), hearth = join("bob", "j", "hearth")
    first = roof.measurement
    take_drafts(edit roof, edit hearth, 1, List.filled(needed - 1, 7))
    early = hearth.finishing(first)
    expect send("bob", early) == "ack j {hearth.sequence} too-few {first}"
    take_drafts(edit roof, edit hearth, 1, [7])
    expect hearth.submit(early) == "late" and hearth.finish() == "finished"
    expect shared_news(edit roof, edit hearth) == "result j {first} 1 {needed} 7 7 7"
  })
}

test "a finish that's overtaken, or isn't from the holder at its address, finishes nothing" {
  with_server(() => {
    var roof = join("ann", "j", "roof"), hearth = join("bob", "j", "hearth")
    take_drafts(edit roof, edit hearth, 1, [1, 2, 3])
    line = roof.finishing(roof.measurement)
    expect send(each("bob", "eve"), line) == "error j 5 unsynced"
    expect send("ann", line.replace("ann", "eve")) == "error j 5 unsynced"
    expect send("ann", line.replace(" j ", " k ")) == "error k 5 unsynced"
    expect roof.sync() == "synced" and roof.submit(line) == "late"
    expect inbox("bob").is_empty() and roof.finish() == "finished"
  })
}

test "a result leaves out refused drafts, and a finish voids the waiting readings" {
  with_server(() => {
    var roof = join("ann", "j", "roof"), hearth = join("bob", "j", "hearth")
    first = roof.measurement
    take_drafts(edit roof, edit hearth, 1, [900, 900, 900])
    for flue in [2, 1] {
      expect roof.measure(flue) == "refused"
      _ = shared_news(edit roof, edit hearth)
    }

    take_drafts(edit roof, edit hearth, 1, [1, 2, 3])
    expect roof.measure() == "waiting" and roof.finish() == "finished"
    expect shared_news(edit roof, edit hearth) == "result j {first + 2} 1 3 2 1 3"
    expect hearth.measure() == "waiting" and hearth.finish() == "too-few"
  })
}

test "finishes and their copies that arrive together give each operator one result" {
  with_server(() => {
    var roof = join("ann", "j", "roof"), hearth = join("bob", "j", "hearth")
    first = roof.measurement
    take_drafts(edit roof, edit hearth, 1, [1, 2, 3])
    datagrams = [("ann", roof.finishing(first)), ("bob", hearth.finishing(first))]
    heard = simulate(only: [], () => tasks.map(datagrams, ((socket, line)) => {
      replies = [send(socket, line), send(socket, line)]
      _ = tasks.sleep(1s)  // The partner's task may start late.
      replies + inbox(socket)
    }))

    for lines in heard {
      expect lines.filter(line => not line.starts_with("ack ")) == ["result j {first} 1 3 2 1 3"]
    }
  })
}

test "the hearth can finish after the roof has been silent for 70 seconds" {
  with_server(() => {
    var roof = join("ann", "j", "roof"), hearth = join("bob", "j", "hearth")
    first = roof.measurement
    take_drafts(edit roof, edit hearth, 1, [1, 2, 3])
    wait(70s)
    expect hearth.finish() == "finished"
    expect shared_news(edit roof, edit hearth) == "result j {first} 1 3 2 1 3"
  })
}

test "a job keeps each flue's latest result through refusals, and reports them to the asker" {
  with_server(() => {
    var roof = join("ann", "j", "roof"), hearth = join("bob", "j", "hearth")
    first = roof.measurement
    one = finish_flue(edit roof, edit hearth, 1, [12_000, 12_500, 11_001])
    two = finish_flue(edit roof, edit hearth, 2, [-1, -2, -3, -4])
    take_drafts(edit roof, edit hearth, 3, [1, 2, 3])
    expect roof.measure(flue: 4) == "refused"
    expect shared_news(edit roof, edit hearth) == "refused j {first + 3} flue-changed roof 3 4"
    stale = roof.finishing(first + 2)
    expect roof.submit(stale) == "abandoned" and roof.finish() == "too-few"
    expect roof.report() == [one, two, "reported j 2"] and inbox("bob").is_empty()

    expect roof.measure(flue: 1) == "refused"
    _ = shared_news(edit roof, edit hearth)
    expect hearth.measure(flue: 1) == "refused"
    _ = shared_news(edit roof, edit hearth)
    again = finish_flue(edit roof, edit hearth, 1, [9000, 9000, 9000])
    expect again == "result j {first + 5} 1 3 9000 9000 9000"
    expect hearth.report() == [again, two, "reported j 2"]
  })
}

test "a report from anyone but the holder, at its address, gets no reply" {
  with_server(() => {
    var roof = join("ann", "j", "roof"), hearth = join("bob", "j", "hearth")
    _ = finish_flue(edit roof, edit hearth, 1, [1, 2, 3])
    (socket, origin) = each(
      ("eve", "j roof ann"),
      ("bob", "j roof ann"),
      ("ann", "j roof eve"),
      ("ann", "j hearth ann"),
      ("ann", "k roof ann"),
    )
    expect send(socket, "report {origin}") == ""
    expect inbox("ann").is_empty() and inbox("bob").is_empty()
  })
}

test "a job has room for the results of 32 flues, which can be finished again" {
  with_server(() => {
    var roof = join("ann", "j", "roof"), hearth = join("bob", "j", "hearth")
    var lines = List<Text>()
    for flue in reverse 1..33 {
      expect roof.sync() == "synced" and hearth.sync() == "synced"
      lines.insert(0, finish_flue(edit roof, edit hearth, flue, [1, 2, 3]))
    }

    number = roof.measurement
    take_drafts(edit roof, edit hearth, 33, [1, 2, 3])
    line = roof.finishing(number)
    expect send("ann", line) == "ack j {roof.sequence} full {number} finished 1"
    take_drafts(edit roof, edit hearth, 33, [4])

    expect roof.measure(flue: 7) == "refused"
    _ = shared_news(edit roof, edit hearth)
    expect hearth.measure(flue: 7) == "refused"
    _ = shared_news(edit roof, edit hearth)
    for _ in 0..3 {
      expect roof.measure(flue: 7, pressure: 2_147_483_647) == "waiting"
        and hearth.news().is_empty()
      expect hearth.measure(flue: 7, pressure: -2_147_483_648) == "paired"
      _ = shared_news(edit roof, edit hearth)
    }

    expect roof.finish() == "finished"
    lines[6] = "result j {number + 2} 7 3 4294967295 4294967295 4294967295"
    expect shared_news(edit roof, edit hearth) == lines[6]
    expect roof.report() == lines + ["reported j 32"]
  })
}

test "a job with a result is kept until both have been silent for 12 hours" {
  with_server(() => {
    var roof = join("ann", "j", "roof"), hearth = join("bob", "j", "hearth")
    line = finish_flue(edit roof, edit hearth, 1, [1, 2, 3])
    (silence, is_kept) = each((11h, true), (12h - 5s, true), (12h + 20s, false))
    wait(silence)
    var spare = join("cat", "j", "hearth")
    _ = spare.news()
    expected: List<Text> = if is_kept { [line, "reported j 1"] } else { ["reported j 0"] }
    expect spare.report() == expected
  })
}

test "a change of flue that comes to light after the finish withdraws the result, once" {
  with_server(() => {
    var roof = join("ann", "j", "roof"), hearth = join("bob", "j", "hearth")
    first = roof.measurement
    take_drafts(edit roof, edit hearth, 1, [1, 2])
    held = roof.reading(flue: 2)
    _ = finish_flue(edit roof, edit hearth, 1, [3])
    take_drafts(edit roof, edit hearth, 3, [4, 5])
    expect send("ann", held) == "ack j 4 late {first + 1} finished 1"
    for socket in ["ann", "bob"] {
      expect inbox(socket) == ["withdrawn j {first} flue-changed roof 2 1"]
    }

    expect roof.submit(held) == "late" and inbox("ann").is_empty() and inbox("bob").is_empty()
    expect roof.report() == ["reported j 0"]
    expect finish_flue(edit roof, edit hearth, 3, [6]) == "result j {first + 1} 3 3 5 4 6"
  })
}

test "a move after all that the server had at the finish leaves the result standing" {
  with_server(() => {
    var roof = join("ann", "j", "roof"), hearth = join("bob", "j", "hearth")
    take_drafts(edit roof, edit hearth, 1, [1, 2, 3])
    held = roof.reading(flue: 2)
    line = finish_flue(edit roof, edit hearth, 1, [])
    take_drafts(edit roof, edit hearth, 3, [4, 5])
    expect roof.submit(held) == "late" and inbox("bob").is_empty()
    expect roof.report() == [line, "reported j 1"]
  })
}
