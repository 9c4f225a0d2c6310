// Relaying readings, and pairing them into drafts.
import tasks
import server/scenarios { move_clock, wait }
import ../main { with_server }
import ./datagrams { inbox, send }
import ./meters { join, shared_news, wait_until }

with scenarios

test "each reading is relayed to the partner, both get the draft, and another job hears nothing" {
  with_server(() => {
    var roof = join("ann", "elm", "roof"), hearth = join("bob", "elm", "hearth")
    _ = join("cat", "oak", "hearth")
    number = roof.measurement
    time = roof.time()
    expect send("ann", "reading elm roof ann 5 {number} 2 {time} -1500")
      == "ack elm 5 waiting {number}"
    expect inbox("bob") == ["relay elm roof 5 {number} 2 {time} -1500"]
    expect send("bob", "reading elm hearth bob 9 {number} 2 {time + 1} -14000\r\n")
      == "ack elm 9 paired {number}"
    draft = "draft elm {number} 2 12500 5 9"
    expect inbox("ann") == ["relay elm hearth 9 {number} 2 {time + 1} -14000", draft]
    expect inbox("bob") == [draft]
    expect inbox("cat").is_empty()
  })
}

test "a repeated reading is neither relayed nor counted" {
  with_server(() => {
    var roof = join("ann", "elm", "roof"), hearth = join("bob", "elm", "hearth")
    line = roof.reading()
    expect roof.submit(line) == "waiting" and inbox("bob").size == 1
    expect hearth.measure() == "paired"
    _ = shared_news(edit roof, edit hearth)
    expect roof.submit(line) == "late" and inbox("bob").is_empty()
    expect hearth.measure() == "waiting"
  })
}

test "readings and their copies that arrive together give each operator one draft" {
  with_server(() => {
    var roof = join("ann", "elm", "roof"), hearth = join("bob", "elm", "hearth")
    datagrams = [("ann", roof.reading(pressure: 5)), ("bob", hearth.reading(pressure: 2))]
    heard = simulate(only: [], () => tasks.map(datagrams, ((socket, line)) => {
      replies = [send(socket, line), send(socket, line)]
      _ = tasks.sleep(1s)  // The partner's task may start late.
      replies + inbox(socket)
    }))

    for lines in heard {
      expect lines.filter(line => line.starts_with("draft "))
        == ["draft elm {roof.measurement} 1 3 2 2"]
      expect lines.count(line => line.starts_with("relay ")) == 1
    }
  })
}

test "by default, a pair's timestamps may differ by two seconds" {
  with_server(() => {
    var roof = join("ann", "elm", "roof"), hearth = join("bob", "elm", "hearth")
    (gap, status) = each((2000, "paired"), (2001, "waiting"))
    time = roof.time()
    expect roof.measure() == "waiting" and hearth.news().is_empty()
    wait(3s)
    expect hearth.submit(hearth.reading(stamp: time + gap)) == status
  })
}

test "by default, a reading expires after ten seconds, in the server or on its way there" {
  with_server(() => {
    var roof = join("ann", "elm", "roof"), hearth = join("bob", "elm", "hearth")
    (age, status) = each((8950ms, "paired"), (9001ms, "waiting"), (10_001ms, "expired"))
    expect roof.measure() == "waiting" and hearth.news().is_empty()
    wait(1s)
    delayed = hearth.reading()
    wait(age)
    expect hearth.submit(delayed) == status
  })
}

test "the window and the expiry can be set, and the server's date doesn't matter" {
  with_server(["--window", "20s", "--expiry", "15s"], () => {
    var roof = join("ann", "elm", "roof"), hearth = join("bob", "elm", "hearth")
    expect roof.measure() == "waiting" and hearth.news().is_empty()
    (delay, status) = each((14s, "paired"), (15s, "waiting"))
    wait(delay)
    move_clock(1h)
    hearth.ahead = -1h
    expect hearth.measure() == status
  })
}

test "one lost reading puts the later pairs out of step, unless the window is narrow" {
  (flags, figures): (List<Str>, Str) =
    each(([], "10571 2000 22000"), (["--window", "400ms"], "12000 12000 12000"))
  with_server(flags, () => {
    var roof = join("ann", "j", "roof"), hearth = join("bob", "j", "hearth")
    first = roof.measurement
    start = Clock.monotonic()
    for turn in 0..8 {
      wait_until(start + 1s * (turn + 1))
      gust = turn % 2 * 10_000
      (above, below) = (roof.reading(pressure: gust), hearth.reading(pressure: gust - 12_000))
      if turn > 0 { _ = send("bob", below) }
      _ = send("ann", above)
      _ = (inbox("ann"), inbox("bob"))
    }

    expect hearth.finish() == "finished"
    expect shared_news(edit roof, edit hearth) == "result j {first} 1 7 {figures}"
  })
}
