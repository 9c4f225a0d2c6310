// Keeping, reporting and withdrawing results.
import server/scenarios
import ../main { with_server }
import ./datagrams { inbox, send }
import ./meters { finish_flue, join, shared_news, take_drafts }

with scenarios

test "a job keeps each flue's latest result through refusals, and reports them to the asker" {
  with_server(() => {
    var roof = join("ann", "j", "roof"), hearth = join("bob", "j", "hearth")
    first = roof.measurement
    one = finish_flue(edit roof, edit hearth, 1, [12_000, 12_500, 11_001])
    two = finish_flue(edit roof, edit hearth, 2, [-1, -2, -3, -4])
    take_drafts(edit roof, edit hearth, 3, [1, 2, 3])
    expect roof.measure(flue: 4) == "refused"
    expect shared_news(edit roof, edit hearth) == "refused j {first + 3} flue-changed roof 3 4"
    stale = roof.finishing(first + 2)
    expect roof.submit(stale) == "abandoned" and roof.finish() == "too-few"
    expect roof.report() == [one, two, "reported j 2"] and inbox("bob").is_empty()

    expect roof.measure(flue: 1) == "refused"
    _ = shared_news(edit roof, edit hearth)
    expect hearth.measure(flue: 1) == "refused"
    _ = shared_news(edit roof, edit hearth)
    again = finish_flue(edit roof, edit hearth, 1, [9000, 9000, 9000])
    expect again == "result j {first + 5} 1 3 9000 9000 9000"
    expect hearth.report() == [again, two, "reported j 2"]
  })
}

test "a job has room for the results of 32 flues, which can be finished again" {
  with_server(() => {
    var roof = join("ann", "j", "roof"), hearth = join("bob", "j", "hearth")
    var lines = List<Text>()
    for flue in reverse 1..33 {
      expect roof.sync() == "synced" and hearth.sync() == "synced"
      lines.insert(0, finish_flue(edit roof, edit hearth, flue, [1, 2, 3]))
    }

    number = roof.measurement
    take_drafts(edit roof, edit hearth, 33, [1, 2, 3])
    line = roof.finishing(number)
    expect send("ann", line) == "ack j {roof.sequence} full {number} finished 1"
    take_drafts(edit roof, edit hearth, 33, [4])

    expect roof.measure(flue: 7) == "refused"
    _ = shared_news(edit roof, edit hearth)
    expect hearth.measure(flue: 7) == "refused"
    _ = shared_news(edit roof, edit hearth)
    for _ in 0..3 {
      expect roof.measure(flue: 7, pressure: 2_147_483_647) == "waiting"
        and hearth.news().is_empty()
      expect hearth.measure(flue: 7, pressure: -2_147_483_648) == "paired"
      _ = shared_news(edit roof, edit hearth)
    }

    expect roof.finish() == "finished"
    lines[6] = "result j {number + 2} 7 3 4294967295 4294967295 4294967295"
    expect shared_news(edit roof, edit hearth) == lines[6]
    expect roof.report() == lines + ["reported j 32"]
  })
}

test "a report from anyone but the holder, at its address, gets no reply" {
  with_server(() => {
    var roof = join("ann", "j", "roof"), hearth = join("bob", "j", "hearth")
    _ = finish_flue(edit roof, edit hearth, 1, [1, 2, 3])
    (socket, origin) = each(
      ("eve", "j roof ann"),
      ("bob", "j roof ann"),
      ("ann", "j roof eve"),
      ("ann", "j hearth ann"),
      ("ann", "k roof ann"),
    )
    expect send(socket, "report {origin}") == ""
    expect inbox("ann").is_empty() and inbox("bob").is_empty()
  })
}

test "a change of flue that comes to light after the finish withdraws the result, once" {
  with_server(() => {
    var roof = join("ann", "j", "roof"), hearth = join("bob", "j", "hearth")
    first = roof.measurement
    take_drafts(edit roof, edit hearth, 1, [1, 2])
    held = roof.reading(flue: 2)
    _ = finish_flue(edit roof, edit hearth, 1, [3])
    take_drafts(edit roof, edit hearth, 3, [4, 5])
    expect send("ann", held) == "ack j 4 late {first + 1} finished 1"
    for socket in ["ann", "bob"] {
      expect inbox(socket) == ["withdrawn j {first} flue-changed roof 2 1"]
    }

    expect roof.submit(held) == "late" and inbox("ann").is_empty() and inbox("bob").is_empty()
    expect roof.report() == ["reported j 0"]
    expect finish_flue(edit roof, edit hearth, 3, [6]) == "result j {first + 1} 3 3 5 4 6"
  })
}

test "a move after all that the server had at the finish leaves the result standing" {
  with_server(() => {
    var roof = join("ann", "j", "roof"), hearth = join("bob", "j", "hearth")
    take_drafts(edit roof, edit hearth, 1, [1, 2, 3])
    held = roof.reading(flue: 2)
    line = finish_flue(edit roof, edit hearth, 1, [])
    take_drafts(edit roof, edit hearth, 3, [4, 5])
    expect roof.submit(held) == "late" and inbox("bob").is_empty()
    expect roof.report() == [line, "reported j 1"]
  })
}

test "a withdrawal makes room for a flue whose finish got full" {
  with_server(() => {
    var roof = join("ann", "j", "roof"), hearth = join("bob", "j", "hearth")
    first = roof.measurement
    held = roof.reading(flue: 99)
    drafts = [12_000, 12_000, 12_000]
    for flue in 1..=32 {
      _ = finish_flue(edit roof, edit hearth, flue, drafts)
      expect roof.sync() == "synced" and hearth.sync() == "synced"
    }

    take_drafts(edit roof, edit hearth, 33, drafts)
    expect hearth.finish() == "full" and roof.submit(held) == "late"
    expect shared_news(edit roof, edit hearth) == "withdrawn j {first} flue-changed roof 99 1"
    expect finish_flue(edit roof, edit hearth, 33, [])
      == "result j {first + 32} 33 3 12000 12000 12000"
    expect hearth.report().last() == "reported j 32"
  })
}
