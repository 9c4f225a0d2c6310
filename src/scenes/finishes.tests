// Finishing a measurement.
import tasks
import server/scenarios { wait }
import ../main { with_server }
import ./datagrams { inbox, send }
import ./meters { join, shared_news, take_drafts }

with scenarios

test "a finish sends both the result, once, and they go on to the next flue with no refusal" {
  with_server(() => {
    var roof = join("ann", "j", "roof"), hearth = join("bob", "j", "hearth")
    first = roof.measurement
    take_drafts(edit roof, edit hearth, 1, [12_000, 12_500, 11_001])
    line = hearth.finishing(first)
    expect send("bob", line) == "ack j 5 finished {first + 1} finished 1"
    expect shared_news(edit roof, edit hearth) == "result j {first} 1 3 11834 11001 12500"
    expect send("bob", line) == "ack j 5 late {first + 1} finished 1"
    expect send("ann", roof.finishing(first)) == "ack j 5 abandoned {first + 1} finished 1"
    expect inbox("ann").is_empty() and inbox("bob").is_empty()

    roof.measurement = first
    expect roof.measure(flue: 1) == "abandoned"
    take_drafts(edit roof, edit hearth, 2, [-1, -2])
    expect roof.finish() == "too-few"
    take_drafts(edit roof, edit hearth, 2, [-3, -4])
    expect roof.finish() == "finished"
    expect shared_news(edit roof, edit hearth) == "result j {first + 1} 2 4 -3 -4 -1"
  })
}

test "a finish with too few drafts lets the measurement go on, and its copy never finishes it" {
  (flags, needed): (List<Str>, Int) = each(([], 3), (["--min-drafts", "1"], 1))
  with_server(flags, () => {
    var roof = join("ann", "j", "roof"), hearth = join("bob", "j", "hearth")
    first = roof.measurement
    take_drafts(edit roof, edit hearth, 1, List.filled(needed - 1, 7))
    early = hearth.finishing(first)
    expect send("bob", early) == "ack j {hearth.sequence} too-few {first}"
    take_drafts(edit roof, edit hearth, 1, [7])
    expect hearth.submit(early) == "late" and hearth.finish() == "finished"
    expect shared_news(edit roof, edit hearth) == "result j {first} 1 {needed} 7 7 7"
  })
}

test "a finish that's overtaken, or isn't from the holder at its address, finishes nothing" {
  with_server(() => {
    var roof = join("ann", "j", "roof"), hearth = join("bob", "j", "hearth")
    take_drafts(edit roof, edit hearth, 1, [1, 2, 3])
    line = roof.finishing(roof.measurement)
    expect send(each("bob", "eve"), line) == "error j 5 unsynced"
    expect send("ann", line.replace("ann", "eve")) == "error j 5 unsynced"
    expect send("ann", line.replace(" j ", " k ")) == "error k 5 unsynced"
    expect roof.sync() == "synced" and roof.submit(line) == "late"
    expect inbox("bob").is_empty() and roof.finish() == "finished"
  })
}

test "a result leaves out refused drafts, and a finish voids the waiting readings" {
  with_server(() => {
    var roof = join("ann", "j", "roof"), hearth = join("bob", "j", "hearth")
    first = roof.measurement
    take_drafts(edit roof, edit hearth, 1, [900, 900, 900])
    for flue in [2, 1] {
      expect roof.measure(flue) == "refused"
      _ = shared_news(edit roof, edit hearth)
    }

    take_drafts(edit roof, edit hearth, 1, [1, 2, 3])
    expect roof.measure() == "waiting" and roof.finish() == "finished"
    expect shared_news(edit roof, edit hearth) == "result j {first + 2} 1 3 2 1 3"
    expect hearth.measure() == "waiting" and hearth.finish() == "too-few"
  })
}

test "finishes and their copies that arrive together give each operator one result" {
  with_server(() => {
    var roof = join("ann", "j", "roof"), hearth = join("bob", "j", "hearth")
    first = roof.measurement
    take_drafts(edit roof, edit hearth, 1, [1, 2, 3])
    datagrams = [("ann", roof.finishing(first)), ("bob", hearth.finishing(first))]
    heard = simulate(only: [], () => tasks.map(datagrams, ((socket, line)) => {
      replies = [send(socket, line), send(socket, line)]
      _ = tasks.sleep(1s)  // The partner's task may start late.
      replies + inbox(socket)
    }))

    for lines in heard {
      expect lines.filter(line => not line.starts_with("ack ")) == ["result j {first} 1 3 2 1 3"]
    }
  })
}

test "the hearth can finish after the roof has been silent for 70 seconds" {
  with_server(() => {
    var roof = join("ann", "j", "roof"), hearth = join("bob", "j", "hearth")
    first = roof.measurement
    take_drafts(edit roof, edit hearth, 1, [1, 2, 3])
    wait(70s)
    expect hearth.finish() == "finished"
    expect shared_news(edit roof, edit hearth) == "result j {first} 1 3 2 1 3"
  })
}
