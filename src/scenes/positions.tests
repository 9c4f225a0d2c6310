// Which meter has a position, and at which address.
import tasks
import server/scenarios { wait }
import ../main { with_server }
import ./datagrams { inbox, send, token_for }
import ./meters { Meter, finish_flue, join, shared_news, sync, take_drafts, wait_until }

with scenarios

test "a meter takes a position by answering a probe, and a repeat of its answer is late" {
  with_server(() => {
    answer = "clock elm roof a 1 5000 {token_for("ann", "elm roof a")}"
    expect send("ann", answer).starts_with("ack elm 1 synced ")
    expect send("ann", answer).starts_with("ack elm 1 late ")
    expect sync("ann", "elm roof a", 2).starts_with("ack elm 2 synced ")
  })
}

test "of two meters that ask for a position together, one gets it" {
  with_server(() => {
    replies =
      simulate(only: [], () => tasks.map(["ann", "cat"], name => sync(name, "elm roof {name}", 1)))
    expect replies.count(reply => reply.starts_with("ack elm 1 synced ")) == 1
    expect replies.has("error elm 1 taken")
  })
}

test "a reading counts only from the meter and the address that answered a probe" {
  with_server(() => {
    var roof = Meter { socket: "ann", origin: "elm roof ann" }
    expect roof.measure() == "error elm 1 unsynced"
    _ = join("bob", "elm", "hearth")
    expect roof.measure() == "error elm 2 unsynced"
    expect roof.sync() == "synced"
    expect send("ann", roof.reading().replace("ann", "eve")) == "error elm 4 unsynced"
    roof.socket = "cat"
    expect roof.measure() == "error elm 5 unsynced" and inbox("bob").is_empty()
    expect roof.sync() == "synced" and roof.measure() == "waiting"
  })
}

test "a meter that has moved gets its readings at the new address, despite a late answer" {
  with_server(() => {
    var roof = join("ann", "elm", "roof"), hearth = join("bob", "elm", "hearth")
    delayed = roof.answer()
    roof.socket = "cat"
    expect roof.sync() == "synced"
    expect send("ann", delayed) == "ack elm 2 late {roof.measurement}"
    expect hearth.measure() == "waiting"
    expect inbox("cat").size == 1 and inbox("ann").is_empty()
  })
}

test "a meter that was turned away hears no readings, and the holder still does" {
  with_server(() => {
    var roof = join("ann", "elm", "roof"), hearth = join("bob", "elm", "hearth")
    var stranger = Meter { socket: "cat", origin: "elm roof cat", measurement: roof.measurement }
    expect stranger.sync() == "error elm 1 taken"
    expect stranger.measure() == "error elm 2 unsynced"
    expect hearth.measure() == "waiting"
    expect inbox("ann").size == 1
    expect roof.measure() == "paired"
    expect shared_news(edit roof, edit hearth).starts_with("draft ")
    expect inbox("cat").is_empty()
  })
}

test "a position is kept until its meter has been silent for 30 seconds" {
  with_server(() => {
    _ = sync("ann", "elm roof a", 1)
    wait(29s)
    expect sync("cat", "elm roof c", 1) == "error elm 1 taken"
    expect sync("dan", "oak roof d", 1).starts_with("ack oak 1 synced ")
    wait(1s)
    expect sync("cat", "elm roof c", 2).starts_with("ack elm 2 synced ")
  })
}

test "a report doesn't keep a meter's position" {
  with_server(() => {
    roof = join("ann", "j", "roof")
    wait(30s)
    expect roof.report() == ["reported j 0"]
    _ = join("cat", "j", "roof")
    expect roof.report().is_empty()
  })
}

test "a spare meter takes over from a silent one, which then hears nothing" {
  with_server(() => {
    _ = join("ann", "elm", "roof")
    var hearth = join("bob", "elm", "hearth")
    wait(30s)
    var roof = join("cat", "elm", "roof")
    expect shared_news(edit roof, edit hearth)
      == "refused elm {roof.measurement} meter-changed roof"
    expect hearth.measure() == "waiting"
    expect inbox("cat").size == 1 and inbox("ann").is_empty()
  })
}

test "a meter that was replaced is a stranger, even at its successor's address" {
  with_server(() => {
    var roof = join("ann", "j", "roof"), hearth = join("bob", "j", "hearth")
    visit = roof.reading(flue: 2)
    line = finish_flue(edit roof, edit hearth, 1, [1, 2, 3])
    wait(30s)
    var spare = Meter { socket: each("ann", "cat"), origin: "j roof spare" }
    expect spare.sync() == "synced"
    _ = shared_news(edit spare, edit hearth)

    roof.measurement = spare.measurement
    expect roof.submit(visit) == "error j 2 unsynced"
    expect roof.measure() == "error j 6 unsynced" and roof.finish() == "error j 7 unsynced"
    expect roof.report().is_empty() and inbox("bob").is_empty()
    expect hearth.report() == [line, "reported j 1"]
  })
}

test "a meter that's switched to the other position gives up the first, and its readings" {
  with_server(() => {
    var meter = Meter { socket: "ann", origin: "j hearth m" }
    first_answer = meter.answer()
    expect meter.submit(first_answer) == "synced"
    for _ in 0..3 { expect meter.measure() == "waiting" }
    next = meter.measurement + 1

    meter.origin = "j roof m"
    expect send("ann", meter.answer()) == "ack j 5 synced {next} meter-changed roof"
    expect meter.news() == ["refused j {next} meter-changed roof"]
    expect send("ann", first_answer) == "ack j 1 late {next} meter-changed roof"
    expect send("ann", meter.reading().replace("roof", "hearth")) == "error j 6 unsynced"
    for _ in 0..3 { expect meter.measure(pressure: 7) == "waiting" }
    expect inbox("ann").is_empty()

    var hearth = join("bob", "j", "hearth")
    expect hearth.measure() == "paired"
    expect shared_news(edit meter, edit hearth) == "draft j {next} 1 7 9 2"
  })
}

test "a meter that tries for a position that's taken keeps its own" {
  with_server(() => {
    var roof = join("ann", "j", "roof"), hearth = join("bob", "j", "hearth")
    first = roof.measurement
    wait(10s)
    expect sync("bob", "j roof bob", 2) == "error j 2 taken"
    expect finish_flue(edit roof, edit hearth, 1, [1, 2, 3]) == "result j {first} 1 3 2 1 3"
  })
}

test "a meter that moves to a silent partner's position is refused once, and the results stay" {
  with_server(() => {
    var roof = join("ann", "j", "roof"), mover = join("bob", "j", "hearth")
    line = finish_flue(edit roof, edit mover, 1, [1, 2, 3])
    wait(30s)
    (mover.socket, mover.origin) = ("cat", "j roof bob")
    expect mover.sync() == "synced"
    expect mover.news() == ["refused j {roof.measurement + 1} meter-changed roof"]
    expect mover.measure() == "waiting" and mover.report() == [line, "reported j 1"]
    expect send("bob", "report j hearth bob") == "" and inbox("ann").is_empty()
    expect sync("ann", "j hearth ann", 9) == "ack j 9 synced {mover.measurement} meter-changed roof"
    expect inbox("cat").is_empty()
  })
}

test "an answer only moves a meter if its SEQ is above all of its others, even one that got taken" {
  with_server(() => {
    _ = join("ann", "j", "roof")
    number = join("bob", "j", "hearth").measurement
    wait(28s)
    expect sync("bob", "j roof bob", 5) == "error j 5 taken"
    expect sync("bob", "j roof bob", 1) == "error j 1 taken"
    (routine, highest) = each((2, 5), (7, 7))
    expect sync("bob", "j hearth bob", routine) == "ack j {routine} synced {number}"
    wait(2s)
    expect sync("bob", "j roof bob", highest) == "ack j {highest} late {number}"
    expect sync("bob", "j roof bob", highest + 1)
      == "ack j {highest + 1} synced {number + 1} meter-changed roof"
  })
}

test "two meters can swap ends after 30 seconds, with one refusal" {
  with_server(() => {
    start = Clock.monotonic()
    var ann = join("ann", "j", "roof"), bob = join("bob", "j", "hearth")
    (ann.origin, bob.origin) = ("j hearth ann", "j roof bob")
    wait_until(start + 10s)
    expect ann.sync() == "error j 2 taken" and bob.sync() == "error j 2 taken"

    wait_until(start + 30_100ms)
    next = ann.measurement + 1
    expect send("ann", ann.answer()) == "ack j 3 synced {next} meter-changed hearth"
    expect ann.news() == ["refused j {next} meter-changed hearth"] and inbox("bob").is_empty()
    expect send("bob", bob.answer()) == "ack j 3 synced {next} meter-changed hearth"
    expect inbox("ann").is_empty() and inbox("bob").is_empty()

    bob.measurement = next
    take_drafts(edit bob, edit ann, 1, [12_000])
  })
}
