// Changes of flue during a measurement.
import server/scenarios
import ../main { with_server }
import ./datagrams { inbox, send }
import ./meters { join, shared_news }

with scenarios

test "both are told of a change of flue, and then need fresh readings from one flue" {
  with_server(() => {
    var roof = join("ann", "elm", "roof"), hearth = join("bob", "elm", "hearth")
    first = roof.measurement
    expect roof.measure(flue: 1) == "waiting"
    expect roof.measure(flue: 2) == "refused"
    expect shared_news(edit roof, edit hearth) == "refused elm {first + 1} flue-changed roof 1 2"

    expect hearth.measure(flue: 1) == "waiting" and roof.news().is_empty()
    expect roof.measure(flue: 2) == "refused"
    expect shared_news(edit roof, edit hearth) == "refused elm {first + 2} different-flues 2 1"

    expect hearth.measure(flue: 2) == "refused"
    expect shared_news(edit roof, edit hearth) == "refused elm {first + 3} flue-changed hearth 1 2"

    expect hearth.measure(flue: 2, pressure: -9000) == "waiting" and roof.news().is_empty()
    expect roof.measure(flue: 2) == "paired"
    expect shared_news(edit roof, edit hearth) == "draft elm {first + 3} 2 9000 5 4"
  })
}

test "both are told of a change of flue that a clock answer overtook" {
  with_server(() => {
    var roof = join("ann", "elm", "roof"), hearth = join("bob", "elm", "hearth")
    first = roof.measurement
    expect roof.measure(flue: 1) == "waiting"
    moved = roof.reading(flue: 2)
    expect roof.sync() == "synced"
    expect roof.submit(moved) == "refused"
    expect shared_news(edit roof, edit hearth) == "refused elm {first + 1} flue-changed roof 1 2"
    expect hearth.measure(flue: 1) == "waiting"
  })
}

test "both are told of a visit to another flue that a later reading overtook, and only once" {
  with_server(() => {
    var roof = join("ann", "elm", "roof"), hearth = join("bob", "elm", "hearth")
    first = roof.measurement
    expect roof.measure(flue: 1) == "waiting"
    before_visit = hearth.reading(flue: 1)
    visit = roof.reading(flue: 2)
    expect roof.measure(flue: 1) == "waiting"
    expect roof.submit(visit) == "refused"
    expect shared_news(edit roof, edit hearth) == "refused elm {first + 1} flue-changed roof 2 1"
    expect hearth.submit(before_visit) == "abandoned" and roof.news().is_empty()

    expect roof.measure(flue: 1) == "waiting" and roof.submit(visit) == "late"
    expect hearth.news().is_empty() and hearth.measure(flue: 1) == "paired"
  })
}

test "a meter that missed a refusal learns the reason from its next acknowledgment" {
  with_server(() => {
    var roof = join("ann", "elm", "roof"), hearth = join("bob", "elm", "hearth")
    _ = roof.measure(flue: 1)
    _ = roof.measure(flue: 2)
    _ = inbox("bob")
    expect send("bob", hearth.reading(flue: 2))
      == "ack elm 2 abandoned {roof.measurement} flue-changed roof 1 2"
  })
}
