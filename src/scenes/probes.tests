// Probes and their tokens, and what a stranger is sent.
import server/scenarios { kill, start, wait }
import ../main { with_server }
import ./datagrams { send, token_for }

with scenarios

test "a token is good only for its own address, job, position and meter, and not for long" {
  with_server(() => {
    token = token_for("ann", "elm roof a")
    expect send("bob", "clock elm roof a 1 5000 {token}") == "error elm 1 unsynced"
    expect send("ann", "clock oak roof a 1 5000 {token}") == "error oak 1 unsynced"
    expect send("ann", "clock elm hearth a 1 5000 {token}") == "error elm 1 unsynced"
    expect send("ann", "clock elm roof b 1 5000 {token}") == "error elm 1 unsynced"
    expect send("ann", "clock elm roof a 1 5000 guess") == "error elm 1 unsynced"
    wait(5001ms)
    expect send("ann", "clock elm roof a 1 5000 {token}") == "error elm 1 unsynced"
  })
}

test "a token from before a restart is useless" {
  with_server(() => {
    token = token_for("ann", "elm roof a")
    kill()
    start([])
    expect send("ann", "clock elm roof a 1 5000 {token}") == "error elm 1 unsynced"
  })
}

test "a sync needs padding, and 160 bytes is enough for the longest name" {
  with_server(() => {
    expect send("ann", "sync elm roof a") == ""
    expect token_for("ann", "{"j".repeat(32)} roof a") != ""
  })
}

test "the shortest request from a stranger gets a reply that's no longer" {
  with_server(() => {
    line = each("clock j roof m 0 0 t", "reading j roof m 0 0 0 0 0", "finish j roof m 0 0")
    expect send("ann", line) == "error j 0 unsynced"
    expect "error j 0 unsynced\n".size <= line.size
  })
}
