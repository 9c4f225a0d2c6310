// These tests run the real main on a simulated network and clock.
import server/scenarios { checkpoint, kill, send_sigterm, start, udp_connect_to, wait, write_bytes }

with scenarios

// Each of these names is a UDP socket with an address of its own.
const sockets: List<Text> = ["ann", "bob", "cat", "dan"]

fn with_server(flags: [Str] = [], scenario: fn()) {
  scenarios.run(main, settings: ["--listen", "127.0.0.1:8090"] + flags, () => {
    for socket in sockets { udp_connect_to(socket, 8090) }
    scenario()
  })
}

// Sends a datagram, unless it's empty, and returns the next one that arrives, or else "".
fn send(socket: Str, line: Str) -> Text {
  write_bytes(socket, line, 10ms).bytes().utf8_lossy().trim_suffix("\n")
}

// `origin` is a job, a position and a meter's name.
fn token_for(socket: Str, origin: Str) -> Text {
  probe = send(socket, "sync {origin}".pad_end(160))
  ["probe", _, token] = probe.words().list() else panic("that isn't a probe: {probe}")
  token
}

fn sync(socket: Str, origin: Str, sequence: Int) -> Text {
  token = token_for(socket, origin)
  send(socket, "clock {origin} {sequence} {Clock.now().ms()} {token}")
}

test "a meter takes a position by answering a probe, and a repeat of its answer is late" {
  with_server(() => {
    answer = "clock elm roof a 1 5000 {token_for("ann", "elm roof a")}"
    expect send("ann", answer) == "ack elm 1 synced"
    expect send("ann", answer) == "ack elm 1 late"
    expect sync("ann", "elm roof a", 2) == "ack elm 2 synced"
  })
}

test "a position is kept until its meter has been silent for 30 seconds" {
  with_server(() => {
    _ = sync("ann", "elm roof a", 1)
    wait(29s)
    expect sync("cat", "elm roof c", 1) == "rejected elm 1 taken"
    expect sync("dan", "oak roof d", 1) == "ack oak 1 synced"
    wait(1s)
    expect sync("cat", "elm roof c", 2) == "ack elm 2 synced"
  })
}

test "a token is good only for its own address, job, position and meter, and not for long" {
  with_server(() => {
    token = token_for("ann", "elm roof a")
    expect send("bob", "clock elm roof a 1 5000 {token}") == "rejected elm 1 unsynced"
    expect send("ann", "clock oak roof a 1 5000 {token}") == "rejected oak 1 unsynced"
    expect send("ann", "clock elm hearth a 1 5000 {token}") == "rejected elm 1 unsynced"
    expect send("ann", "clock elm roof b 1 5000 {token}") == "rejected elm 1 unsynced"
    expect send("ann", "clock elm roof a 1 5000 guess") == "rejected elm 1 unsynced"
    wait(5001ms)
    expect send("ann", "clock elm roof a 1 5000 {token}") == "rejected elm 1 unsynced"
  })
}

test "a token from before a restart is useless" {
  with_server(() => {
    token = token_for("ann", "elm roof a")
    kill()
    start([])
    expect send("ann", "clock elm roof a 1 5000 {token}") == "rejected elm 1 unsynced"
  })
}

test "a sync needs padding, and 160 bytes is enough for the longest name" {
  with_server(() => {
    expect send("ann", "sync elm roof a") == ""
    expect token_for("ann", "{"j".repeat(32)} roof a") != ""
  })
}

test "a datagram that isn't a request gets no reply" {
  with_server(() => {
    line = each("hello", "ack elm 1 synced", "sync elm attic a", "sync elm/2 roof a")
    expect send("ann", line.pad_end(160)) == ""
    expect send("ann", "sync elm roof a".pad_end(513)) == ""
  })
}

test "a shutdown is prompt" {
  with_server(() => {
    _ = sync("ann", "elm roof a", 1)
    since = checkpoint()
    send_sigterm()
    expect since.exit_codes() == [0] and checkpoint().at - since.at < 1000
  })
}
