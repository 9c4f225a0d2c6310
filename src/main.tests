// A scene runs the real main on a simulated network and clock. Those here are about the program as
// a whole, and scenes/ has a file for each other subject.
import server/scenarios { checkpoint, send_sigterm, udp_connect_to }
import ./scenes/datagrams { send }
import ./scenes/meters { sync }

with scenarios

// Each of these names is a UDP socket with an address of its own.
const sockets: List<Text> = ["ann", "bob", "cat", "dan", "eve"]

pub fn with_server(flags: [Str] = [], scenario: fn()) {
  scenarios.run(main, settings: ["--listen", "127.0.0.1:8090"] + flags, () => {
    for socket in sockets { udp_connect_to(socket, 8090) }
    scenario()
  })
}

test "a datagram that isn't a request gets no reply" {
  with_server(() => {
    line = each("hello", "ack elm 1 synced", "sync elm attic a", "sync elm/2 roof a")
    expect send("ann", line.pad_end(160)) == ""
    expect send("ann", "sync elm roof a".pad_end(513)) == ""
  })
}

test "a shutdown is prompt" {
  with_server(() => {
    _ = sync("ann", "elm roof a", 1)
    since = checkpoint()
    send_sigterm()
    expect since.exit_codes() == [0] and checkpoint().at - since.at < 1000
  })
}
