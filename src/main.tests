// A scene runs the real main on a simulated network and clock. Those here are about the program as
// a whole, and scenes/ has a file for each other subject.
import server/scenarios { checkpoint, run_command, send_sigterm, udp_connect_to }
import ./scenes/datagrams { send }
import ./scenes/meters { sync }

with scenarios

// Each of these names is a UDP socket with an address of its own.
const sockets: List<Text> = ["ann", "bob", "cat", "dan", "eve"]

pub fn with_server(flags: [Str] = [], scenario: fn()) {
  scenarios.run(main, settings: ["--listen", "127.0.0.1:8090"] + flags, () => {
    for socket in sockets { udp_connect_to(socket, 8090) }
    scenario()
  })
}

test "the server doesn't start with an option that's out of range, and names it" {
  (option, value) = each(("--min-drafts", "0"), ("--window", "0ms"), ("--max-skew", "25h"))
  scenarios.run(main, autostart: false, () => {
    run = run_command("--listen 127.0.0.1:8090 {option} {value}")
    expect run.exit_code == 2 and run.stdout == "" and run.stderr.contains(option)
  })
}

test "a datagram that isn't a request gets no reply" {
  with_server(() => {
    line = each("hello", "ack elm 1 synced", "sync elm attic a", "sync elm/2 roof a")
    expect send("ann", line.pad_end(160)) == ""
    expect send("ann", "sync elm roof a".pad_end(513)) == ""
  })
}

test "a shutdown is prompt" {
  with_server(() => {
    _ = sync("ann", "elm roof a", 1)
    since = checkpoint()
    send_sigterm()
    expect since.exit_codes() == [0] and checkpoint().at - since.at < 1000
  })
}
