// Helpers for scenes, which talk to the server through named UDP sockets.
import server/scenarios { write_bytes }

// Sends a datagram, unless it's empty, and returns the next one that arrives in time, or else "".
pub fn send(socket: Str, line: Str, limit: Duration = 1s) -> Text {
  write_bytes(socket, line, limit).bytes().utf8_lossy().trim_suffix("\n")
}

// Returns all the datagrams that a socket hasn't read yet.
pub fn inbox(socket: Str) -> List<Text> {
  var lines = List<Text>()
  loop {
    line = send(socket, "", limit: 10ms)
    if line.is_empty() { return lines }
    lines.push(line)
  }
}

// `origin` is a job, a position and a meter's name.
pub fn token_for(socket: Str, origin: Str) -> Text {
  probe = send(socket, "sync {origin}".pad_end(160))
  ["probe", _, token] = probe.words().list() else panic("that isn't a probe: {probe}")
  token
}

pub fn word_at(line: Str, index: Int) -> Text {
  line.words().get(index) else panic("too short: {line}")
}

pub fn number_at(line: Str, index: Int) -> Int {
  word_at(line, index).to_int() else panic("not a number: {line}")
}
