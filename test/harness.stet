// Helpers for the scripts, which talk to the built server over real sockets.
import exec
import net
import settings
import tasks

// The default for --max-jobs.
pub const job_count = 10_000

// The time limits are wide, so that a pause on a busy machine doesn't cause a refusal.
pub const wide: List<Text> = [
  "--max-jobs-per-address", "20000", "--max-skew", "10s", "--window", "30s", "--expiry", "30s",
]

pub fn connect(port: net.Port) -> net.Socket {
  :ok(socket) = Udp.connect("127.0.0.1", port) else panic("couldn't open a socket")
  socket
}

pub fn send(socket: net.Socket, line: Str) {
  if Udp.write(socket, line) is not :sent { panic("couldn't send {line}") }
}

// Returns the words of the next datagram, which has to begin with `prefix`.
pub fn receive(socket: net.Socket, prefix: Str) -> List<Text> {
  var bytes = List<u8>()
  if tasks.limit_waits(10s, () => Udp.receive(socket, edit bytes, 512)) is not :ok(_, _) {
    panic("no {prefix} arrived")
  }

  line = bytes.utf8_lossy()
  if not line.starts_with(prefix) { panic("expected {prefix}, but got {line}") }
  line.words().map(word => copy word)
}

pub fn answer_probe(socket: net.Socket, job: Str, position: Str) {
  send(socket, "sync {job} {position} m-{position}".pad_end(512))
  token = receive(socket, "probe {job} ")[2]
  send(socket, "clock {job} {position} m-{position} 0 {Clock.now().ms()} {token}")
}

// `fields` is the SEQ, the measurement and the flue.
pub fn send_reading(socket: net.Socket, job: Str, position: Str, fields: Str, pressure: Int) {
  send(socket, "reading {job} {position} m-{position} {fields} {Clock.now().ms()} {pressure}")
}

pub fn with_server(flags: [Text], scenario: fn(net.Port)) {
  program = Env.get("PROGRAM") else panic("PROGRAM isn't set")
  port = settings.port("PORT") else panic("PORT isn't set")
  command = exec.any_program(program, ["--listen", "127.0.0.1:{port}"] + flags)
  :started(server) = exec.start(command, exec.Start { output: :pipe, error: :inherit })
    else panic("the server didn't start")
  if Exec.stream(server, :output)?.next() is none { panic("the server didn't start") }
  scenario(port)
  if exec.stop(server, :term, 10s) is not :exited(0) { panic("the server didn't stop cleanly") }
}
