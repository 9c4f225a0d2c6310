// Fills the built server to its limits over real sockets: 10,000 jobs, each with as many unpaired
// readings as it keeps. Every job then has to give the right draft. A second server shows that a
// request for a new job doesn't slow down as jobs are added. A third is given as many results
// as it can keep, and one long measurement.
import exec
import net
import settings
import tasks

const job_count = 10_000
const readings_per_job = 129
const large_quota = 30_000
const flues_per_job = 32
const long_measurement = 50_000

// Datagrams are sent this many at a time, so that the sockets' buffers don't overflow.
const burst = 43

fn connect(port: net.Port) -> net.Socket {
  :ok(socket) = Udp.connect("127.0.0.1", port) else panic("couldn't open a socket")
  socket
}

fn send(socket: net.Socket, line: Str) {
  if Udp.write(socket, line) is not :sent { panic("couldn't send {line}") }
}

// Returns the words of the next datagram, which has to begin with `prefix`.
fn receive(socket: net.Socket, prefix: Str) -> List<Text> {
  var bytes = List<u8>()
  if tasks.limit_waits(10s, () => Udp.receive(socket, edit bytes, 512)) is not :ok(_, _) {
    panic("no {prefix} arrived")
  }

  line = bytes.utf8_lossy()
  if not line.starts_with(prefix) { panic("expected {prefix}, but got {line}") }
  line.words().map(word => copy word)
}

fn answer_probe(socket: net.Socket, job: Str, position: Str) {
  send(socket, "sync {job} {position} m-{position}".pad_end(512))
  token = receive(socket, "probe {job} ")[2]
  send(socket, "clock {job} {position} m-{position} 0 {Clock.now().ms()} {token}")
}

fn inspect(roof: net.Socket, hearth: net.Socket, job: Str) {
  answer_probe(roof, job, "roof")
  number = receive(roof, "ack {job} 0 synced")[4]
  for first in 1..=readings_per_job by burst {
    for sequence in first..first + burst {
      send(roof, "reading {job} roof m-roof {sequence} {number} 1 {Clock.now().ms()} -500")
    }

    for sequence in first..first + burst { _ = receive(roof, "ack {job} {sequence} waiting") }
  }

  answer_probe(hearth, job, "hearth")
  _ = receive(hearth, "ack {job} 0 synced")
  send(hearth, "reading {job} hearth m-hearth 1 {number} 1 {Clock.now().ms()} -12500")
  _ = receive(hearth, "ack {job} 1 paired")
  _ = receive(roof, "relay {job} hearth 1")
  _ = receive(hearth, "draft {job} {number} 1 12000 ")
  _ = receive(roof, "draft {job} {number} 1 12000 ")
}

fn with_server(flags: [Text], scenario: fn(net.Port)) {
  program = Env.get("PROGRAM") else panic("PROGRAM isn't set")
  port = settings.port("PORT") else panic("PORT isn't set")
  command = exec.any_program(program, ["--listen", "127.0.0.1:{port}"] + flags)
  :started(server) = exec.start(command, exec.Start { output: :pipe, error: :inherit })
    else panic("the server didn't start")
  if Exec.stream(server, :output)?.next() is none { panic("the server didn't start") }
  scenario(port)
  if exec.stop(server, :term, 10s) is not :exited(0) { panic("the server didn't stop cleanly") }
}

fn fill_to_the_limits(port: net.Port) {
  roof = connect(port)
  hearth = connect(port)
  for index in 0..job_count { inspect(roof, hearth, index.zero_pad(32)) }

  answer_probe(roof, "one-more", "roof")
  _ = receive(roof, "error one-more 0 full")
}

// Returns the number of the job's first measurement.
fn join_both(roof: net.Socket, hearth: net.Socket, job: Str) -> Int {
  answer_probe(roof, job, "roof")
  _ = receive(roof, "ack {job} 0 synced")
  answer_probe(hearth, job, "hearth")
  receive(hearth, "ack {job} 0 synced")[4].to_int() else panic("that isn't a number")
}

// `fields` is the SEQ, the measurement and the flue. The draft is the largest that there can be.
fn send_pair(roof: net.Socket, hearth: net.Socket, job: Str, fields: Str) {
  send(roof, "reading {job} roof m-roof {fields} {Clock.now().ms()} 2147483647")
  send(hearth, "reading {job} hearth m-hearth {fields} {Clock.now().ms()} -2147483648")
}

// Reads both meters' datagrams, up to a line that begins with `prefix`.
fn skip_to(roof: net.Socket, hearth: net.Socket, prefix: Str) {
  while not receive(roof, "").join(" ").starts_with(prefix) {}
  while not receive(hearth, "").join(" ").starts_with(prefix) {}
}

fn finish_every_flue(roof: net.Socket, hearth: net.Socket, job: Str) {
  first = join_both(roof, hearth, job)
  for flue in 0..flues_per_job {
    send_pair(roof, hearth, job, "{2 * flue + 1} {first + flue} {flue}")
    send(roof, "finish {job} roof m-roof {2 * flue + 2} {first + flue}")
    if flue % 8 == 7 { skip_to(roof, hearth, "result {job} {first + flue} ") }
  }

  send(roof, "report {job} roof m-roof")
  for flue in 0..flues_per_job {
    _ = receive(roof, "result {job} {first + flue} {flue} 1 4294967295 4294967295 4294967295\n")
  }

  _ = receive(roof, "reported {job} 32\n")
}

fn fill_with_results(port: net.Port) {
  roof = connect(port)
  hearth = connect(port)
  number = join_both(roof, hearth, "long")
  for sequence in 1..=long_measurement {
    send_pair(roof, hearth, "long", "{sequence} {number} 1")
    skip_to(roof, hearth, "draft ")
  }

  send(roof, "finish long roof m-roof {long_measurement + 1} {number}")
  skip_to(roof, hearth, "result long {number} 1 {long_measurement} 4294967295 ")
  for index in 1..job_count { finish_every_flue(roof, hearth, index.zero_pad(32)) }
}

fn time_sync(socket: net.Socket, job: Str, reply: Str) -> Duration {
  start = Clock.monotonic()
  answer_probe(socket, job, "roof")
  _ = receive(socket, reply)
  Clock.monotonic() - start
}

// The two kinds of sync take turns, and only the fastest of each counts, so a busy machine can't
// make one look slower than the other.
fn time_the_quota(port: net.Port) {
  socket = connect(port)
  for index in 0..large_quota { _ = time_sync(socket, "{index}", "ack {index} 0 synced") }

  var old_job = 1h, new_job = 1h
  for _ in 0..1000 {
    old_job = min(old_job, time_sync(socket, "0", "ack 0 0 late"))
    new_job = min(new_job, time_sync(socket, "one-more", "error one-more 0 full"))
  }

  if new_job > old_job * 3 {
    panic("a new job's sync took {new_job}, and an old one's {old_job}")
  }
}

fn main() {
  // The time limits are wide, so that a pause on a busy machine doesn't cause a refusal.
  wide: List<Text> = [
    "--max-jobs-per-address", "20000", "--max-skew", "10s", "--window", "30s", "--expiry", "30s",
  ]
  with_server(wide, fill_to_the_limits)
  with_server(["--max-jobs", "100000", "--max-jobs-per-address", "{large_quota}"], time_the_quota)
  with_server(wide + ["--min-drafts", "1"], fill_with_results)
}
