// Gives the built server as many results as it can keep, and one long measurement.
import net
import ./harness {
  answer_probe, connect, job_count, receive, send, send_reading, wide, with_server,
}

const flues_per_job = 32
const long_measurement = 50_000

// Returns the number of the job's first measurement.
fn join_both(roof: net.Socket, hearth: net.Socket, job: Str) -> Int {
  answer_probe(roof, job, "roof")
  _ = receive(roof, "ack {job} 0 synced")
  answer_probe(hearth, job, "hearth")
  receive(hearth, "ack {job} 0 synced")[4].to_int() else panic("that isn't a number")
}

// `fields` is the SEQ, the measurement and the flue. The draft is the largest that there can be.
fn send_pair(roof: net.Socket, hearth: net.Socket, job: Str, fields: Str) {
  send_reading(roof, job, "roof", fields, 2147483647)
  send_reading(hearth, job, "hearth", fields, -2147483648)
}

// Reads both meters' datagrams, up to a line that begins with `prefix`.
fn skip_to(roof: net.Socket, hearth: net.Socket, prefix: Str) {
  while not receive(roof, "").join(" ").starts_with(prefix) {}
  while not receive(hearth, "").join(" ").starts_with(prefix) {}
}

fn finish_every_flue(roof: net.Socket, hearth: net.Socket, job: Str) {
  first = join_both(roof, hearth, job)
  for flue in 0..flues_per_job {
    send_pair(roof, hearth, job, "{2 * flue + 1} {first + flue} {flue}")
    send(roof, "finish {job} roof m-roof {2 * flue + 2} {first + flue}")
    if flue % 8 == 7 { skip_to(roof, hearth, "result {job} {first + flue} ") }
  }

  send(roof, "report {job} roof m-roof")
  for flue in 0..flues_per_job {
    _ = receive(roof, "result {job} {first + flue} {flue} 1 4294967295 4294967295 4294967295\n")
  }

  _ = receive(roof, "reported {job} 32\n")
}

fn fill_with_results(port: net.Port) {
  roof = connect(port)
  hearth = connect(port)
  number = join_both(roof, hearth, "long")
  for sequence in 1..=long_measurement {
    send_pair(roof, hearth, "long", "{sequence} {number} 1")
    skip_to(roof, hearth, "draft ")
  }

  send(roof, "finish long roof m-roof {long_measurement + 1} {number}")
  skip_to(roof, hearth, "result long {number} 1 {long_measurement} 4294967295 ")
  for index in 1..job_count { finish_every_flue(roof, hearth, index.zero_pad(32)) }
}

fn main() { with_server(wide + ["--min-drafts", "1"], fill_with_results) }
