// Fills the built server to its limits over real sockets: 10,000 jobs, each with as many unpaired
// readings as it keeps. Every job then has to give the right draft. A second server shows that a
// request for a new job doesn't slow down as jobs are added.
import net
import ./harness { answer_probe, connect, job_count, receive, send_reading, wide, with_server }

const readings_per_job = 129
const large_quota = 30_000

// Datagrams are sent this many at a time, so that the sockets' buffers don't overflow.
const burst = 43

fn inspect(roof: net.Socket, hearth: net.Socket, job: Str) {
  answer_probe(roof, job, "roof")
  number = receive(roof, "ack {job} 0 synced")[4]
  for first in 1..=readings_per_job by burst {
    for sequence in first..first + burst {
      send_reading(roof, job, "roof", "{sequence} {number} 1", -500)
    }

    for sequence in first..first + burst { _ = receive(roof, "ack {job} {sequence} waiting") }
  }

  answer_probe(hearth, job, "hearth")
  _ = receive(hearth, "ack {job} 0 synced")
  send_reading(hearth, job, "hearth", "1 {number} 1", -12500)
  _ = receive(hearth, "ack {job} 1 paired")
  _ = receive(roof, "relay {job} hearth 1")
  _ = receive(hearth, "draft {job} {number} 1 12000 ")
  _ = receive(roof, "draft {job} {number} 1 12000 ")
}

fn fill_to_the_limits(port: net.Port) {
  roof = connect(port)
  hearth = connect(port)
  for index in 0..job_count { inspect(roof, hearth, index.zero_pad(32)) }

  answer_probe(roof, "one-more", "roof")
  _ = receive(roof, "error one-more 0 full")
}

fn time_sync(socket: net.Socket, job: Str, reply: Str) -> Duration {
  start = Clock.monotonic()
  answer_probe(socket, job, "roof")
  _ = receive(socket, reply)
  Clock.monotonic() - start
}

// The two kinds of sync take turns, and only the fastest of each counts, so a busy machine can't
// make one look slower than the other.
fn time_the_quota(port: net.Port) {
  socket = connect(port)
  for index in 0..large_quota { _ = time_sync(socket, "{index}", "ack {index} 0 synced") }

  var old_job = 1h, new_job = 1h
  for _ in 0..1000 {
    old_job = min(old_job, time_sync(socket, "0", "ack 0 0 late"))
    new_job = min(new_job, time_sync(socket, "one-more", "error one-more 0 full"))
  }

  if new_job > old_job * 3 {
    panic("a new job's sync took {new_job}, and an old one's {old_job}")
  }
}

fn main() {
  with_server(wide, fill_to_the_limits)
  with_server(["--max-jobs", "100000", "--max-jobs-per-address", "{large_quota}"], time_the_quota)
}
