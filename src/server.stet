// Receives datagrams, passes each to the relay, and sends what it returns.
import keys { Key, Keys }
import net
import shared_state
import tasks
import ./clocks
import ./pairing { Limits }
import ./probes
import ./relay { Outgoing, Quotas, Relay, Shared }
import ./wire

const sweep_period = 10s

data Datagram { sender: net.Peer, bytes: List<u8> }

fn respond(key: Key, limits: Limits, datagram: Datagram) -> List<Outgoing> {
  spec parsed = wire.parse(datagram.bytes)

  // The relay is given the datagram's own sender and contents, the time and the limits.
  claim before Relay.receive(_, from, named, given, now, applied) {
    from == datagram.sender
      and parsed == (named, :reading(given))
      and last clocks.now returned now
      and applied == limits
  }

  claim before Relay.finish(_, from, named, given, marked, now, applied) {
    from == datagram.sender
      and parsed == (named, :finish(given, marked))
      and last clocks.now returned now
      and applied == limits
  }

  claim before Relay.report(_, from, named) {
    from == datagram.sender and parsed == (named, :report)
  }

  // A meter only gets a position if its token is good for its address, and that dates its clock.
  claim before Relay.sync(_, from, named, number, sample, applied) {
    from == datagram.sender
      and parsed is some((_, :clock(_, _, sealed)))
      and parsed == (named, :clock(number, sample.stamp, sealed))
      and probes.time_sent(key, named, from, sealed) returned some(sample.sent)
      and last clocks.now returned sample.received
      and applied == limits
  }

  // The replies are the relay's, unless they're a probe or an error.
  claim if succeeds and parsed is some((_, :reading(_))) { Relay.receive returned result }
  claim if succeeds and parsed is some((_, :finish(_, _))) { Relay.finish returned result }
  claim if succeeds and parsed is some((_, :report)) { Relay.report returned result }
  claim if succeeds and parsed is not some((_, :reading(_) | :finish(_, _) | :report)) {
    Relay.sync returned result or every reply in result {
      reply.to == datagram.sender
        and (reply.line.starts_with("probe ") or reply.line.starts_with("error "))
    }
  }

  sender = datagram.sender

  // Two servers that answered each other's nonsense would never stop.
  (origin, request) = wire.parse(datagram.bytes) else return []
  match request {
    :sync => {
      line = wire.probe(origin.job, probes.new_token(key, origin, sender))

      // The sender's address may be forged, so it gets no more bytes than it sent.
      if line.size <= datagram.bytes.size { [Outgoing { to: sender, line }] } else { [] }
    }
    :clock(sequence, stamp, token) => {
      sent = probes.time_sent(key, origin, sender, token)
      shared_state.change(Shared, (state, _) => {
        if sent is some(time) and clocks.sample(time, stamp, clocks.now()) is some(clock) {
          state.sync(sender, origin, sequence, clock, limits)
        } else {
          relay.reject(sender, origin, sequence, :unsynced)
        }
      })
    }
    :reading(reading) => shared_state.change(Shared, (state, _) => {
      state.receive(sender, origin, reading, clocks.now(), limits)
    })
    :finish(sequence, number) => shared_state.change(Shared, (state, _) => {
      state.finish(sender, origin, sequence, number, clocks.now(), limits)
    })
    :report => shared_state.read(Shared, state => state.report(sender, origin))
  }
}

fn handle(socket: net.Socket, key: Key, limits: Limits, datagram: Datagram) {
  claim respond.calls.size == 1
  claim before respond(_, applied, given) { applied == limits and given == datagram }

  // It sends the replies that it's given, each once and in order, and nothing else.
  claim before Udp.reply(_, to, bytes) {
    last respond returned given
      and given.get(Udp.reply.calls.size) is some(next)
      and next.to == to
      and next.line.bytes == bytes
  }

  claim every respond(_, _, _) returned given { Udp.reply.calls.size == given.size }

  replies = respond(key, limits, datagram) catch e {
    if not tasks.is_canceled() { Log.line("couldn't make or check a probe: {e}") }
    return
  }

  // A reply that can't be sent is like one that the network lost, which the protocol allows for.
  for reply in replies { _ = Udp.reply(socket, reply.to, reply.line) }
}

fn next_datagram(socket: net.Socket) -> tasks.Next<Datagram> {
  var bytes = List<u8>()
  match Udp.receive(socket, edit bytes, wire.max_datagram_size) {
    :ok(_, sender) => :ok(Datagram { sender, bytes })
    :refused | :timed_out => :not_yet
    :closed | :canceled | :malformed => :done
  }
}

fn forget_idle_jobs() {
  claim before Relay.forget_idle_jobs(_, now) { last clocks.now returned now }

  while tasks.sleep(sweep_period) is :woke {
    shared_state.change(Shared, (state, _) => state.forget_idle_jobs(clocks.now()))
  }
}

// Returns true if it was canceled, and false if the socket failed.
pub fn serve(socket: net.Socket, limits: Limits, quotas: Quotas) -> Bool {
  key = Keys.random()
  with Shared = relay.new(quotas) {
    tasks.cancel_when(
      () => tasks.workers<Datagram>(
        limits: tasks.request_limits,
        () => next_datagram(socket),
        datagram => handle(socket, key, limits, datagram),
      ),
      forget_idle_jobs,
    )
  }

  tasks.is_canceled()
}
