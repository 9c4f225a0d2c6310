// All the jobs in progress, and who is told what.
import addr
import net
import shared_state { SharedState, Table, Visitor }
import ./clocks { Millis, Sample }
import ./job { Finish, Job, Name, Outcome, Synced }
import ./pairing { Flue, Limits, Pair, Position, Reading, Sequence }
import ./tally { Summary }
import ./wire { Origin, Rejection, Status }

pub shared port Shared = SharedState<Relay>

pub data Outgoing { to: net.Peer, line: Text }

// A job, and the address from which each of its meters last answered a probe.
type Site { job: Job, opened_from: Network, addresses: Map<Position, net.Peer> = Map() }
  // Every meter in the job can be told things.
  claim every position: Position { @addresses.has(position) == @job.is_held(position) }

// One IPv4 address or one IPv6 /48, since one sender often has all the addresses in that.
type Network = addr.Addr

pub data Quotas { jobs: Size, jobs_per_network: Size }

pub type Relay {
  quotas: Quotas,
  sites: Table<Name, Site> = Table(),
  jobs_opened: Table<Network, Int> = Table(),  // how many of the sites each network opened, if any
}

fn Relay.visit_tables(edit self, edit visitor: Visitor) {
  @sites.visit(edit visitor)
  @jobs_opened.visit(edit visitor)
}

pub fn new(quotas: Quotas) -> SharedState<Relay> {
  shared_state.new(Relay { quotas }, Relay.visit_tables)
}

fn network_of(address: addr.Addr) -> Network {
  match address.unmapped() {
    :v4(number) => :v4(number)
    :v6(high, _) => :v6(high & 0xffff_ffff_ffff_0000, 0)
  }
}

expect network_of(:v6(0x1_ffff, 1)) == network_of(:v6(0x1_0000, 2))
expect network_of(:v6(0x1_0000, 1)) != network_of(:v6(0x2_0000, 1))
expect network_of(:v6(0, 0xffff_0a00_0001)) == :v4(0x0a00_0001)

// Anyone can ask, so the work mustn't grow with the number of jobs. test/many_jobs.stet times it.
fn Relay.has_room(self, network: Network) -> Bool {
  @sites.size() < @quotas.jobs and (@jobs_opened.get(network) else 0) < @quotas.jobs_per_network
}

pub fn Relay.forget_idle_jobs(edit self, now: Millis) {
  // A job that's in use is left as it is.
  claim every name: Name {
    identical(@sites.get(name), (old @sites).get(name))
      or ((old @sites).get(name)?.job.is_idle(now) == true and not @sites.has(name))
  }

  for name in @sites.keys() {
    site = @sites.at(name)
    if not site.job.is_idle(now) { continue }
    network = site.opened_from
    @sites.remove(name)
    left = @jobs_opened.at(network) - 1
    if left == 0 { @jobs_opened.remove(network) } else { @jobs_opened.put(network, left) }
  }
}

pub fn reject(
  sender: net.Peer,
  origin: Origin,
  sequence: Sequence,
  why: Rejection,
) -> List<Outgoing> {
  claim result.size == 1 and result[0].to == sender and result[0].line.starts_with("error ")

  [Outgoing { to: sender, line: wire.rejected(origin.job, sequence, why) }]
}

// Whether a datagram is from the position's holder, at its address. Only such a reading, finish or
// report reaches the job.
fn Site.accepts(self, sender: net.Peer, position: Position, meter: Name) -> Bool {
  @addresses.get(position) == sender and @job.holder(position) == meter
}

// The same rule for the claims, which mustn't share the code that they check.
spec fn Relay.is_from_holder(self, sender: net.Peer, origin: Origin, position: Position) -> Bool {
  @sites.get(origin.job) is some(site)
    and site.addresses.get(position) == sender
    and site.job.is_held_by(position, origin.meter)
}

fn Site.tell(self, position: Position, line: Str) -> List<Outgoing> {
  address = @addresses.get(position) else return []
  [Outgoing { to: address, line }]
}

fn Site.tell_both(self, line: Str) -> List<Outgoing> { @tell(:roof, line) + @tell(:hearth, line) }

fn Site.ack(
  self,
  sender: net.Peer,
  origin: Origin,
  sequence: Sequence,
  status: Status,
) -> List<Outgoing> {
  [Outgoing { to: sender, line: wire.ack(origin.job, sequence, status, @job.current) }]
}

spec fn Site.sends_to_both(self, replies: [Outgoing], line: Text) -> Bool {
  every position: Position {
    if @addresses.get(position) is some(to) { replies.has(Outgoing { to, line }) }
  }
}

// The caller has checked that `sender` answered a probe that was sent to it.
pub fn Relay.sync(
  edit self,
  sender: net.Peer,
  origin: Origin,
  sequence: Sequence,
  clock: Sample,
  limits: Limits,
) -> List<Outgoing> {
  spec before = (old @sites).get(origin.job)
  spec is_taken =
    before is some(was) and was.job.turns_away(origin.position, origin.meter, clock.received)
  spec is_late = before is some(was)
    and was.job.is_late_answer(origin.position, origin.meter, sequence, clock.received)
  spec partner = origin.position.partner()
  spec holds_other = before?.job.is_held_by(partner, origin.meter) == true

  // A meter that's turned away learns nothing but that, and a stranger changes nothing. An old
  // answer doesn't move a meter back to its old address or position.
  claim if is_taken { result == reject(sender, origin, sequence, :taken) }
  claim if is_taken {
    identical(@sites.get(origin.job)?.addresses, before?.addresses)
  }

  claim if (is_taken and not holds_other) or is_late { identical(@sites.get(origin.job), before) }
  claim if not @sites.has(origin.job) { result == reject(sender, origin, sequence, :full) }

  // Any other meter gets the position, which is then reached at its address.
  claim if not is_taken and not is_late and @sites.get(origin.job) is some(updated) {
    updated.job.is_held_by(origin.position, origin.meter)
      and updated.addresses.get(origin.position) == sender
  }

  // Once its answer has shown that the clocks differ, no draft is left to become a result.
  claim if not is_taken and not is_late and @sites.get(origin.job) is some(updated) {
    if updated.job.shown_skew(origin.position, clock, limits) is not none {
      updated.job.current.drafts.is_empty()
    }
  }

  // The job isn't started afresh, which would let old readings count again.
  claim if before is some(was) {
    @sites.get(origin.job) is some(updated) and updated.job.follows(was.job)
  }

  // All that Job.sync claims is true of the job that's kept.
  claim if before is some(was) and @sites.get(origin.job) is some(updated) {
    identical(
      updated.job,
      was.job.after_sync(origin.position, origin.meter, sequence, clock, limits),
    )
  }

  // The other position keeps its address unless the meter leaves it, and no other job changes.
  claim @sites.get(origin.job)?.addresses.get(partner)
    == if holds_other and not is_taken and not is_late {
      none
    } else {
      before?.addresses.get(partner)
    }

  claim every other: Name {
    other == origin.job or identical(@sites.get(other), (old @sites).get(other))
  }

  // A new job's first measurement is drawn from about a billion numbers.
  claim if before is none and @sites.get(origin.job) is some(opened) {
    any Random.below(count) returned first {
      count >= 1_000_000_000
        and identical(
          opened.job,
          Job(first).after_sync(origin.position, origin.meter, sequence, clock, limits),
        )
        and opened.job.current.number == first
    }
  }

  // Nothing is sent but the sender's reply, and a refusal for the job's meters.
  claim every reply in result {
    if reply.line.starts_with("refused ") {
      any position: Position { @sites.get(origin.job)?.addresses.get(position) == reply.to }
    } else {
      reply.to == sender and (reply.line.starts_with("ack ") or reply.line.starts_with("error "))
    }
  }

  // If the measurement goes on, as after an answer that's set aside, the partner hears nothing.
  claim if before is some(was)
      and @sites.get(origin.job)?.job.current.number == was.job.current.number {
    result.size == 1 and result[0].to == sender
  }

  // Both are told if the measurement is abandoned.
  claim if before is some(was) {
    @sites.get(origin.job) is some(updated)
      and if updated.job.current.number != was.job.current.number {
        updated.sends_to_both(result, wire.refused(origin.job, updated.job.current))
      }
  }

  if not @sites.has(origin.job) {
    network = network_of((sender.endpoint() else panic("a UDP sender has an address")).address)
    if not @has_room(network) { return reject(sender, origin, sequence, :full) }

    // A random start keeps a job's numbers apart from those that it had before it was forgotten.
    @sites.put(origin.job, Site { job: Job(Random.below(1 << 30)), opened_from: network })
    @jobs_opened.get_or_insert(network, 0) += 1
  }

  edit site = @sites.at_to_edit(origin.job)
  outcome = site.sync(sender, origin, sequence, clock, limits)
  site.answer_sync(sender, origin, sequence, outcome)
}

// Gives the job a clock answer, and keeps the addresses in step with its positions.
fn Site.sync(
  edit self,
  sender: net.Peer,
  origin: Origin,
  sequence: Sequence,
  clock: Sample,
  limits: Limits,
) -> Synced {
  outcome = @job.sync(origin.position, origin.meter, sequence, clock, limits)
  match outcome {
    :late | :taken => {}
    :synced(_) | :slow(_) | :took_over => @addresses[origin.position] = sender
    :moved => {
      @addresses[origin.position] = sender
      _ = @addresses.swap_remove(origin.position.partner())
    }
  }

  outcome
}

fn Site.answer_sync(
  self,
  sender: net.Peer,
  origin: Origin,
  sequence: Sequence,
  outcome: Synced,
) -> List<Outgoing> {
  (status, has_refused): (Status, Bool) = match outcome {
    :taken => return reject(sender, origin, sequence, :taken)
    :late => (:late, false)
    :synced(refusal) => (:synced, refusal is not none)
    :slow(refusal) => (:slow, refusal is not none)
    :took_over | :moved => (:synced, true)
  }

  ack = @ack(sender, origin, sequence, status)
  if has_refused { ack + @tell_both(wire.refused(origin.job, @job.current)) } else { ack }
}

pub fn Relay.receive(
  edit self,
  sender: net.Peer,
  origin: Origin,
  reading: Reading,
  now: Millis,
  limits: Limits,
) -> List<Outgoing> {
  spec before = (old @sites).get(origin.job)
  spec is_from_holder = (old self).is_from_holder(sender, origin, reading.position)

  // A stranger changes nothing, and learns nothing of the job, not even that it exists.
  claim if not is_from_holder {
    result == reject(sender, origin, reading.sequence, :unsynced)
      and identical(@sites.get(origin.job), before)
  }

  // A draft is only sent for a pair that deserves it, and then to both meters.
  claim every reply in result {
    if reply.line.starts_with("draft ") {
      before is some(was) and @sites.get(origin.job) is some(updated) and any pair: Pair {
        reply.line == wire.draft(origin.job, pair)
          and updated.job.is_fair_draft(pair, was.job, reading, now, limits)
          and was.sends_to_both(result, reply.line)
      }
    }
  }

  // If there's such a pair and nothing is wrong, a draft is sent.
  claim if is_from_holder and before is some(was) {
    if was.job.owes_draft(reading, now, limits) {
      any reply in result { reply.line.starts_with("draft ") }
    }
  }

  // The drafts that a result will cover are just those that were sent.
  claim if before is some(was) and @sites.get(origin.job) is some(updated) {
    updated.job.current.drafts == was.job.current.drafts
      or updated.job.current.number != was.job.current.number
      or any reply in result { reply.line.starts_with("draft ") }
  }

  // Both are told if a result is withdrawn, and only then. No reading brings a result.
  claim if before is some(was) and @sites.get(origin.job) is some(updated) {
    every flue: Flue {
      updated.job.results.get(flue) == was.job.results.get(flue)
        or (updated.job.results.get(flue) is none
          and was.job.results.get(flue) is some(kept)
          and was.sends_to_both(result, wire.withdrawn(origin.job, kept.summary, reading)))
    }
  }

  claim every reply in result {
    if reply.line.starts_with("withdrawn ") {
      before is some(was) and @sites.get(origin.job) is some(updated) and any summary: Summary {
        reply.line == wire.withdrawn(origin.job, summary, reading)
          and was.job.results.must_withdraw(summary.flue, origin.meter, reading)
          and updated.job.results.get(summary.flue) is none
      }
    }
  }

  claim every reply in result { not reply.line.starts_with("result ") }

  // A change of flue abandons the measurement, and both are told whenever one is abandoned.
  claim if is_from_holder and before is some(was) and @sites.get(origin.job) is some(updated) {
    if was.job.change_of_flue(reading) is some(refusal) {
      updated.job.current.number > was.job.current.number
        and updated.job.current.last_ending == :refused(refusal)
    }
  }

  claim if before is some(was) {
    @sites.get(origin.job) is some(updated)
      and if updated.job.current.number != was.job.current.number {
        was.sends_to_both(result, wire.refused(origin.job, updated.job.current))
      }
  }

  // A reading is only relayed to the partner, and always is if it's its meter's latest datagram.
  claim every reply in result {
    if reply.line.starts_with("relay ") {
      reply.line == wire.relayed(origin.job, reading)
        and before?.addresses.get(reading.position.partner()) == reply.to
    }
  }

  claim if is_from_holder and before is some(was) {
    was.job.has_passed(reading.position, reading.sequence)
      or if was.addresses.get(reading.position.partner()) is some(to) {
        result.has(Outgoing { to, line: wire.relayed(origin.job, reading) })
      }
  }

  // The job isn't started afresh, which would let old readings count again.
  claim if before is some(was) {
    @sites.get(origin.job) is some(updated) and updated.job.follows(was.job)
  }

  // All that Job.receive claims is true of the job that's kept.
  claim if is_from_holder and before is some(was) and @sites.get(origin.job) is some(updated) {
    identical(updated.job, was.job.after_reading(reading, now, limits))
  }

  // No address changes, and nor does any other job.
  claim identical(@sites.get(origin.job)?.addresses, before?.addresses)
  claim every other: Name {
    other == origin.job or identical(@sites.get(other), (old @sites).get(other))
  }

  // Nobody hears of a reading but its sender and the meters in its job.
  claim every reply in result {
    reply.to == sender
      or ((old @sites).get(origin.job) is some(known)
        and (known.addresses.get(:roof) == reply.to or known.addresses.get(:hearth) == reply.to))
  }

  if edit @sites.get_to_edit(origin.job) is some(site)
      and site.accepts(sender, reading.position, origin.meter) {
    outcome = site.job.receive(reading, now, limits)
    return site.answer_reading(sender, origin, reading, outcome)
  }

  reject(sender, origin, reading.sequence, :unsynced)
}

fn Site.answer_reading(
  self,
  sender: net.Peer,
  origin: Origin,
  reading: Reading,
  outcome: Outcome,
) -> List<Outgoing> {
  // Both operators are sent every draft and every refusal.
  claim if outcome is :paired(pair) { @sends_to_both(result, wire.draft(origin.job, pair)) }
  claim if outcome is :refused(_) {
    @sends_to_both(result, wire.refused(origin.job, @job.current))
  }

  // A withdrawal is sent to both, and for nothing else.
  claim if outcome is :withdrawn(summary) {
    @sends_to_both(result, wire.withdrawn(origin.job, summary, reading))
  }

  claim every reply in result {
    if reply.line.starts_with("withdrawn ") {
      outcome is :withdrawn(summary) and reply.line == wire.withdrawn(origin.job, summary, reading)
    }
  }

  claim every reply in result { not reply.line.starts_with("result ") }

  // A draft is sent for a pair and nothing else, and a reading only goes to the partner.
  claim if outcome is :paired(_) and @addresses.has(reading.position) {
    any reply in result { reply.line.starts_with("draft ") }
  }

  claim every reply in result {
    if reply.line.starts_with("draft ") {
      outcome is :paired(pair) and reply.line == wire.draft(origin.job, pair)
    }
  }

  spec partner = @addresses.get(reading.position.partner())
  claim every reply in result {
    if reply.line.starts_with("relay ") {
      reply.line == wire.relayed(origin.job, reading) and partner == reply.to
    }
  }

  claim if outcome is not :late | :withdrawn(_) and partner is some(to) {
    result.has(Outgoing { to, line: wire.relayed(origin.job, reading) })
  }

  claim every reply in result {
    reply.to == sender or @addresses.get(:roof) == reply.to or @addresses.get(:hearth) == reply.to
  }

  (status, news): (Status, Text?) = match outcome {
    :late => return @ack(sender, origin, reading.sequence, :late)
    :withdrawn(summary) => return @ack(sender, origin, reading.sequence, :late)
      + @tell_both(wire.withdrawn(origin.job, summary, reading))
    :abandoned => (:abandoned, none)
    :expired => (:expired, none)
    :waiting => (:waiting, none)
    :paired(pair) => (:paired, wire.draft(origin.job, pair))
    :refused(_) => (:refused, wire.refused(origin.job, @job.current))
  }

  var replies = @ack(sender, origin, reading.sequence, status)
  replies += @tell(reading.position.partner(), wire.relayed(origin.job, reading))
  if news is some(line) { replies += @tell_both(line) }
  replies
}

pub fn Relay.finish(
  edit self,
  sender: net.Peer,
  origin: Origin,
  sequence: Sequence,
  number: Int,
  now: Millis,
  limits: Limits,
) -> List<Outgoing> {
  spec before = (old @sites).get(origin.job)
  spec is_from_holder = (old self).is_from_holder(sender, origin, origin.position)

  // A stranger changes nothing, and learns nothing of the job, not even that it exists.
  claim if not is_from_holder {
    result == reject(sender, origin, sequence, :unsynced)
      and identical(@sites.get(origin.job), before)
  }

  // All that Job.finish claims is true of the job that's kept, and of what's announced.
  claim if is_from_holder and before is some(was) {
    (after, outcome) = was.job.after_finish(origin.position, sequence, number, now, limits)
    @sites.get(origin.job) is some(updated) and identical(updated.job, after) and match outcome {
      :finished(summary) => updated.announces(result, sender, wire.result_line(origin.job, summary))
      else => updated.announces(result, sender, none)
    }
  }

  // No address changes, and nor does any other job.
  claim identical(@sites.get(origin.job)?.addresses, before?.addresses)
  claim every other: Name {
    other == origin.job or identical(@sites.get(other), (old @sites).get(other))
  }

  if edit @sites.get_to_edit(origin.job) is some(site)
      and site.accepts(sender, origin.position, origin.meter) {
    outcome = site.job.finish(origin.position, sequence, number, now, limits)
    return site.answer_finish(sender, origin, sequence, outcome)
  }

  reject(sender, origin, sequence, :unsynced)
}

// Whether both meters are sent the result, if there is one, and nothing else is sent but the
// sender's reply.
spec fn Site.announces(self, replies: [Outgoing], sender: net.Peer, line: Text?) -> Bool {
  (if line is some(news) { @sends_to_both(replies, news) }) and every reply in replies {
    (reply.line == line
        and (@addresses.get(:roof) == reply.to or @addresses.get(:hearth) == reply.to))
      or (reply.to == sender and reply.line.starts_with("ack "))
  }
}

fn Site.answer_finish(
  self,
  sender: net.Peer,
  origin: Origin,
  sequence: Sequence,
  outcome: Finish,
) -> List<Outgoing> {
  match outcome {
    :late => @ack(sender, origin, sequence, :late)
    :abandoned => @ack(sender, origin, sequence, :abandoned)
    :too_few => @ack(sender, origin, sequence, :too_few)
    :full => @ack(sender, origin, sequence, :full)
    :finished(summary) =>
      @ack(sender, origin, sequence, :finished) + @tell_both(wire.result_line(origin.job, summary))
  }
}

pub fn Relay.report(self, sender: net.Peer, origin: Origin) -> List<Outgoing> {
  // Only the asker hears anything, and only if it holds the position.
  spec asked = @sites.get(origin.job)
  spec is_from_holder = @is_from_holder(sender, origin, origin.position)
  claim is_from_holder or result.is_empty()
  claim every reply in result { reply.to == sender }

  // It gets each kept result in order, and then how many there are.
  claim if is_from_holder and asked is some(known) {
    kept = known.job.results.in_order()
    result.size == kept.size + 1
      and result[kept.size].line == wire.reported(origin.job, kept.size)
      and every at, summary in kept { result[at].line == wire.result_line(origin.job, summary) }
  }

  site = @sites.get(origin.job) else return []
  if not site.accepts(sender, origin.position, origin.meter) { return [] }

  summaries = site.job.results.in_order()
  summaries.map(summary => Outgoing { to: sender, line: wire.result_line(origin.job, summary) })
    + [Outgoing { to: sender, line: wire.reported(origin.job, summaries.size) }]
}
