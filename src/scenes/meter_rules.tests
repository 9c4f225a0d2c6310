// A meter that follows README.md's rules for meters, against the real server.
import random
import server/scenarios { kill, start }
import ../main { with_server }
import ./datagrams { inbox, number_at, send }
import ./meters { Meter }

with scenarios

// A `result` or a `withdrawn`.
type Notice { number: Int, flue: Int, line: Text }

// A finish that its operator is waiting for, and the SEQ of its first try.
type Finishing { number: Int, sequence: Int }

// Its Meter only builds the datagrams. What it makes of the server's lines is all worked out here.
type Follower {
  meter: Meter,
  sequence_at_change: Int = 0,  // the last SEQ that it had used when it got its current number
  notices: List<Notice> = [],
  finishing: Finishing? = none,
}

fn Follower.new(socket: Str, position: Str) -> Follower {
  Follower { meter: Meter { socket, origin: "j {position} {socket}", measurement: -1 } }
}

fn Follower.move_to(edit self, number: Int) {
  if number == @meter.measurement { return }
  if number < @meter.measurement { @notices.retain(notice => notice.number <= number) }
  @meter.measurement = number
  @sequence_at_change = @meter.sequence
}

fn Follower.hear_ack(edit self, sequence: Int, status: Str, number: Int) {
  if number > @meter.measurement or sequence > @sequence_at_change { @move_to(number) }
  if @finishing is some(asked) and sequence >= asked.sequence {
    if number != asked.number or status is "too-few" | "full" { @finishing = none }
  }
}

fn Follower.hear(edit self, line: Str) {
  match line.words().list() {
    ["ack", _, _, status, ..] => @hear_ack(number_at(line, 2), status, number_at(line, 4))
    ["refused", ..] => @move_to(max(@meter.measurement, number_at(line, 2)))
    ["result", ..] => {
      number = number_at(line, 2)
      @notices.push(Notice { number, flue: number_at(line, 3), line })
      if number == @meter.measurement { @move_to(number + 1) }
      if @finishing?.number == number { @finishing = none }
    }
    ["withdrawn", ..] =>
      @notices.push(Notice { number: number_at(line, 2), flue: number_at(line, 6), line })
    else => {}
  }
}

// Returns the result that it shows for a flue.
fn Follower.shown(self, flue: Int) -> Text? {
  known = @notices.filter(notice => notice.flue == flue and notice.number <= @meter.measurement)
  last = try known.max_by(notice => (notice.number, notice.line.starts_with("withdrawn ")))
  if last.line.starts_with("result ") { last.line } else { none }
}

// Returns the datagram that finishes its current measurement, without sending it.
fn Follower.finish(edit self) -> Text {
  number = @meter.measurement
  line = @meter.finishing(number)
  @finishing = Finishing { number, sequence: @meter.sequence }
  line
}

// Returns none once its operator may leave the flue.
fn Follower.finish_again(edit self) -> Text? {
  finishing = try @finishing
  @meter.finishing(finishing.number)
}

// The meters of job j, and every line that the server has sent to each.
type Crew {
  followers: [Follower; 2] = [Follower("ann", "roof"), Follower("bob", "hearth")],
  sent: [List<Text>; 2] = [[], []],
}

const roof = 0
const hearth = 1

// Both have synced.
fn Crew.new() -> Crew {
  var crew = Crew {}
  crew.sync()
  crew
}

// Gives the server a meter's datagram, and returns the reply. A `deaf` meter's lines are held up.
fn Crew.deliver(edit self, from: Int, datagram: Str, deaf: [Int] = []) -> Text {
  reply = send(@followers[from].meter.socket, datagram)
  for index in [roof, hearth] {
    var lines = inbox(@followers[index].meter.socket)
    if index == from { lines.insert(0, reply) }
    for line in lines {
      @sent[index].push(line)
      if not deaf.has(index) { @followers[index].hear(line) }
    }
  }

  reply
}

fn Crew.sync(edit self) {
  for index in [roof, hearth] {
    answer = @followers[index].meter.answer()
    expect @deliver(index, answer).contains(" synced ")
  }
}

fn Crew.measure(edit self, index: Int, flue: Int, deaf: [Int] = []) -> Text {
  reading = @followers[index].meter.reading(flue, pressure: if index == roof { 12_000 } else { 0 })
  @deliver(index, reading, deaf)
}

fn Crew.take_drafts(edit self, flue: Int, count: Int) {
  for _ in 0..count {
    expect @measure(roof, flue).contains(" waiting ")
    expect @measure(hearth, flue).contains(" paired ")
  }
}

fn Crew.finish(edit self, index: Int, deaf: [Int] = []) -> Text {
  line = @followers[index].finish()
  @deliver(index, line, deaf)
}

// Returns a crew whose job has a lower number since a restart, and a line from before it that the
// roof has yet to get.
fn restarted_crew() -> (Crew, Text) {
  var crew = Crew()
  first = crew.followers[roof].meter.measurement
  for flue in [1, 2] { _ = crew.measure(hearth, flue, deaf: [roof]) }
  held: Text = "refused j {first + 1} flue-changed hearth 1 2"
  expect crew.sent[roof].has(held)
  kill()
  start([])
  crew.sync()
  expect crew.followers[roof].meter.measurement < first
  (crew, held)
}

test "a line from before a restart costs a meter one reading" {
  with_server(() => {
    var (crew, held) = restarted_crew()
    number = crew.followers[roof].meter.measurement
    crew.followers[roof].hear(held)
    expect crew.measure(roof, 2) == "ack j 3 abandoned {number}"
    expect crew.measure(roof, 2) == "ack j 4 waiting {number}"
    expect crew.measure(hearth, 2) == "ack j 5 paired {number}"
  })
}

test "a line from before a restart doesn't cost a meter a newer result, or bring back an older" {
  with_server(() => {
    var (crew, held) = restarted_crew()
    var results = List<Text>()
    for count in [3, 4] {
      crew.take_drafts(2, count)
      _ = crew.finish(roof)
      results.push(crew.followers[roof].shown(2) else panic("it was finished"))
    }

    crew.followers[roof].hear(held)
    crew.sync()
    crew.followers[roof].hear(results[0])
    expect crew.followers[roof].shown(2) == results[1]
  })
}

// The meters change flue, sync and finish, while the server's lines are held up and repeated.
// Returns how often a late line misled a meter about its measurement.
fn follow_the_numbers(seed: u64, with_restarts: Bool) -> Int {
  var crew = Crew(), rng = random.new(seed), misled = 0
  for _ in 0..100 {
    if with_restarts and rng.below(25) == 0 {
      kill()
      start([])
      crew.sync()
    }

    index = rng.below(2)
    before = crew.followers.map(follower => follower.meter.measurement)
    if rng.below(2) == 0 {
      late = copy (rng.choice(crew.sent[index]) else panic("it has synced"))
      crew.followers[index].hear(late)
    } else {
      datagram = match rng.below(10) {
        0 => crew.followers[index].meter.answer()
        1..=2 => crew.followers[index].finish()
        3 => crew.followers[index].meter.reading(flue: 2)
        else => crew.followers[index].meter.reading(flue: 1)
      }

      deaf = [roof, hearth].filter(_ => rng.below(4) == 0)
      current = number_at(crew.deliver(index, datagram, deaf), 4)
      if not deaf.has(index) { expect crew.followers[index].meter.measurement == current }
      if before[index] > current { misled += 1 }
    }

    for at, follower in crew.followers {
      expect with_restarts or follower.meter.measurement >= before[at]
    }
  }

  misled
}

test "a new datagram's ack puts a meter right, and only a restart can take it back" (seed: u64) {
  set_time_limit(120s)
  with_server(["--min-drafts", "1"], () => {
    _ = follow_the_numbers(seed, with_restarts: each(true, false))
  })
}

test "the runs with restarts have misled meters to judge" {
  with_server(() => { expect follow_the_numbers(1, with_restarts: true) >= 3 })
}

test "a meter whose finish was overtaken by a sync finishes again" {
  with_server(() => {
    var crew = Crew()
    first = crew.followers[hearth].meter.measurement
    crew.take_drafts(1, 20)
    overtaken = crew.followers[hearth].finish()
    crew.sync()
    expect crew.deliver(hearth, overtaken) == "ack j 22 late {first}"
    again = crew.followers[hearth].finish_again() else "it leaves the flue"
    expect again == "finish j hearth bob 24 {first}"
    _ = crew.deliver(hearth, again)
    expect crew.followers.all(
      follower => follower.shown(1) == "result j {first} 1 20 12000 12000 12000"
    )
    expect crew.followers[hearth].finish_again() is none
  })
}

// A meter finishes each flue, and leaves it as soon as the rules allow. Its finishes are lost,
// overtaken and repeated, and so are the server's lines.
fn finish_each_flue(seed: u64) {
  var crew = Crew(), rng = random.new(seed), held = List<(Int, Text)>(), due = List<Text>()
  for flue in 1..=5 {
    crew.sync()
    crew.take_drafts(flue, 3)
    index = rng.below(2)
    due.push("result j {crew.followers[index].meter.measurement} {flue} 3 12000 12000 12000")
    var next: Text? = crew.followers[index].finish()
    while next.take() is some(finish) {
      held.push((index, finish))
      var arrivals = List<(Int, Text)>()
      if rng.below(2) == 0 { arrivals.push((index, crew.followers[index].meter.answer())) }
      for _ in 0..rng.below(3) { arrivals.push((index, finish)) }
      if rng.below(3) == 0 { arrivals.push(held[rng.below(held.size)]) }
      for (from, datagram) in arrivals {
        _ = crew.deliver(from, datagram, deaf: [roof, hearth].filter(_ => rng.below(2) == 0))
      }

      late = copy (rng.choice(crew.sent[index]) else panic("it has synced"))
      crew.followers[index].hear(late)
      next = crew.followers[index].finish_again()
    }

    expect [send("ann", "report j roof ann")] + inbox("ann") == due + ["reported j {flue}"]
  }
}

test "a meter that follows the rules never leaves a flue without its result" (seed: u64) {
  set_time_limit(120s)
  with_server(() => finish_each_flue(seed))
}
