// One inspection: the meters at the two ends of a chimney.
import ./clocks { Millis, Offset, Sample }
import ./measurement { Measurement }
import ./meter_clock { MeterClock }
import ./pairing { Dated, Flue, Limits, Pair, Position, Reading, Refusal, Sequence }
import ./results { Kept, Progress, Results }
import ./tally { Summary }

part job/seats, job/flues, job/clock_checks, job/syncs, job/readings, job/finishes, job/proofs

pub type Name = Text where is_name(it)

// A job is forgotten once both meters have been silent for this long.
const idle_ms = 600_000
const idle_with_results_ms = 43_200_000

const name_characters =
  ascii_set_where(c => c is 'a'..='z' | 'A'..='Z' | '0'..='9' | '-' | '_' | '.')

fn is_name(text: Str) -> Bool {
  1 <= text.size <= 32 and text.bytes.all(byte => name_characters.has(byte))
}

pub type Job {
  seats: Seats = Seats {},
  pub readonly current: Measurement,
  pub readonly results: Results = Results(),
}
  claim every dated in @current.waiting {
    @seats.have_reached(dated.reading) and @seats.are_still_on(dated.reading)
  }

  // No meter has both positions.
  claim if @seats.roof is some(roof) and @seats.hearth is some(hearth) {
    roof.meter != hearth.meter
  }

  // A copy of a reading that has been counted would be turned away, by one number or the other.
  claim every reading in @current.counted {
    reading.measurement < @current.number
      or (reading.measurement == @current.number and @seats.have_reached(reading))
  }

  // Both stay on the flue of a measurement's drafts for as long as it lasts.
  claim if @current.tally is some(so_far) {
    @seats.roof?.flue == so_far.flue and @seats.hearth?.flue == so_far.flue
  }

  // Only a finished measurement has a result.
  claim if @current.last_finished is some(number) {
    @results.precede(number + 1)
  } else {
    @results.is_empty()
  }

  claim every method { @follows(old self) }

// A measurement that has ended never comes back, and what has been counted is never forgotten.
pub spec fn Job.follows(self, was: Job) -> Bool {
  @current.number >= was.current.number
    and every reading in was.current.counted { @current.counted.has(reading) }
}

pub fn Job.new(first_measurement: Int) -> Job { Job { current: Measurement(first_measurement) } }

pub fn Job.is_idle(self, now: Millis) -> Bool {
  spec minutes = if @results.is_empty() { 10 } else { 12 * 60 }
  claim result == every position: Position {
    if @seats.get(position) is some(held) { held.heard_at + minutes * 60_000 <= now }
  }

  limit = if @results.is_empty() { idle_ms } else { idle_with_results_ms }
  Position.all.all(position => {
    seat = @seats.get(position) else return true
    now - seat.heard_at >= limit
  })
}

// A claim can't call a method that edits, so the relay's claims use these three.
pub fn Job.after_sync(
  self,
  position: Position,
  meter: Name,
  sequence: Sequence,
  clock: Sample,
  limits: Limits,
) -> Job {
  var job = copy self
  _ = job.sync(position, meter, sequence, clock, limits)
  job
}

pub fn Job.after_reading(self, reading: Reading, now: Millis, limits: Limits) -> Job {
  proved require @is_held(reading.position)

  var job = copy self
  _ = job.receive(reading, now, limits)
  job
}

pub fn Job.after_finish(
  self,
  position: Position,
  sequence: Sequence,
  number: Int,
  now: Millis,
  limits: Limits,
) -> (Job, Finish) {
  proved require @is_held(position)

  var job = copy self
  outcome = job.finish(position, sequence, number, now, limits)
  (job, outcome)
}
