// What a finish does to its job.
part of job

// What became of a request to finish a measurement.
pub type Finish = late | abandoned | too_few | full | finished(Summary)

// Handles a finish from the position's holder. The caller has turned away any other.
pub fn Job.finish(
  edit self,
  position: Position,
  sequence: Sequence,
  number: Int,
  now: Millis,
  limits: Limits,
) -> Finish {
  proved require @is_held(position)

  spec drafts = old @current.drafts

  // The outcome is the first that applies.
  claim if (old self).has_passed(position, sequence) {
    result is :late
  } else if number != old @current.number {
    result is :abandoned
  } else if drafts.size < limits.min_drafts {
    result is :too_few
  } else if (old @results).size() == 32
      and (old @results).get(drafts[0].roof.reading.flue) is none {
    result is :full
  } else {
    result is :finished(_)
  }

  claim if result is :late { identical(self, old self) }

  // A copy of this datagram would be late.
  claim @has_passed(position, sequence)

  // Only a result ends the measurement.
  claim @current.counted == old @current.counted
  claim if result is :finished(_) {
    @current.number == number + 1 and @current.waiting.is_empty() and @current.drafts.is_empty()
  } else {
    identical(@current, old @current)
  }

  // The result is of that measurement's drafts, and replaces only its own flue's.
  claim if result is :finished(summary) {
    summary.measurement == number
      and summary.describes(drafts)
      and @current.last_ending == :finished(summary.flue)
      and @current.last_finished == number
      and @results.differ_only_in(summary.flue, old @results)
      and @results.get(summary.flue) is some(kept)
      and kept.summary == summary
      and kept.roof.meter == @seats.roof?.meter
      and kept.roof.sequence == @seats.roof?.sequence
      and kept.hearth.meter == @seats.hearth?.meter
      and kept.hearth.sequence == @seats.hearth?.sequence
  } else {
    identical(@results, old @results) and @current.last_finished == old @current.last_finished
  }

  // Both keep their positions and clocks. They may go on to any flue, but only after a result.
  claim every side: Position { @is_held(side) == (old self).is_held(side) }
  claim every side: Position {
    if (old @seats).get(side) is some(was) and @seats.get(side) is some(held) {
      heard = if side == position and result is not :late {
        Seat { ..was, sequence, heard_at: now }
      } else {
        was
      }

      held
        == if result is :finished(_) {
          Seat { ..heard, flue: none, flue_sequence: heard.sequence, flue_since: heard.sequence }
        } else {
          heard
        }
    }
  }

  seat = @seats.held(position)
  if sequence <= seat.sequence { return :late }
  @seats.put(position, Seat { ..seat, sequence, heard_at: now })

  if number != @current.number { return :abandoned }
  summary = @current.summary(limits) else return :too_few
  if not @results.has_room_for(summary.flue) { return :full }
  @results.keep(Kept { summary, roof: @seats.progress(:roof), hearth: @seats.progress(:hearth) })
  @current.finish(summary.flue)
  @seats.leave_flue()
  :finished(summary)
}

fn Seats.progress(self, position: Position) -> Progress {
  proved require @get(position) is not none

  seat = @held(position)
  Progress { meter: seat.meter, sequence: seat.sequence }
}
