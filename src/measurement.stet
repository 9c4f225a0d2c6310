// A job's current measurement, with the readings that are waiting for a partner.
//
// Each refusal or finish gives the measurement a new number, and a meter marks each reading with
// the number that it knew at the time. So a reading from a measurement that has ended is known by
// its number, however late it comes and whatever its clock says.
import ./clocks { Millis }
import ./pairing { Dated, Flue, Limits, Pair, Reading, Refusal }
import ./tally { Summary, Tally }

const max_waiting = 128

pub type Ending = refused(Refusal) | finished(Flue)

pub type Measurement {
  pub readonly number: Int,
  pub readonly last_ending: Ending? = none,
  pub readonly last_finished: Int? = none,  // the number of the last one that gave a result
  pub readonly waiting: List<Dated> = [],
  pub readonly tally: Tally? = none,  // none until its first draft

  // Every reading that has been in one of the job's drafts.
  pub readonly counted: ProofOnly<List<Reading>> = proof_only([]),

  // The pair behind each of this measurement's drafts.
  pub readonly drafts: ProofOnly<List<Pair>> = proof_only([]),
}
  // Nothing waits that is from an earlier measurement, or has been counted.
  claim every dated in @waiting { dated.reading.measurement == @number }
  claim every dated in @waiting { not @counted.has(dated.reading) }
  claim @waiting.size <= max_waiting
  claim if @last_finished is some(finished) { finished < @number }

  // The tally is of this measurement's drafts, and no others.
  claim if @tally is some(so_far) { so_far.covers(@drafts) } else { @drafts.is_empty() }
  claim every pair in @drafts {
    pair.roof.reading.measurement == @number and pair.hearth.reading.measurement == @number
  }

pub type Offered = waiting | paired(Pair) | refused(Refusal)

pub fn Measurement.new(number: Int) -> Measurement { Measurement { number } }

pub fn Measurement.abandon(edit self, refusal: Refusal) {
  claim @number == old @number + 1 and @last_ending == :refused(refusal)
  claim @waiting.is_empty() and @counted == old @counted
  claim @drafts.is_empty() and @last_finished == old @last_finished

  @end(:refused(refusal))
}

fn Measurement.end(edit self, ending: Ending) {
  @waiting.clear()
  @tally = none
  @drafts = proof_only([])
  @number += 1
  @last_ending = ending
}

// Returns the result that finishing would give, or none if there are too few drafts.
pub fn Measurement.summary(self, limits: Limits) -> Summary? {
  claim (result is none) == (@drafts.size < limits.min_drafts)
  claim if result is some(summary) {
    summary.measurement == @number and summary.describes(@drafts)
  }

  so_far = try @tally
  if so_far.count >= limits.min_drafts { so_far.summary(@number) } else { none }
}

pub fn Measurement.finish(edit self, flue: Flue) {
  claim @number == old @number + 1 and @last_ending == :finished(flue)
  claim @waiting.is_empty() and @counted == old @counted
  claim @drafts.is_empty() and @last_finished == old @number

  number = @number
  @end(:finished(flue))
  @last_finished = number
}

// Whether the reading is marked with a measurement that was finished, or with an earlier one.
pub fn Measurement.has_closed(self, reading: Reading) -> Bool {
  claim if @last_finished is some(last) {
    result == (last >= reading.measurement)
  } else {
    not result
  }

  @last_finished is some(finished) and reading.measurement <= finished
}

// Whether a fresh reading from the other end is waiting, that would make a draft with this one.
pub spec fn Measurement.has_match_for(self, arrived: Dated, now: Millis, limits: Limits) -> Bool {
  any other in @waiting {
    other.reading.position != arrived.reading.position
      and other.is_fresh(now, limits)
      and Pair.of(arrived, other).deserves_draft(limits)
  }
}

// Whether one is waiting that's from another flue, or whose clock may be too far from this one's.
pub spec fn Measurement.conflicts_with(self, arrived: Dated, now: Millis, limits: Limits) -> Bool {
  any other in @waiting {
    other.reading.position != arrived.reading.position
      and other.is_fresh(now, limits)
      and (other.reading.flue != arrived.reading.flue
        or not clocks.surely_agree(other.offset.widened, arrived.offset.widened, limits.max_skew))
  }
}

// Whether every fresh reading that was waiting still is, or has been counted. If 128 were waiting,
// the first to have arrived may be gone.
pub spec fn Measurement.keeps_waiting(self, was: Measurement, now: Millis, limits: Limits) -> Bool {
  every dated in was.waiting {
    not dated.is_fresh(now, limits)
      or @waiting.has(dated)
      or @counted.has(dated.reading)
      or (was.waiting.size == 128 and dated == was.waiting[0])
  }
}

// Pairs a new reading with the nearest one from the other end, or else keeps it. A pair that's
// good in itself is still refused if there's a `clock_refusal`, which is for the clocks as they are
// now.
pub fn Measurement.offer(
  edit self,
  arrived: Dated,
  now: Millis,
  limits: Limits,
  clock_refusal: Refusal?,
) -> Offered {
  proved require arrived.reading.measurement == @number and not @counted.has(arrived.reading)
  proved require every dated in @waiting { dated.reading != arrived.reading }
  proved require if @tally is some(so_far) { arrived.reading.flue == so_far.flue }

  claim if result is :paired(pair) {
    clock_refusal is none and pair.deserves_draft(limits) and any other in old @waiting {
      other.reading.position != arrived.reading.position
        and other.is_fresh(now, limits)
        and pair == Pair.of(arrived, other)
    }
  }

  claim if result is :paired(pair) {
    @counted == old @counted + [pair.roof.reading, pair.hearth.reading]
  } else {
    @counted == old @counted
  }

  claim if result is :refused(refusal) {
    @number == old @number + 1 and @last_ending == :refused(refusal) and @waiting.is_empty()
  } else {
    @number == old @number
  }

  claim @last_finished == old @last_finished
  claim match result {
    :paired(pair) => @drafts == old @drafts + [pair] and @tally?.flue == arrived.reading.flue
    :waiting => @drafts == old @drafts and @tally == old @tally
    :refused(_) => @drafts.is_empty() and @tally is none
  }

  claim every dated in @waiting { dated == arrived or (old @waiting).has(dated) }

  // A reading is only left waiting if nothing that's there would make a draft with it.
  claim if result is :waiting {
    @waiting.has(arrived) and not (old self).has_match_for(arrived, now, limits)
  }

  claim if result is not :refused(_) { @keeps_waiting(old self, now, limits) }

  // It's only refused if there's something wrong.
  claim if result is :refused(refusal) {
    (old self).conflicts_with(arrived, now, limits)
      or (refusal == clock_refusal and (old self).has_match_for(arrived, now, limits))
  }

  claim if result is :refused(refusal) {
    refusal == clock_refusal or any other in old @waiting {
      other.reading.position != arrived.reading.position
        and Pair.of(arrived, other).judge(limits) == :refused(refusal)
    }
  }

  @waiting.retain(dated => dated.is_fresh(now, limits))
  if pairing.nearest(@waiting, arrived) is some(other) {
    pair = Pair.of(arrived, other)
    match pair.judge(limits) {
      :good => {
        if clock_refusal is some(refusal) {
          @abandon(refusal)
          return :refused(refusal)
        }

        @waiting.retain(dated => dated.reading != other.reading)
        @counted = proof_only(@counted + [pair.roof.reading, pair.hearth.reading])
        @tally = if @tally is some(so_far) { so_far.plus(pair) } else { Tally.of(pair) }
        @drafts = proof_only(@drafts + [pair])
        return :paired(pair)
      }
      :refused(refusal) => {
        @abandon(refusal)
        return :refused(refusal)
      }
      :too_far_apart => {}
    }
  }

  if @waiting.size == max_waiting { _ = @waiting.remove(0) }
  @waiting.push(arrived)
  :waiting
}
