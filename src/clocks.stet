// What the server knows about the meters' clocks.

// A time in milliseconds, on a meter's clock or on the server's, or a length of time.
pub type Millis = Int where 0 <= it <= 1 << 53

// The server's clock. It never goes backward, and its zero means nothing.
pub fn now() -> Millis { Clock.monotonic_micros() / 1000 }

// A meter's clock showed `stamp` at some moment between the server's `sent` and `received`.
pub data Sample { sent: Millis, stamp: Millis, received: Millis } where sent <= received

pub const max_round_trip_ms = 5000

// Returns none if the meter took too long to answer. So an answer can't be replayed much later.
pub fn sample(sent: Millis, stamp: Millis, received: Millis) -> Sample? {
  if 0 <= received - sent <= max_round_trip_ms { Sample { sent, stamp, received } } else { none }
}

expect sample(100, 7, 5100) is not none
expect sample(100, 7, 5101) is none
