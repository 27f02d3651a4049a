// Works out how much simulated time is due as real time passes.

// Simulated seconds for each real one. At 0, time moves only when a caller advances it.
pub type Speed = Int where 0 <= it <= 86_400

pub type Pace { speed: Speed, checked_at: MonotonicTime, owed: Duration = 0s }

pub fn Pace.new(speed: Speed, now: MonotonicTime) -> Pace { Pace { speed, checked_at: now } }

// The simulated time that's due by now and hasn't been taken.
pub spec fn Pace.time_due(self, now: MonotonicTime) -> Duration {
  @owed + (now - @checked_at) * @speed
}

// Returns the whole seconds that are due, up to `at_most`. The rest are kept for the next call, so
// the speed doesn't depend on how often this is called.
pub fn Pace.take_seconds(edit self, now: MonotonicTime, at_most: Int) -> Int {
  @owed += (now - @checked_at) * @speed
  @checked_at = now
  seconds = min(@owed.seconds(), at_most)
  @owed -= Duration.from_seconds(seconds)
  seconds
}

// Whether the latest call of `take_seconds` left a whole second untaken.
pub fn Pace.is_behind(self) -> Bool { @owed >= 1s }
