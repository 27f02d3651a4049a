// The changes that callers have booked, which are made as the plant's clock reaches them.
//
// Nothing records which have been made. Each time that one fell due, up to the plant's present
// second, it was either made or counted as skipped. Its later times are still to come.
import ./change { Change }
import ./plant { Plant, Time }
import ./refusal { Refusal, max_bookings, max_days_ahead }
import ./proving/timetable_lemmas { ignores_counts, misses, plays_in_pieces, plays_quietly }
import ./proving/timetable_rules {
  booking_refusal, counts_afresh, counts_skips, falls_on, is_next, keeps_bookings, played_by_hand,
  skips_now, was_booked, was_canceled, with_due_sent,
}

const day = 24 * 3600

pub type TimeOfDay = Int where 0 <= it < day

// A request's seconds or hours are read as a Size, so any number over this is read as this.
const largest_count: i128 = 1 << 56

// A time in seconds, before it's known to be near enough to book. It has room for the most hours
// and their minutes, so that even an enormous time is well written, and is refused as too distant.
pub type GivenTime = i128 where 0 <= it < (largest_count + 1) * 3600

// A booking's time, as the caller gave it.
pub type When = at(GivenTime) | after(GivenTime) | daily(TimeOfDay)

pub data Booking {
  number: Int,
  change: Change,
  at: Int,
  is_daily: Bool,
  skipped: Int = 0,  // how often it has found its bank empty, since it was booked or last rewound
} where at >= 0 and (not is_daily or at < day)

pub type Timetable { pub readonly bookings: List<Booking> = [], pub readonly last_number: Int = 0 }
  claim @bookings.size <= 100

  // The bookings are in order of number, and the next number is a new one.
  claim @last_number >= 0 and every booking in @bookings { 1 <= booking.number <= @last_number }
  claim every j in 0..@bookings.size {
    every i in 0..j { @bookings[i].number < @bookings[j].number }
  }

pub fn Timetable.new() -> Timetable { Timetable {} }

fn Booking.is_due(self, now: Time) -> Bool {
  claim result == falls_on(self, now)

  @at == if @is_daily { now % day } else { now }
}

// A change that would be refused by hand does nothing. There's no caller to tell, so it's counted.
fn Booking.make_if_due(edit self, edit plant: Plant) {
  if @is_due(plant.seconds) {
    @change.make(edit plant) catch _ { @skipped += 1 }
  }
}

pub fn Booking.next_after(self, now: Time) -> Int? {
  claim is_next(result, self, now)
  claim every second: Int {
    if now < second and not (result is some(next) and next <= second) { not falls_on(self, second) }
  }

  if @is_daily { return now + day - (now - @at).floor_mod(day) }
  if @at > now { @at } else { none }
}

// Returns how long the plant can run before a booking is due, up to a limit.
fn Timetable.quiet_seconds(self, now: Time, at_most: Int) -> Int {
  claim min(1, at_most) <= result <= at_most
  claim every booking in @bookings { misses(booking, now, now + result - 1) }

  var seconds = at_most
  for booking in @bookings {
    if booking.next_after(now) is some(next) { seconds = min(seconds, next - now) }
  }

  seconds
}

// Returns the booking's `at`, if that's from the present to a year ahead.
fn When.booked_time(self, now: Time) -> Int fails Refusal {
  time: i128 = match self {
    :at(time) => time
    :after(delay) => now + delay
    :daily(time) => return time
  }

  if time < now { fail :past_time }
  if time - now > max_days_ahead * day { fail :distant_time }
  Int(time)
}

// Returns the booking's number. If it's due at the present, it's made at once.
pub fn Timetable.book(edit self, edit plant: Plant, when: When, change: Change) -> Int
    fails Refusal {
  claim if booking_refusal(when, old plant.seconds, old self) is some(reason) {
    fails why and why == reason and self == old self and plant == old plant
  } else {
    succeeds
      and result == @last_number
      and was_booked(when, change, old plant, old self, self)
      and plant == with_due_sent(old plant, @bookings[old @bookings.size..])
  }

  at = when.booked_time(plant.seconds)
  if @bookings.size == max_bookings { fail :full_timetable }
  @last_number += 1
  var booking = Booking { number: @last_number, change, at, is_daily: when is :daily(_) }
  booking.make_if_due(edit plant)
  @bookings.push(booking)
  booking.number
}

pub fn Timetable.cancel(edit self, number: Int) fails Refusal {
  claim if (old @bookings).any(booking => booking.number == number) {
    succeeds and was_canceled(number, old self, self)
  } else {
    fails why and why == :unknown_number and self == old self
  }

  if not @bookings.any(booking => booking.number == number) { fail :unknown_number }
  @bookings.retain(booking => booking.number != number)
}

pub fn Timetable.cancel_all(edit self) { @bookings.clear() }

fn Timetable.make_due(edit self, edit plant: Plant) {
  claim plant == with_due_sent(old plant, old @bookings)
  claim keeps_bookings(old self, self)
  claim every i in 0..@bookings.size {
    @bookings[i].skipped == old @bookings[i].skipped + skips_now(old plant, old @bookings, i)
  }

  for edit booking in @bookings { booking.make_if_due(edit plant) }
}

// Forgets the skips, and returns the plant at time 0, with that second's changes made.
pub fn Timetable.rewind(edit self) -> Plant {
  claim result == with_due_sent(Plant.new(), old @bookings)
  claim counts_afresh(Plant.new(), old self, self)

  for edit booking in @bookings { booking.skipped = 0 }
  var plant = Plant.new()
  proof ignores_counts(plant, old @bookings, @bookings)
  @make_due(edit plant)
  plant
}

// Runs the plant, and makes each booked change as the clock reaches its time.
pub fn Timetable.play(edit self, edit plant: Plant, seconds: Int) {
  claim plant == played_by_hand(old plant, old @bookings, seconds)
  claim counts_skips(old plant, seconds, old self, self)
  claim plant.seconds == old plant.seconds + max(seconds, 0)

  var left = seconds
  while left > 0 {
    invariant plant.seconds == old plant.seconds + seconds - left
    invariant plant == played_by_hand(old plant, old @bookings, seconds - left)
    invariant counts_skips(old plant, seconds - left, old self, self)

    stretch = @quiet_seconds(plant.seconds, at_most: left)
    proof plays_quietly(plant, old @bookings, stretch)
    proof plays_in_pieces(old plant, old @bookings, seconds - left, stretch)
    plant.advance(stretch)
    proof ignores_counts(plant, old @bookings, @bookings)
    @make_due(edit plant)
    left -= stretch
  }
}
