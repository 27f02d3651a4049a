// What a timetable has to do, as README.md describes it. Only claims use this.
//
// It writes out its own numbers, and calls none of the timetable's code, so that one slip can't
// change both.
import ../change { Change, chooses_empty_bank }
import ../listing { ListedBooking }
import ../plant { Plant }
import ../refusal { Refusal }
import ../timetable { Booking, Timetable, When }

// Whether this booking is to be made at this second.
pub spec fn falls_on(booking: Booking, second: Int) -> Bool {
  if booking.is_daily { second % 86_400 == booking.at } else { second == booking.at }
}

// The plant once this change has been sent by hand, and made or refused.
pub fn after_change(plant: Plant, change: Change) -> Plant {
  var changed = copy plant
  change.make(edit changed) catch _ { return plant }
  changed
}

// The plant once each change that falls on its present second has been sent by hand, in order.
pub spec fn with_due_sent(plant: Plant, bookings: [Booking]) -> Plant {
  last = bookings.last() else return plant
  before = with_due_sent(plant, bookings[..bookings.size - 1])
  if falls_on(last, plant.seconds) { after_change(before, last.change) } else { before }
}

// The plant after this long, if it's advanced a second at a time and the changes are sent by hand.
pub spec fn played_by_hand(plant: Plant, bookings: [Booking], seconds: Int) -> Plant? {
  if seconds <= 0 { return plant }
  before = try played_by_hand(plant, bookings, seconds - 1)
  with_due_sent(try before.after_second(), bookings)
}

// 1 if the booking at this index falls on the plant's present second, and would be refused by hand
// once those before it have been sent. Otherwise it's made or isn't due, and this is 0.
pub spec fn skips_now(plant: Plant, bookings: [Booking], index: Int) -> Int {
  booking = bookings.get(index) else return 0
  in_its_turn = with_due_sent(plant, bookings[..index])
  is_refused = chooses_empty_bank(booking.change, in_its_turn)
  if falls_on(booking, plant.seconds) and is_refused { 1 } else { 0 }
}

// How often the booking at this index is refused, if the plant is played by hand for this long.
pub spec fn skips_by_hand(plant: Plant, bookings: [Booking], index: Int, seconds: Int) -> Int {
  if seconds <= 0 { return 0 }
  before = played_by_hand(plant, bookings, seconds - 1) else return 0
  later = before.after_second() else return 0
  skips_by_hand(plant, bookings, index, seconds - 1) + skips_now(later, bookings, index)
}

// Whether these are the same bookings, whatever their counts of skips.
pub spec fn are_same_bookings(was: [Booking], now: [Booking]) -> Bool {
  now.size == was.size
    and every i in 0..was.size { now[i] == Booking { ..was[i], skipped: now[i].skipped } }
}

// Whether the timetable is the same, but for its counts of skips.
pub spec fn keeps_bookings(was: Timetable, now: Timetable) -> Bool {
  now.last_number == was.last_number and are_same_bookings(was.bookings, now.bookings)
}

// Whether each booking's count has grown by just its skips in this long, from this plant.
pub spec fn counts_skips(plant: Plant, seconds: Int, was: Timetable, now: Timetable) -> Bool {
  keeps_bookings(was, now) and every i in 0..was.bookings.size {
    now.bookings[i].skipped
      == was.bookings[i].skipped + skips_by_hand(plant, was.bookings, i, seconds)
  }
}

// Whether each booking's count has begun again, with the second that this plant is at.
pub spec fn counts_afresh(plant: Plant, was: Timetable, now: Timetable) -> Bool {
  keeps_bookings(was, now) and every i in 0..was.bookings.size {
    now.bookings[i].skipped == skips_now(plant, was.bookings, i)
  }
}

spec fn booked_time(when: When, now: Int) -> Int {
  match when {
    :at(time) => time
    :after(delay) => now + delay
    :daily(time) => time
  }
}

pub spec fn booking_refusal(when: When, now: Int, timetable: Timetable) -> Refusal? {
  if when is not :daily(_) and booked_time(when, now) < now { return :past_time }
  if booked_time(when, now) > now + 31_536_000 { return :distant_time }
  if timetable.bookings.size >= 100 { :full_timetable } else { none }
}

// Whether the timetable has gained just this booking, under the next number. If it's for the
// present, it may have been skipped already.
pub spec fn was_booked(
  when: When,
  change: Change,
  plant: Plant,
  was: Timetable,
  now: Timetable,
) -> Bool {
  now.last_number == was.last_number + 1
    and now.bookings.last() is some(added)
    and now.bookings == was.bookings + [added]
    and added.number == now.last_number
    and added.change == change
    and added.at == booked_time(when, plant.seconds)
    and added.is_daily == (when is :daily(_))
    and added.skipped == skips_now(plant, [added], 0)
}

// Whether the timetable has lost just this booking, and won't use its number again.
pub spec fn was_canceled(number: Int, was: Timetable, now: Timetable) -> Bool {
  now.last_number == was.last_number
    and now.bookings == was.bookings.filter(booking => booking.number != number)
}

// Whether `next` is the first second after `now` that this booking falls on, or none if there's
// none.
pub spec fn is_next(next: Int?, booking: Booking, now: Int) -> Bool {
  if next is some(second) {
    now < second and falls_on(booking, second) and (not booking.is_daily or second <= now + 86_400)
  } else {
    not booking.is_daily and booking.at <= now
  }
}

// This leaves out how each change is worded.
pub spec fn lists_bookings(listed: [ListedBooking], bookings: [Booking], now: Int) -> Bool {
  listed.size == bookings.size and every i in 0..bookings.size {
    listed[i].number == bookings[i].number
      and listed[i].at == bookings[i].at
      and listed[i].is_daily == bookings[i].is_daily
      and is_next(listed[i].next, bookings[i], now)
      and listed[i].skipped == bookings[i].skipped
  }
}
