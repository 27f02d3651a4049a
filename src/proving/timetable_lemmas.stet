// What follows from playing a timetable by hand. Only proofs use this.
import ../plant { Plant, after_seconds }
import ../timetable { Booking }
import ./timetable_rules {
  are_same_bookings, falls_on, played_by_hand, skips_by_hand, skips_now, with_due_sent,
}

// Whether this booking falls on no second that's after `from`, up to and including `to`.
pub spec fn misses(booking: Booking, from: Int, to: Int) -> Bool {
  every second in from + 1..to + 1 { not falls_on(booking, second) }
}

pub spec fn has_no_rise(bookings: [Booking], limit: Int, from: Int, to: Int) -> Bool {
  every booking in bookings {
    if booking.change is :demand(flow) and flow > limit { misses(booking, from, to) }
  }
}

pub spec fn has_no_cut(bookings: [Booking], from: Int, to: Int) -> Bool {
  every booking in bookings {
    if booking.change == :power(false) { misses(booking, from, to) }
  }
}

pub proof fn sends_only_what_is_due(plant: Plant, bookings: [Booking], limit: Int) {
  spec sent = with_due_sent(plant, bookings)
  spec now = plant.seconds
  claim sent.seconds == now and sent.meters == plant.meters
  claim sent.generator == plant.generator and sent.route == plant.route
  claim sent.reserve.total() >= plant.reserve.total()
  claim if plant.demand <= limit and has_no_rise(bookings, limit, now - 1, now) {
    sent.demand <= limit
  }

  claim if plant.has_power and has_no_cut(bookings, now - 1, now) { sent.has_power }

  if bookings.size > 0 {
    sends_only_what_is_due(plant, bookings[..bookings.size - 1], limit)
  }
}

pub proof fn sends_nothing(plant: Plant, bookings: [Booking]) {
  require every booking in bookings { not falls_on(booking, plant.seconds) }
  claim with_due_sent(plant, bookings) == plant
}

// What a booking does next doesn't depend on how often it or any other has been skipped.
pub proof fn ignores_counts(plant: Plant, was: [Booking], now: [Booking]) {
  require are_same_bookings(was, now)
  claim with_due_sent(plant, now) == with_due_sent(plant, was)
  claim every i in 0..was.size { skips_now(plant, now, i) == skips_now(plant, was, i) }

  if was.size > 0 {
    ignores_counts(plant, was[..was.size - 1], now[..now.size - 1])
  }
}

// Until a booking falls due, playing by hand is just running the plant.
pub proof fn plays_quietly(start: Plant, bookings: [Booking], seconds: Int) {
  require seconds >= 1
  require every booking in bookings { misses(booking, start.seconds, start.seconds + seconds - 1) }
  claim if after_seconds(start, seconds) is some(later) {
    played_by_hand(start, bookings, seconds) == with_due_sent(later, bookings)
      and every i in 0..bookings.size {
        skips_by_hand(start, bookings, i, seconds) == skips_now(later, bookings, i)
      }
  }

  if seconds > 1 and after_seconds(start, seconds - 1) is some(before) {
    plays_quietly(start, bookings, seconds - 1)
    sends_nothing(before, bookings)
  }
}

// The day is the same however its time is cut into advances.
pub proof fn plays_in_pieces(start: Plant, bookings: [Booking], first: Int, second: Int) {
  require first >= 0 and second >= 0
  claim if played_by_hand(start, bookings, first) is some(between) {
    played_by_hand(start, bookings, first + second) == played_by_hand(between, bookings, second)
  }

  claim if played_by_hand(start, bookings, first) is some(between)
      and played_by_hand(between, bookings, second) is not none {
    every i in 0..bookings.size {
      skips_by_hand(start, bookings, i, first + second)
        == skips_by_hand(start, bookings, i, first) + skips_by_hand(between, bookings, i, second)
    }
  }

  if second > 0 { plays_in_pieces(start, bookings, first, second - 1) }
}
