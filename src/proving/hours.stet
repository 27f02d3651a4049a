// Why the reserve lasts for as many hours as a status reports.
//
// `Plant.step` claims that the cylinders lose only what the wards get from them, and that the wards
// get all that they ask for while any gas is left. The rest is adding up those seconds.
//
// Nothing imports this file, so main's rule about panics has to be repeated.
must only panic explicitly

import ../command { Command }
import ../plant { Plant }
import ../simulation { Simulation }
import ../status { Status }
import ../timetable { Booking }
import ./lookahead { would_exceed }
import ./timetable_lemmas { has_no_rise, sends_only_what_is_due }
import ./timetable_rules { played_by_hand }

// Over an advance, with its bookings, the cylinders lose no more than a demand at this limit takes.
pub proof fn keeps_reserve(start: Plant, bookings: [Booking], seconds: Int, limit: Int) {
  require seconds >= 0 and start.demand <= limit
  require has_no_rise(bookings, limit, start.seconds, start.seconds + seconds)
  claim if played_by_hand(start, bookings, seconds) is some(end) {
    left = start.reserve.total() - limit * seconds
    end.seconds == start.seconds + seconds
      and end.demand <= limit
      and end.reserve.total() >= left
      and (left < 0 or end.meters.unmet == start.meters.unmet)
  }

  if seconds > 0 and played_by_hand(start, bookings, seconds - 1) is some(before) {
    keeps_reserve(start, bookings, seconds - 1, limit)
    if before.after_second() is some(later) { sends_only_what_is_due(later, bookings, limit) }
  }
}

// Whether the cylinders lost no more than the wards asked for in this time, and the wards got all
// that they asked for if the cylinders held that much.
spec fn spends_reserve_on_demand(seconds: Int, was: Plant, now: Plant) -> Bool {
  left = was.reserve.total() - was.demand * seconds
  now.reserve.total() >= left and (left < 0 or now.meters.unmet == was.meters.unmet)
}

// The wards don't go short within the hours that a status reports, whatever callers do next, unless
// they raise the demand above what it was or reset or rewind the plant. A booked rise counts once
// it's made.
pub fn keeps_promised_hours(from: Simulation, commands: [Command]) -> Bool {
  claim result

  start = from.plant
  hours = Status.of(start).reserve.hours else return true
  var now = copy from
  for command in commands {
    invariant now.plant.demand <= start.demand and now.plant.seconds >= start.seconds
    invariant spends_reserve_on_demand(now.plant.seconds - start.seconds, start, now.plant)

    if (command is :reset | :rewind) or would_exceed(now, command, start.demand) { break }
    proof if command is :advance(seconds) {
      keeps_reserve(now.plant, now.timetable.bookings, seconds, start.demand)
    }

    _ = now.obey(command) catch _ { continue }
  }

  has_expired = i128(now.plant.seconds) - start.seconds > i128(hours.units) * 36
  has_expired or now.plant.meters.unmet == start.meters.unmet
}
