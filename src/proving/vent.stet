// Why nothing but a power cut opens the vent, until the demand goes over 630 L/min.
//
// The vent opens when the gas falls below 90%, and that depends on how dirty the beds have become.
// So the proof finds a condition that rules weak gas out, and shows that the plant never leaves it.
//
// 1. The beds. generator_bounds.stet gives, for each second of a turn, the most nitrogen that they
//    can hold (`has_bounded_loads`) and the weakest that their gas can be (`has_bounded_purity`),
//    which is never under 90%. `Generator.run` claims that up to 630 L/min both go on holding.
// 2. One second. A plant `is_keeping_up` if its loads are within those bounds, and so is its
//    purity unless it's venting. A cut spoils only the purity, and the 92% that closes the vent is
//    back within the bound. `keeps_up` says that such a plant stays so, and that with power its
//    vent stays closed. Both are in plant_rules.stet, and `Plant.step` claims `keeps_up`.
// 3. One advance. `keeps_up_through_advance` repeats step 2, with the bookings made in between.
// 4. One command. `keeps_up_through_command` adds the other commands, which pass no time.
// 5. Any commands. `Plant.new` claims that it's keeping up, so `keeps_vent_closed` starts there and
//    repeats step 4. That's the rule that README.md gives.
//
// Nothing imports this file, so main's rule about panics has to be repeated.
must only panic explicitly

import ../command { Command }
import ../plant { Plant }
import ../simulation { Simulation, has_obeyed }
import ../timetable { Booking }
import ./lookahead { would_cut_power, would_exceed }
import ./timetable_lemmas { has_no_cut, has_no_rise, sends_only_what_is_due }
import ./timetable_rules { played_by_hand }

// Step 3.
pub proof fn keeps_up_through_advance(start: Plant, bookings: [Booking], seconds: Int) {
  require seconds >= 0 and start.demand <= 630 and start.is_keeping_up()
  require has_no_rise(bookings, 630, start.seconds, start.seconds + seconds)
  claim if played_by_hand(start, bookings, seconds) is some(end) {
    end.seconds == start.seconds + seconds and end.demand <= 630 and end.is_keeping_up()
  }

  claim if played_by_hand(start, bookings, seconds) is some(end)
      and start.has_power
      and start.route == :tank
      and has_no_cut(bookings, start.seconds, start.seconds + seconds) {
    end.has_power and end.route == :tank and end.meters.vented == start.meters.vented
  }

  if seconds > 0 and played_by_hand(start, bookings, seconds - 1) is some(before) {
    keeps_up_through_advance(start, bookings, seconds - 1)
    if before.after_second() is some(later) { sends_only_what_is_due(later, bookings, 630) }
  }
}

// Step 4.
pub proof fn keeps_up_through_command(command: Command, was: Simulation, now: Simulation) {
  require was.plant.demand <= 630 and was.plant.is_keeping_up()
  require Plant.new() returns _
  require command != :reset
    and has_obeyed(command, was, now)
    and not would_exceed(was, command, 630)
  claim now.plant.demand <= 630 and now.plant.is_keeping_up()
  claim if was.plant.has_power and was.plant.route == :tank and not would_cut_power(was, command) {
    now.plant.route == :tank and now.plant.meters.vented.total <= was.plant.meters.vented.total
  }

  bookings = was.timetable.bookings
  match command {
    :advance(seconds) => keeps_up_through_advance(was.plant, bookings, seconds)
    :book(_, _) => sends_only_what_is_due(was.plant, now.timetable.bookings[bookings.size..], 630)
    :rewind => sends_only_what_is_due(Plant.new(), bookings, 630)
    else => {}
  }
}

// Step 5. Until the demand goes over 630 L/min, nothing but a power cut opens the vent, whatever
// else callers do or book. So once it has closed after a cut, it stays closed.
pub fn keeps_vent_closed(commands: [Command]) -> Bool {
  claim result

  var now = Simulation.new()
  for command in commands {
    // The prover finds this by itself, but it's why the rule holds.
    invariant now.plant.demand <= 630 and now.plant.is_keeping_up()

    if would_exceed(now, command, 630) { break }
    was = copy now
    _ = now.obey(command) catch _ { continue }
    proof if command != :reset { keeps_up_through_command(command, was, now) }
    was_supplying = was.plant.has_power and was.plant.route == :tank
    has_vented =
      now.plant.route == :vent or now.plant.meters.vented.total > was.plant.meters.vented.total
    if was_supplying and has_vented and not would_cut_power(was, command) { return false }
  }

  true
}
