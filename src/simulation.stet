// What each command does to the plant and its timetable.
import ./change { Change, chooses_empty_bank, was_made }
import ./command { Command }
import ./gas { Flow }
import ./plant { Plant, spends_reserve_on_demand }
import ./refusal { Refusal }
import ./status { Status }
import ./timetable { Timetable }
import ./proving/timetable_lemmas { keeps_beds_clean, keeps_reserve, sends_only_what_is_due }
import ./proving/timetable_rules {
  booking_refusal, counts_afresh, counts_skips, played_by_hand, was_booked, was_canceled,
  with_due_sent,
}

pub data Simulation { plant: Plant, timetable: Timetable }

pub fn Simulation.new() -> Simulation {
  claim result.plant == Plant.new()
  claim result.timetable.bookings.is_empty() and result.timetable.last_number == 0

  Simulation { plant: Plant.new(), timetable: Timetable.new() }
}

pub fn Simulation.advance(edit self, seconds: Int) { @timetable.play(edit @plant, seconds) }

// Whether this long has passed, just as if each booked change had been sent by hand at its time,
// and each one that would have been refused has been counted.
pub spec fn has_played_for(seconds: Int, was: Simulation, now: Simulation) -> Bool {
  counts_skips(was.plant, seconds, was.timetable, now.timetable)
    and now.plant == played_by_hand(was.plant, was.timetable.bookings, seconds)
}

// Why a command that's well formed can't be obeyed at present.
pub spec fn refusal_of(command: Command, was: Simulation) -> Refusal? {
  match command {
    :change(change) if chooses_empty_bank(change, was.plant) => :empty_bank
    :book(when, _) => booking_refusal(when, was.plant.seconds, was.timetable)
    :cancel(number) if not was.timetable.bookings.any(booking => booking.number == number) =>
      :unknown_number
    else => none
  }
}

// Whether the plant and its timetable have changed as the command says, and in no other way.
pub spec fn has_obeyed(command: Command, was: Simulation, now: Simulation) -> Bool {
  match command {
    :status | :timetable => now == was
    :change(change) => was_made(change, was.plant, now.plant) and now.timetable == was.timetable
    :advance(seconds) => has_played_for(seconds, was, now)
    :reset => now == Simulation.new()
    :book(when, change) => was_booked(when, change, was.plant, was.timetable, now.timetable)
      and now.plant
        == with_due_sent(was.plant, now.timetable.bookings[was.timetable.bookings.size..])
    :cancel(number) => now.plant == was.plant and was_canceled(number, was.timetable, now.timetable)
    :cancel_all => now.plant == was.plant
      and now.timetable.bookings.is_empty()
      and now.timetable.last_number == was.timetable.last_number
    :rewind => counts_afresh(Plant.new(), was.timetable, now.timetable)
      and now.plant == with_due_sent(Plant.new(), was.timetable.bookings)
  }
}

// Returns the number of the booking, if that's what the command was.
pub fn Simulation.obey(edit self, command: Command) -> Int? fails Refusal {
  claim if refusal_of(command, old self) is some(reason) {
    fails why and why == reason and self == old self
  } else {
    succeeds
      and has_obeyed(command, old self, self)
      and result == if command is :book(_, _) { some(@timetable.last_number) } else { none }
  }

  match command {
    :status | :timetable => {}
    :change(change) => change.make(edit @plant)
    :advance(seconds) => @advance(seconds)
    :reset => self = Simulation.new()
    :book(when, change) => return @timetable.book(edit @plant, when, change)
    :cancel(number) => @timetable.cancel(number)
    :cancel_all => @timetable.cancel_all()
    :rewind => @plant = @timetable.rewind()
  }

  none
}

// Whether obeying this command would make such a change, by hand or by a booking.
fn Simulation.would_make(self, command: Command, is_such: fn(Change) -> Bool) -> Bool {
  now = @plant.seconds
  match command {
    :status | :timetable | :reset | :cancel(_) | :cancel_all => false
    :change(change) => is_such(change)
    :advance(seconds) => @timetable.bookings.any(
      booking => is_such(booking.change)
        and booking.next_after(now) is some(next)
        and next - now <= seconds
    )
    :rewind => @timetable.bookings.any(booking => is_such(booking.change) and booking.at == 0)
    :book(when, change) => is_such(change) and match when {
      :at(time) => time == now
      :after(delay) => delay == 0
      :daily(time) => time == now % 86_400
    }
  }
}

fn Simulation.would_exceed(self, command: Command, limit: Flow) -> Bool {
  @would_make(command, change => change is :demand(flow) and flow > limit)
}

// The wards don't go short within the hours that a status reports, whatever callers do next, unless
// they raise the demand above what it was or reset or rewind the plant. A booked rise counts once
// it's made. This is here only to be proved.
pub fn keeps_promised_hours(from: Simulation, commands: [Command]) -> Bool {
  claim result

  start = from.plant
  hours = Status.of(start).reserve.hours else return true
  var now = copy from
  for command in commands {
    invariant now.plant.demand <= start.demand and now.plant.seconds >= start.seconds
    invariant spends_reserve_on_demand(now.plant.seconds - start.seconds, start, now.plant)

    if (command is :reset | :rewind) or now.would_exceed(command, start.demand) { break }
    proof if command is :advance(seconds) {
      keeps_reserve(now.plant, now.timetable.bookings, seconds, start.demand)
    }

    _ = now.obey(command) catch _ { continue }
  }

  has_expired = i128(now.plant.seconds) - start.seconds > i128(hours.units) * 36
  has_expired or now.plant.meters.unmet == start.meters.unmet
}

fn Simulation.would_cut_power(self, command: Command) -> Bool {
  command is :advance(_) and @would_make(command, change => change == :power(false))
}

proof fn keeps_up_through(command: Command, was: Simulation, now: Simulation) {
  require was.plant.demand <= 630 and was.plant.is_keeping_up()
  require Plant.new() returns _
  require command != :reset and has_obeyed(command, was, now) and not was.would_exceed(command, 630)
  claim now.plant.demand <= 630 and now.plant.is_keeping_up()
  claim if was.plant.has_power and was.plant.route == :tank and not was.would_cut_power(command) {
    now.plant.route == :tank and now.plant.meters.vented.total <= was.plant.meters.vented.total
  }

  bookings = was.timetable.bookings
  match command {
    :advance(seconds) => keeps_beds_clean(was.plant, bookings, seconds)
    :book(_, _) => sends_only_what_is_due(was.plant, now.timetable.bookings[bookings.size..], 630)
    :rewind => sends_only_what_is_due(Plant.new(), bookings, 630)
    else => {}
  }
}

// Until the demand goes over 630 L/min, nothing but a power cut opens the vent, whatever else
// callers do or book. So once it has closed after a cut, it stays closed. This is here only to be
// proved.
pub fn keeps_vent_closed(commands: [Command]) -> Bool {
  claim result

  var now = Simulation.new()
  for command in commands {
    // The prover finds this by itself, but it's why the rule holds.
    invariant now.plant.demand <= 630 and now.plant.is_keeping_up()

    if now.would_exceed(command, 630) { break }
    was = copy now
    _ = now.obey(command) catch _ { continue }
    proof if command != :reset { keeps_up_through(command, was, now) }
    was_supplying = was.plant.has_power and was.plant.route == :tank
    has_vented =
      now.plant.route == :vent or now.plant.meters.vented.total > was.plant.meters.vented.total
    if was_supplying and has_vented and not was.would_cut_power(command) { return false }
  }

  true
}
