// What each command does to the plant and its timetable.
import ./change { chooses_empty_bank, was_made }
import ./command { Command }
import ./plant { Plant }
import ./refusal { Refusal }
import ./timetable { Timetable }
import ./proving/timetable_rules {
  booking_refusal, counts_afresh, counts_skips, played_by_hand, was_booked, was_canceled,
  with_due_sent,
}

pub data Simulation { plant: Plant, timetable: Timetable }

pub fn Simulation.new() -> Simulation {
  claim result.plant == Plant.new()
  claim result.timetable.bookings.is_empty() and result.timetable.last_number == 0

  Simulation { plant: Plant.new(), timetable: Timetable.new() }
}

pub fn Simulation.advance(edit self, seconds: Int) { @timetable.play(edit @plant, seconds) }

// Whether this long has passed, just as if each booked change had been sent by hand at its time,
// and each one that would have been refused has been counted.
pub spec fn has_played_for(seconds: Int, was: Simulation, now: Simulation) -> Bool {
  counts_skips(was.plant, seconds, was.timetable, now.timetable)
    and now.plant == played_by_hand(was.plant, was.timetable.bookings, seconds)
}

// Why a command that's well formed can't be obeyed at present.
pub spec fn refusal_of(command: Command, was: Simulation) -> Refusal? {
  match command {
    :change(change) if chooses_empty_bank(change, was.plant) => :empty_bank
    :book(when, _) => booking_refusal(when, was.plant.seconds, was.timetable)
    :cancel(number) if not was.timetable.bookings.any(booking => booking.number == number) =>
      :unknown_number
    else => none
  }
}

// Whether the plant and its timetable have changed as the command says, and in no other way.
pub spec fn has_obeyed(command: Command, was: Simulation, now: Simulation) -> Bool {
  match command {
    :status | :timetable => now == was
    :change(change) => was_made(change, was.plant, now.plant) and now.timetable == was.timetable
    :advance(seconds) => has_played_for(seconds, was, now)
    :reset => now == Simulation.new()
    :book(when, change) => was_booked(when, change, was.plant, was.timetable, now.timetable)
      and now.plant
        == with_due_sent(was.plant, now.timetable.bookings[was.timetable.bookings.size..])
    :cancel(number) => now.plant == was.plant and was_canceled(number, was.timetable, now.timetable)
    :cancel_all => now.plant == was.plant
      and now.timetable.bookings.is_empty()
      and now.timetable.last_number == was.timetable.last_number
    :rewind => counts_afresh(Plant.new(), was.timetable, now.timetable)
      and now.plant == with_due_sent(Plant.new(), was.timetable.bookings)
  }
}

// Returns the number of the booking, if that's what the command was.
pub fn Simulation.obey(edit self, command: Command) -> Int? fails Refusal {
  claim if refusal_of(command, old self) is some(reason) {
    fails why and why == reason and self == old self
  } else {
    succeeds
      and has_obeyed(command, old self, self)
      and result == if command is :book(_, _) { some(@timetable.last_number) } else { none }
  }

  match command {
    :status | :timetable => {}
    :change(change) => change.make(edit @plant)
    :advance(seconds) => @advance(seconds)
    :reset => self = Simulation.new()
    :book(when, change) => return @timetable.book(edit @plant, when, change)
    :cancel(number) => @timetable.cancel(number)
    :cancel_all => @timetable.cancel_all()
    :rewind => @plant = @timetable.rewind()
  }

  none
}
