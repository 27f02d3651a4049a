// What a command would do if it were obeyed. The promises in hours.stet and vent.stet use this to
// say where they end.
import ../change { Change }
import ../command { Command }
import ../gas { Flow }
import ../simulation { Simulation }

// Whether obeying this command would make such a change, by hand or by a booking.
fn would_make(simulation: Simulation, command: Command, is_such: fn(Change) -> Bool) -> Bool {
  now = simulation.plant.seconds
  match command {
    :status | :timetable | :reset | :cancel(_) | :cancel_all => false
    :change(change) => is_such(change)
    :advance(seconds) => simulation.timetable.bookings.any(
      booking => is_such(booking.change)
        and booking.next_after(now) is some(next)
        and next - now <= seconds
    )
    :rewind =>
      simulation.timetable.bookings.any(booking => is_such(booking.change) and booking.at == 0)
    :book(when, change) => is_such(change) and match when {
      :at(time) => time == now
      :after(delay) => delay == 0
      :daily(time) => time == now % 86_400
    }
  }
}

// Whether it would set a demand that's over this limit.
pub fn would_exceed(simulation: Simulation, command: Command, limit: Flow) -> Bool {
  would_make(simulation, command, change => change is :demand(flow) and flow > limit)
}

// Whether it would run the plant into a booked power cut. A cut that's sent by hand opens the vent
// only in a later command.
pub fn would_cut_power(simulation: Simulation, command: Command) -> Bool {
  command is :advance(_) and would_make(simulation, command, change => change == :power(false))
}
