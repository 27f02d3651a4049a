// What each command does to the plant.
import ./change { was_made }
import ./command { Command }
import ./plant { Plant, has_run_for, spends_reserve_on_demand }
import ./status { Status }

// Whether the plant has changed as the command says, and in no other way.
pub spec fn has_obeyed(order: Command, was: Plant, now: Plant) -> Bool {
  match order {
    :status => now == was
    :change(wanted) => was_made(wanted, was, now)
    :advance(seconds) => has_run_for(seconds, was, now)
    :reset => now == Plant.new()
  }
}

pub fn obey(edit plant: Plant, order: Command) {
  claim has_obeyed(order, old plant, plant)

  match order {
    :status => {}
    :change(wanted) => wanted.make(edit plant)
    :advance(seconds) => plant.advance(seconds)
    :reset => plant = Plant.new()
  }
}

// The wards don't go short within the hours that a status reports, whatever callers do next, unless
// they raise the demand above what it was or reset the plant. This is here only to be proved.
pub fn keeps_promised_hours(start: Plant, orders: [Command]) -> Bool {
  claim result

  hours = Status.of(start).reserve.hours else return true
  var plant = copy start
  for order in orders {
    invariant plant.demand <= start.demand and plant.seconds >= start.seconds
    invariant spends_reserve_on_demand(plant.seconds - start.seconds, start, plant)

    if order == :reset or (order is :change(:demand(flow)) and flow > start.demand) { break }
    obey(edit plant, order)
  }

  has_expired = i128(plant.seconds) - start.seconds > i128(hours.units) * 36
  has_expired or plant.meters.unmet == start.meters.unmet
}

// Until the demand goes over 630 L/min, nothing but a power cut opens the vent, whatever else
// callers do. So once it has closed after a cut, it stays closed. This is here only to be proved.
pub fn keeps_vent_closed(orders: [Command]) -> Bool {
  claim result

  var plant = Plant.new()
  for order in orders {
    invariant plant.demand <= 630 and plant.is_keeping_up()

    if order is :change(:demand(flow)) and flow > 630 { break }
    was_supplying = plant.has_power and plant.route == :tank
    vented = plant.meters.vented.total
    obey(edit plant, order)
    if was_supplying and (plant.route == :vent or plant.meters.vented.total > vented) {
      return false
    }
  }

  true
}
