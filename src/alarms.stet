// The conditions that someone at the hospital would have to act on.
import ./controller { tank_gas_per_kpa }
import ./plant { Plant }

const low_reserve_hours = 4
const low_reserve_litres = 12_000
const low_tank_kpa = 500

// These are listed with the most urgent first.
pub type Alarm =
  | low_ward_pressure
  | reserve_low
  | on_reserve
  | low_tank_pressure
  | power_off
  | weak_gas
  | bank_a_empty
  | bank_b_empty

fn is_raised(alarm: Alarm, plant: Plant) -> Bool {
  match alarm {
    :low_ward_pressure => plant.last.to_wards.amount < plant.last.demand
    :reserve_low => plant.reserve.a.litres() + plant.reserve.b.litres() < low_reserve_litres
      or (plant.reserve.hundredths_of_hours(plant.demand) is some(n)
        and n < 100 * low_reserve_hours)
    :on_reserve => plant.last.from_reserve > 0
    :low_tank_pressure => plant.tank.gas.amount < low_tank_kpa * tank_gas_per_kpa
    :power_off => not plant.has_power
    :weak_gas => plant.has_power and plant.route == :vent
    :bank_a_empty => plant.reserve.a.is_flagged
    :bank_b_empty => plant.reserve.b.is_flagged
  }
}

pub fn raised(plant: Plant) -> List<Alarm> { Alarm.all.filter(alarm => is_raised(alarm, plant)) }
