// What a status has to say, as README.md describes it. Only claims use this.
//
// It writes out its own numbers, and calls none of the code that builds a status, so that one slip
// can't change both.
import ../gas { Gas }
import ../plant { Plant }
import ../reserve { Bank }
import ../status {
  BankStatus, GeneratorStatus, Hundredths, ReserveStatus, Status, Totals, WardStatus,
}

// Whether a figure is the exact value, counted in units of this size and rounded down.
spec fn rounds_down(shown: Int, exact: Int, unit: Int) -> Bool {
  shown * unit <= exact < (shown + 1) * unit
}

spec fn shows_litres(shown: Int, sixtieths: Int) -> Bool { rounds_down(shown, sixtieths, unit: 60) }

spec fn shows_purity(shown: Hundredths, parts_per_billion: Int) -> Bool {
  rounds_down(shown.units, parts_per_billion, unit: 100_000)
}

// Whether there's a purity just when the reading beside it is over 0, and it's this gas's.
spec fn shows_purity_if_any(shown: Hundredths?, gas: Gas, reading: Int) -> Bool {
  if shown is some(purity) {
    reading > 0 and shows_purity(purity, gas.purity)
  } else {
    reading == 0
  }
}

// The pressure goes by what was asked for in the last second, and not by a demand set since then.
spec fn shows_wards(shown: WardStatus, plant: Plant) -> Bool {
  asked = plant.last.demand
  given = plant.last.to_wards.amount
  shown.demand_lpm == plant.demand
    and shown.flow_lpm == given
    and shows_purity_if_any(shown.purity_percent, plant.last.to_wards, reading: shown.flow_lpm)
    and if given >= asked {
      shown.pressure_kpa == 400
    } else {
      rounds_down(shown.pressure_kpa, 400 * given, unit: asked)
    }
}

spec fn shows_generator(shown: GeneratorStatus, plant: Plant) -> Bool {
  beds = plant.generator
  (shown.state == :stopped) == (not plant.has_power)
    and (shown.state == :venting) == (plant.has_power and plant.route == :vent)
    and shown.flow_lpm == plant.last.made
    and shown.vented_lpm == plant.last.vented
    and shows_purity(shown.purity_percent, beds.purity)
    and shown.working_bed == beds.working_bed
    and shown.turn_elapsed_seconds == beds.turn_elapsed
    and shown.turn_length_seconds == beds.turn_length
    and rounds_down(shown.working_load_percent, 100 * beds.working_load, unit: 37_000)
    and rounds_down(shown.resting_load_percent, 100 * beds.resting_load, unit: 37_000)
}

spec fn shows_bank(shown: BankStatus, bank: Bank) -> Bool {
  held = bank.cylinders.gas
  shows_litres(shown.litres, held.amount)
    and rounds_down(shown.pressure_kpa, held.amount, unit: 8 * 60)
    and shows_purity_if_any(shown.purity_percent, held, reading: shown.litres)
    and shown.is_flagged_empty == bank.is_flagged
}

// The hours go by the present demand, even if no second has passed since it was set. A hundredth of
// an hour is 36 seconds.
spec fn shows_hours(shown: Hundredths?, plant: Plant) -> Bool {
  held = plant.reserve.a.cylinders.gas.amount + plant.reserve.b.cylinders.gas.amount
  if shown is some(hours) {
    rounds_down(hours.units, held, unit: 36 * plant.demand)
  } else {
    plant.demand == 0
  }
}

spec fn shows_reserve(shown: ReserveStatus, plant: Plant) -> Bool {
  shows_hours(shown.hours, plant)
    and shown.flow_lpm == plant.last.from_reserve
    and shown.duty == plant.reserve.duty
    and shows_bank(shown.a, plant.reserve.a)
    and shows_bank(shown.b, plant.reserve.b)
}

spec fn shows_totals(shown: Totals, plant: Plant) -> Bool {
  shows_litres(shown.made, plant.meters.made.total)
    and shows_litres(shown.vented, plant.meters.vented.total)
    and shows_litres(shown.filled, plant.meters.filled.total)
    and shows_litres(shown.delivered, plant.meters.delivered.total)
    and shows_litres(shown.unmet, plant.meters.unmet.total)
}

// Each alarm is listed just when the figures beside it call for it.
spec fn has_right_alarms(shown: Status) -> Bool {
  listed = shown.alarms
  banks = shown.reserve
  litres = banks.a.litres + banks.b.litres
  listed.has(:low_ward_pressure) == (shown.wards.pressure_kpa < 400)
    and listed.has(:reserve_low) == (litres < 12_000 or (banks.hours is some(hours) and hours < 4))
    and listed.has(:on_reserve) == (banks.flow_lpm > 0)
    and listed.has(:low_tank_pressure) == (shown.tank.pressure_kpa < 500)
    and listed.has(:power_off) == (not shown.has_power)
    and listed.has(:weak_gas) == (shown.generator.state == :venting)
    and listed.has(:bank_a_empty) == banks.a.is_flagged_empty
    and listed.has(:bank_b_empty) == banks.b.is_flagged_empty
}

// Whether each field of the status is right for this plant.
pub spec fn shows_plant(shown: Status, plant: Plant) -> Bool {
  shown.seconds == plant.seconds
    and shown.has_power == plant.has_power
    and has_right_alarms(shown)
    and shows_wards(shown.wards, plant)
    and shows_generator(shown.generator, plant)
    and rounds_down(shown.tank.pressure_kpa, plant.tank.gas.amount, unit: 30 * 60)
    and shows_purity(shown.tank.purity_percent, plant.tank.gas.purity)
    and shown.compressor.state == plant.compressor
    and shown.compressor.flow_lpm == plant.last.filled
    and shows_reserve(shown.reserve, plant)
    and shows_totals(shown.total_litres, plant)
}

spec fn is_fit_to_breathe(purity: Hundredths?) -> Bool {
  if purity is some(percent) { percent >= 90 } else { true }
}

spec fn is_safe_bank(shown: BankStatus) -> Bool {
  is_fit_to_breathe(shown.purity_percent) and (shown.litres > 0 or shown.is_flagged_empty)
}

// Whether a status, taken by itself, is free of the things that a dashboard must never see: weak
// gas anywhere but the vent, an empty bank with no flag, a reserve that's all but gone with no
// alarm, or filling while the wards need the gas.
pub spec fn shows_no_harm(shown: Status) -> Bool {
  beds = shown.generator
  is_fit_to_breathe(shown.wards.purity_percent)
    and is_fit_to_breathe(shown.tank.purity_percent)
    and (is_fit_to_breathe(beds.purity_percent) or beds.state != :supplying)
    and is_safe_bank(shown.reserve.a)
    and is_safe_bank(shown.reserve.b)
    and (shown.reserve.a.litres + shown.reserve.b.litres >= 12_000
      or shown.alarms.has(:reserve_low))
    and (shown.compressor.flow_lpm == 0
      or (shown.wards.pressure_kpa == 400 and shown.reserve.flow_lpm == 0))
}
