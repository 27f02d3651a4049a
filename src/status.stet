// What callers are told about the plant, in the units that a dashboard shows. Every figure is
// rounded down, so gas that's just under the purity limit never reads as if it met it.
import json { Json }
import ./alarms { Alarm }
import ./controller
import ./gas { Purity, Vessel, litre, percent }
import ./generator { Bed, Load, bed_capacity }
import ./meters { Meters }
import ./plant { Plant }
import ./reserve { Bank, Side, bank_gas_per_kpa }
import ./proving/status_rules { shows_no_harm, shows_plant }

pub type Hundredths = Decimal(2)

pub data Status is Json {
  seconds: Int,
  has_power: Bool,
  alarms: List<Alarm>,
  wards: WardStatus,
  generator: GeneratorStatus,
  tank: TankStatus,
  compressor: CompressorStatus,
  reserve: ReserveStatus,
  total_litres: Totals,
}

pub data WardStatus {
  demand_lpm: Int,
  flow_lpm: Int,
  pressure_kpa: Int,
  purity_percent: Hundredths?,  // none when nothing is flowing
}

pub WardStatus is Json { writes_null = true }

pub data TankStatus { pressure_kpa: Int, purity_percent: Hundredths }
pub data CompressorStatus { state: controller.Compressor, flow_lpm: Int }
pub type GeneratorState = supplying | venting | stopped

pub data GeneratorStatus {
  state: GeneratorState,
  flow_lpm: Int,
  vented_lpm: Int,
  purity_percent: Hundredths,
  working_bed: Bed,
  turn_elapsed_seconds: Int,
  turn_length_seconds: Int,
  working_load_percent: Int,
  resting_load_percent: Int,
}

pub data ReserveStatus {
  hours: Hundredths?,  // none when there's no demand
  flow_lpm: Int,
  duty: Side,
  a: BankStatus,
  b: BankStatus,
}

pub ReserveStatus is Json { writes_null = true }

pub data BankStatus {
  litres: Int,
  pressure_kpa: Int,
  purity_percent: Hundredths?,  // none when it reads 0 litres
  is_flagged_empty: Bool,
}

pub BankStatus is Json { writes_null = true }

pub data Totals { made: Int, vented: Int, filled: Int, delivered: Int, unmet: Int }

fn purity_percent(purity: Purity) -> Hundredths { Hundredths.units(purity * 100 / percent) }

// The reading is the flow or the litres that are shown beside the purity.
fn purity_if_any(purity: Purity, reading: Int) -> Hundredths? {
  if reading > 0 { purity_percent(purity) } else { none }
}

fn load_percent(load: Load) -> Int { load * 100 / bed_capacity }

fn ward_status(plant: Plant) -> WardStatus {
  delivered = plant.last.to_wards
  WardStatus {
    demand_lpm: plant.demand,
    flow_lpm: delivered.amount,
    pressure_kpa: controller.ward_kpa(plant.last.demand, delivered.amount),
    purity_percent: purity_if_any(delivered.purity, reading: delivered.amount),
  }
}

fn tank_status(tank: Vessel) -> TankStatus {
  TankStatus {
    pressure_kpa: tank.gas.amount / controller.tank_gas_per_kpa,
    purity_percent: purity_percent(tank.gas.purity),
  }
}

table generator_state(has_power: Bool, route: controller.Route) -> GeneratorState {
  false | _     => :stopped
  true  | :vent => :venting
  true  | :tank => :supplying
}

fn generator_status(plant: Plant) -> GeneratorStatus {
  beds = plant.generator
  GeneratorStatus {
    state: generator_state(plant.has_power, plant.route),
    flow_lpm: plant.last.made,
    vented_lpm: plant.last.vented,
    purity_percent: purity_percent(beds.purity),
    working_bed: beds.working_bed,
    turn_elapsed_seconds: beds.turn_elapsed,
    turn_length_seconds: beds.turn_length,
    working_load_percent: load_percent(beds.working_load),
    resting_load_percent: load_percent(beds.resting_load),
  }
}

fn bank_status(bank: Bank) -> BankStatus {
  BankStatus {
    litres: bank.litres(),
    pressure_kpa: bank.amount() / bank_gas_per_kpa,
    purity_percent: purity_if_any(bank.cylinders.gas.purity, reading: bank.litres()),
    is_flagged_empty: bank.is_flagged,
  }
}

fn reserve_status(plant: Plant) -> ReserveStatus {
  ReserveStatus {
    hours: plant.reserve.hundredths_of_hours(plant.demand).map(n => Hundredths.units(n)),
    flow_lpm: plant.last.from_reserve,
    duty: plant.reserve.duty,
    a: bank_status(plant.reserve.a),
    b: bank_status(plant.reserve.b),
  }
}

fn totals(meters: Meters) -> Totals {
  Totals {
    made: meters.made.total / litre,
    vented: meters.vented.total / litre,
    filled: meters.filled.total / litre,
    delivered: meters.delivered.total / litre,
    unmet: meters.unmet.total / litre,
  }
}

pub fn Status.of(plant: Plant) -> Status {
  claim shows_plant(result, plant)
  claim shows_no_harm(result)

  Status {
    seconds: plant.seconds,
    has_power: plant.has_power,
    alarms: alarms.raised(plant),
    wards: ward_status(plant),
    generator: generator_status(plant),
    tank: tank_status(plant.tank),
    compressor: CompressorStatus { state: plant.compressor, flow_lpm: plant.last.filled },
    reserve: reserve_status(plant),
    total_litres: totals(plant.meters),
  }
}
