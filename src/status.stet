// What callers are told about the plant, in the units that a dashboard shows. Every figure is
// rounded down, so gas that's just under the purity limit never reads as if it met it.
import json { Json }
import ./gas { Purity, percent }
import ./generator { Bed, Generator, Load, bed_capacity }
import ./plant { Plant }

pub type Hundredths = Decimal(2)

pub data Status is Json {
  seconds: Int,
  has_power: Bool,
  wards: WardStatus,
  generator: GeneratorStatus,
}

pub data WardStatus { demand_lpm: Int }

pub data GeneratorStatus {
  purity_percent: Hundredths,
  working_bed: Bed,
  turn_elapsed_seconds: Int,
  turn_length_seconds: Int,
  working_load_percent: Int,
  resting_load_percent: Int,
}

fn purity_percent(purity: Purity) -> Hundredths { Hundredths.units(purity * 100 / percent) }

fn load_percent(load: Load) -> Int { load * 100 / bed_capacity }

fn generator_status(generator: Generator) -> GeneratorStatus {
  GeneratorStatus {
    purity_percent: purity_percent(generator.purity),
    working_bed: generator.working_bed,
    turn_elapsed_seconds: generator.turn_elapsed,
    turn_length_seconds: generator.turn_length,
    working_load_percent: load_percent(generator.working_load),
    resting_load_percent: load_percent(generator.resting_load),
  }
}

pub fn Status.of(plant: Plant) -> Status {
  Status {
    seconds: plant.seconds,
    has_power: plant.has_power,
    wards: WardStatus { demand_lpm: plant.demand },
    generator: generator_status(plant.generator),
  }
}
