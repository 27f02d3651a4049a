// What callers are told about the plant, in the units that a dashboard shows.
import json { Json }
import ./plant { Plant }

pub data Status is Json { has_power: Bool, wards: Wards }
pub data Wards { demand_lpm: Int }

pub fn Status.of(plant: Plant) -> Status {
  Status { has_power: plant.has_power, wards: Wards { demand_lpm: plant.demand } }
}
