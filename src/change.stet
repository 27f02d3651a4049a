// The changes that a caller can make to the plant, such as `power off`.
import ./gas { Flow }
import ./plant { Plant }
import ./refusal { Refusal }
import ./reserve { Side, was_put_on_duty, was_replaced }

pub type Change = demand(Flow) | power(is_on: Bool) | replace(Side) | duty(Side)

// Whether this would have the reserve change to a bank that reads 0 litres.
pub spec fn chooses_empty_bank(change: Change, plant: Plant) -> Bool {
  change is :duty(side) and side != plant.reserve.duty and plant.reserve.bank(side).amount() < 60
}

// Whether the plant has changed in this way, and in no other.
pub spec fn was_made(change: Change, was: Plant, now: Plant) -> Bool {
  match change {
    :demand(flow) => now == was.with_demand(flow)
    :power(is_on) => now == was.with_power(is_on)
    :replace(side) =>
      was_replaced(side, was.reserve, now.reserve) and now == was.with_reserve(now.reserve)
    :duty(side) =>
      was_put_on_duty(side, was.reserve, now.reserve) and now == was.with_reserve(now.reserve)
  }
}

pub fn Change.make(self, edit plant: Plant) fails Refusal {
  claim if chooses_empty_bank(self, old plant) {
    fails why and why == :empty_bank and plant == old plant
  } else {
    succeeds and was_made(self, old plant, plant)
  }

  match self {
    :demand(flow) => plant.set_demand(flow)
    :power(is_on) => plant.set_power(is_on)
    :replace(side) => plant.replace_bank(side)
    :duty(side) => if not plant.put_on_duty(side) { fail :empty_bank }
  }
}
