// The changes that a caller can make to the plant, such as `power off`.
import ./gas { Flow }
import ./plant { Plant }
import ./reserve { Side, was_replaced }

pub type Change = demand(Flow) | power(is_on: Bool) | replace(Side)

// Whether the plant has changed in this way, and in no other.
pub spec fn was_made(change: Change, was: Plant, now: Plant) -> Bool {
  match change {
    :demand(flow) => now == was.with_demand(flow)
    :power(is_on) => now == was.with_power(is_on)
    :replace(side) =>
      was_replaced(side, was.reserve, now.reserve) and now == was.with_reserve(now.reserve)
  }
}

pub fn Change.make(self, edit plant: Plant) {
  claim was_made(self, old plant, plant)

  match self {
    :demand(flow) => plant.set_demand(flow)
    :power(is_on) => plant.set_power(is_on)
    :replace(side) => plant.replace_bank(side)
  }
}
