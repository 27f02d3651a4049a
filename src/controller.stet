// The controller's decisions, each made from the plant's readings.
import ./gas { Amount, Flow, Purity, litre, percent, purity_limit }
import ./generator { rated_flow }

// The tank's volume is 3,000 litres, so each kPa of pressure is 30 litres of gas.
pub const tank_gas_per_kpa = 30 * litre
pub const tank_capacity: Amount = 700 * tank_gas_per_kpa
pub const normal_ward_kpa = 400

// With less than this in the tank, the regulator can't hold the wards at their normal pressure.
const tank_floor: Amount = 420 * tank_gas_per_kpa

const max_generator_flow: Flow = 800
const recovery_flow: Flow = 150

// To refill the tank, the generator runs this far over the demand, up to a flow that it can keep up
// without its gas going weak.
const refill_margin: Flow = 50
const max_refill_flow: Flow = 600

// This is above the limit, so that the vent doesn't chatter, and filling stops before it opens.
const good_purity: Purity = 92 * percent

// Together these stay under the generator's rating, so the tank keeps rising while banks are
// filled.
const quiet_demand: Flow = 300
pub const fill_flow: Flow = 100

const fill_floor: Amount = 650 * tank_gas_per_kpa

// Where the generator's gas goes.
pub type Route = tank | vent

pub fn next_route(route: Route, purity: Purity) -> Route {
  claim if purity < 90 * percent { result == :vent }
  claim if purity >= 92 * percent { result == :tank }

  if purity < purity_limit { :vent } else if purity >= good_purity { :tank } else { route }
}

// Only the wards' own demand can push the generator past the flow for a refill.
fn generator_aim(demand: Flow) -> Flow {
  for_tank = min(demand + refill_margin, max_refill_flow)
  max(demand, for_tank).clamp(rated_flow, max_generator_flow)
}

// The generator replaces what has left the tank. While it vents it runs gently, so that the beds
// come clean.
pub fn generator_flow(route: Route, demand: Flow, tank_room: Amount) -> Flow {
  match route {
    :vent => recovery_flow
    :tank => min(generator_aim(demand), tank_room)
  }
}

pub fn tank_share(demand: Flow, in_tank: Amount) -> Flow {
  min(demand, max(in_tank - tank_floor, 0))
}

// Whether the compressor runs, and if not, the first reason why.
pub type Compressor = filling | no_power | banks_full | wards_busy | low_purity | tank_low

// `in_tank` is what's left once the wards have had their share.
pub data Readings {
  has_power: Bool,
  demand: Flow,
  purity: Purity,
  in_tank: Amount,
  reserve_room: Amount,
}

pub fn compressor_state(readings: Readings) -> Compressor {
  if not readings.has_power { return :no_power }
  if readings.reserve_room == 0 { return :banks_full }
  if readings.demand > quiet_demand { return :wards_busy }
  if readings.purity < good_purity { return :low_purity }
  if readings.in_tank < fill_floor { return :tank_low }
  :filling
}

// Pressure sags in step with the share of the demand that isn't met.
pub fn ward_kpa(demand: Flow, delivered: Amount) -> Int {
  claim (result == 400) == (delivered >= demand)

  if delivered >= demand { normal_ward_kpa } else { normal_ward_kpa * delivered / demand }
}
