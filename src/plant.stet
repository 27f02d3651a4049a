// The whole plant, which moves on one second at a time.
//
//     beds -> analyser -> tank -> wards
//                 |
//                vent
import ./controller { Route }
import ./gas { Flow, Gas, Vessel, percent }
import ./generator { Generator }

const warm_up_seconds = 3600

// What happened in one second.
pub data Flows { demand: Flow, made: Flow, vented: Flow, to_wards: Gas }

const no_flows = Flows {
  demand: 0,
  made: 0,
  vented: 0,
  to_wards: Gas { amount: 0, purity: 95 * percent },
}

pub type Plant {
  pub readonly seconds: Int = 0,
  pub readonly demand: Flow = 200,
  pub readonly has_power: Bool = true,
  pub readonly generator: Generator = Generator.new(),
  pub readonly route: Route = :tank,
  pub readonly tank: Vessel = Vessel.full(controller.tank_capacity, 95 * percent),
  pub readonly last: Flows = no_flows,
}
  // Gas below the purity limit never goes to the wards.
  claim @last.to_wards.purity >= 90 * percent

// Returns a plant that has been running for a while on an ordinary day.
pub fn Plant.new() -> Plant {
  var plant = Plant {}
  plant.advance(warm_up_seconds)
  plant.seconds = 0
  plant
}

pub fn Plant.set_demand(edit self, demand: Flow) { @demand = demand }

pub fn Plant.set_power(edit self, has_power: Bool) { @has_power = has_power }

// Returns how much gas was made, and how much of that was vented.
fn Plant.generate(edit self) -> (Flow, Flow) {
  if not @has_power {
    @generator.stand()
    @route = :vent  // The valve falls to the vent, and stays there until the gas is good again.
    return (0, 0)
  }

  flow = controller.generator_flow(@route, @demand, @tank.room())
  @generator.run(flow)
  @route = controller.next_route(@route, @generator.purity)

  // As the valve turns back to the tank, the recovery flow may be more than the tank has room for.
  stored = if @route == :tank { min(flow, @tank.room()) } else { 0 }
  if stored > 0 { @tank.add(Gas { amount: stored, purity: @generator.purity }) }
  (flow, flow - stored)
}

// Simulates one second.
fn Plant.step(edit self) {
  // Weak gas is vented, all of it.
  claim if @generator.purity < 90 * percent { @last.vented == @last.made }

  // No gas appears or vanishes.
  claim @tank.gas.amount + @last.to_wards.amount + @last.vented == old @tank.gas.amount + @last.made

  (made, vented) = @generate()
  to_wards = @tank.release(controller.tank_share(@demand, @tank.gas.amount))
  @last = Flows { demand: @demand, made, vented, to_wards }
  @seconds += 1
}

pub fn Plant.advance(edit self, seconds: Int) {
  for _ in 0..seconds { @step() }
}
