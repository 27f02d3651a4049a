// The whole plant, which moves on one second at a time.
//
//     beds -> analyser -> tank ------> wards
//                 |        |             ^
//                vent  compressor -> reserve
part proving/plant_rules

import ./controller { Compressor, Readings, Route }
import ./gas { Amount, Flow, Gas, Vessel, litre, percent }
import ./generator { Generator }
import ./meters { Meters }
import ./reserve { Reserve, Side, keeps_flag }

const warm_up_seconds = 3600

// Simulated seconds since the start, which was at midnight.
pub type Time = Size

// What happened in one second.
pub data Flows {
  demand: Flow,
  made: Flow,
  vented: Flow,
  from_reserve: Amount,
  filled: Flow,
  to_wards: Gas,
}

const no_flows = Flows {
  demand: 0,
  made: 0,
  vented: 0,
  from_reserve: 0,
  filled: 0,
  to_wards: Gas { amount: 0, purity: 95 * percent },
}

pub type Plant {
  pub readonly seconds: Time = 0,
  pub readonly demand: Flow = 200,
  pub readonly has_power: Bool = true,
  pub readonly generator: Generator = Generator.new(),
  pub readonly route: Route = :tank,
  pub readonly tank: Vessel = Vessel.full(controller.tank_capacity, 95 * percent),
  pub readonly reserve: Reserve = Reserve.new(),
  pub readonly compressor: Compressor = :banks_full,
  pub readonly last: Flows = no_flows,
  pub readonly meters: Meters = Meters {},
}
  claim @tank.capacity == 700 * 30 * 60

  // Gas below the purity limit never goes to the wards.
  claim @last.to_wards.purity >= 90 * percent
  claim if @generator.purity < 90 * percent { @route == :vent }

  // The cylinders are never filled at the wards' expense.
  claim if @last.filled > 0 {
    @last.to_wards.amount == @last.demand and @last.from_reserve == 0
  }

// Returns a plant that has been running for a while on an ordinary day.
pub fn Plant.new() -> Plant {
  claim result.seconds == 0 and result.demand == 200 and result.has_power
  claim result.meters == Meters {}
  claim result.route == :tank and result.is_keeping_up()

  var plant = Plant {}
  plant.advance(warm_up_seconds)
  Plant { ..plant, seconds: 0, meters: Meters {} }
}

pub fn Plant.set_demand(edit self, demand: Flow) { @demand = demand }

pub fn Plant.set_power(edit self, has_power: Bool) { @has_power = has_power }

pub fn Plant.replace_bank(edit self, side: Side) { @reserve.replace(side) }

// Returns false if it's refused.
pub fn Plant.put_on_duty(edit self, side: Side) -> Bool { @reserve.put_on_duty(side) }

// Returns how much gas was made, and how much of that was vented.
fn Plant.generate(edit self) -> (Flow, Flow) {
  if not @has_power {
    @generator.stand()
    @route = :vent  // The valve falls to the vent, and stays there until the gas is good again.
    return (0, 0)
  }

  flow = controller.generator_flow(@route, @demand, @tank.room())
  @generator.run(flow)
  @route = controller.next_route(@route, @generator.purity)

  // As the valve turns back to the tank, the recovery flow may be more than the tank has room for.
  stored = if @route == :tank { min(flow, @tank.room()) } else { 0 }
  if stored > 0 { @tank.add(Gas { amount: stored, purity: @generator.purity }) }
  (flow, flow - stored)
}

// Returns how much gas went into the cylinders.
fn Plant.fill_cylinders(edit self) -> Flow {
  @compressor = controller.compressor_state(Readings {
    has_power: @has_power,
    demand: @demand,
    purity: @generator.purity,
    in_tank: @tank.gas.amount,
    reserve_room: @reserve.room(),
  })

  if @compressor != :filling { return 0 }
  filled = min(controller.fill_flow, @reserve.room())
  @reserve.fill(@tank.release(filled))
  filled
}

// Simulates one second.
fn Plant.step(edit self) {
  // SPEC.md: gas below the purity limit never goes to the wards or into cylinders. It's all vented,
  // and `Vessel.add` takes no weak gas.
  claim if @generator.purity < 90 * percent { @last.vented == @last.made }

  // SPEC.md: filling stops before ward pressure can suffer. The tank has met the whole demand, and
  // could do so for twenty minutes more without dropping below 420 kPa, even with no power.
  claim if @last.filled > 0 {
    @last.to_wards.amount == @demand
      and @last.from_reserve == 0
      and @tank.gas.amount - 20 * 60 * @demand >= 420 * controller.tank_gas_per_kpa
  }

  // SPEC.md: the reserve changes banks only when the other holds gas.
  claim changes_banks_safely(old self, self)

  // SPEC.md: an empty bank stays flagged until it's replaced or refilled.
  claim keeps_flag(old @reserve.a, @reserve.a) and keeps_flag(old @reserve.b, @reserve.b)

  // The finer rules are written out in proving/plant_rules.stet.
  claim works_vent(old self, self)
  claim keeps_up(old self, self)
  claim makes_its_aim(old self, self)
  claim refills_tank(old self, self)
  claim counts_turn(old self, self)
  claim serves_wards(self)
  claim fills_when_it_can(old self, self)
  claim accounts_for_gas(old self, self)
  claim has_run_for(1, old self, self)

  (made, vented) = @generate()
  from_tank = @tank.release(controller.tank_share(@demand, @tank.gas.amount))
  from_reserve = @reserve.draw(@demand - from_tank.amount)
  to_wards = from_tank.mixed_with(from_reserve)
  filled = @fill_cylinders()
  @last = Flows {
    demand: @demand,
    made,
    vented,
    from_reserve: from_reserve.amount,
    filled,
    to_wards,
  }

  @meters.made.add(made)
  @meters.vented.add(vented)
  @meters.filled.add(filled)
  @meters.delivered.add(to_wards.amount)
  @meters.unmet.add(@demand - to_wards.amount)
  @seconds += 1
}

pub fn Plant.advance(edit self, seconds: Int) {
  claim self == after_seconds(old self, seconds)
  claim has_run_for(max(seconds, 0), old self, self)
  claim keeps_up(old self, self)

  for done in 0..seconds {
    invariant self == after_seconds(old self, done)

    @step()
  }
}
