// The whole plant, which moves on one second at a time.
//
//     beds -> analyser -> tank ------> wards
//                 |        |             ^
//                vent  compressor -> reserve
import ./controller { Compressor, Readings, Route }
import ./gas { Amount, Flow, Gas, Vessel, litre, percent }
import ./generator { Generator }
import ./meters { Meters }
import ./reserve { Reserve, Side, keeps_flag }

const warm_up_seconds = 3600

// Simulated seconds since the start, which was at midnight.
pub type Time = Size

// What happened in one second.
pub data Flows {
  demand: Flow,
  made: Flow,
  vented: Flow,
  from_reserve: Amount,
  filled: Flow,
  to_wards: Gas,
}

const no_flows = Flows {
  demand: 0,
  made: 0,
  vented: 0,
  from_reserve: 0,
  filled: 0,
  to_wards: Gas { amount: 0, purity: 95 * percent },
}

pub type Plant {
  pub readonly seconds: Time = 0,
  pub readonly demand: Flow = 200,
  pub readonly has_power: Bool = true,
  pub readonly generator: Generator = Generator.new(),
  pub readonly route: Route = :tank,
  pub readonly tank: Vessel = Vessel.full(controller.tank_capacity, 95 * percent),
  pub readonly reserve: Reserve = Reserve.new(),
  pub readonly compressor: Compressor = :banks_full,
  pub readonly last: Flows = no_flows,
  pub readonly meters: Meters = Meters {},
}
  claim @tank.capacity == 700 * 30 * 60

  // Gas below the purity limit never goes to the wards.
  claim @last.to_wards.purity >= 90 * percent
  claim if @generator.purity < 90 * percent { @route == :vent }

  // The cylinders are never filled at the wards' expense.
  claim if @last.filled > 0 {
    @last.to_wards.amount == @last.demand and @last.from_reserve == 0
  }

// Returns a plant that has been running for a while on an ordinary day.
pub fn Plant.new() -> Plant {
  claim result.seconds == 0 and result.demand == 200 and result.has_power
  claim result.meters == Meters {}
  claim result.route == :tank and result.is_keeping_up()

  var plant = Plant {}
  plant.advance(warm_up_seconds)
  Plant { ..plant, seconds: 0, meters: Meters {} }
}

pub fn Plant.set_demand(edit self, demand: Flow) { @demand = demand }

pub fn Plant.set_power(edit self, has_power: Bool) { @has_power = has_power }

pub fn Plant.replace_bank(edit self, side: Side) { @reserve.replace(side) }

// Returns false if it's refused.
pub fn Plant.put_on_duty(edit self, side: Side) -> Bool { @reserve.put_on_duty(side) }

// These let other modules' claims say that just one thing has changed.
pub spec fn Plant.with_demand(self, demand: Flow) -> Plant { Plant { ..self, demand } }
pub spec fn Plant.with_power(self, has_power: Bool) -> Plant { Plant { ..self, has_power } }
pub spec fn Plant.with_reserve(self, reserve: Reserve) -> Plant { Plant { ..self, reserve } }

spec fn Plant.stored(self) -> Int { @tank.gas.amount + @reserve.total() }

// Returns how much gas was made, and how much of that was vented.
fn Plant.generate(edit self) -> (Flow, Flow) {
  if not @has_power {
    @generator.stand()
    @route = :vent  // The valve falls to the vent, and stays there until the gas is good again.
    return (0, 0)
  }

  flow = controller.generator_flow(@route, @demand, @tank.room())
  @generator.run(flow)
  @route = controller.next_route(@route, @generator.purity)

  // As the valve turns back to the tank, the recovery flow may be more than the tank has room for.
  stored = if @route == :tank { min(flow, @tank.room()) } else { 0 }
  if stored > 0 { @tank.add(Gas { amount: stored, purity: @generator.purity }) }
  (flow, flow - stored)
}

// Returns how much gas went into the cylinders.
fn Plant.fill_cylinders(edit self) -> Flow {
  @compressor = controller.compressor_state(Readings {
    has_power: @has_power,
    demand: @demand,
    purity: @generator.purity,
    in_tank: @tank.gas.amount,
    reserve_room: @reserve.room(),
  })

  if @compressor != :filling { return 0 }
  filled = min(controller.fill_flow, @reserve.room())
  @reserve.fill(@tank.release(filled))
  filled
}

// Whether the plant has run for this long with its settings left alone, and the totals account for
// all of the gas and all of the demand.
pub spec fn has_run_for(seconds: Int, was: Plant, now: Plant) -> Bool {
  made = now.meters.made.total - was.meters.made.total
  vented = now.meters.vented.total - was.meters.vented.total
  delivered = now.meters.delivered.total - was.meters.delivered.total
  unmet = now.meters.unmet.total - was.meters.unmet.total
  now.seconds == was.seconds + seconds
    and now.demand == was.demand
    and now.has_power == was.has_power
    and made == vented + delivered + now.stored() - was.stored()
    and delivered + unmet == was.demand * seconds
}

// Whether the beds are no dirtier than 630 L/min can leave them, and nor is any gas that they
// supply.
pub spec fn Plant.is_keeping_up(self) -> Bool {
  @generator.has_bounded_loads() and (@route == :vent or @generator.has_bounded_purity())
}

// At up to 630 L/min, a plant that's keeping up goes on doing so, and only a power cut opens its
// vent.
spec fn keeps_up(was: Plant, now: Plant) -> Bool {
  if was.demand > 630 or not was.is_keeping_up() { return true }
  was_supplying = was.has_power and was.route == :tank
  has_vented = now.route == :vent or now.meters.vented != was.meters.vented
  now.is_keeping_up() and not (was_supplying and has_vented)
}

// The generator's aim at each demand, as README.md's table gives it.
spec fn aim_at(demand: Flow) -> Int {
  match demand {
    0..=450 => 500
    451..=550 => demand + 50
    551..=600 => 600
    else => min(demand, 800)
  }
}

// Simulates one second.
fn Plant.step(edit self) {
  // Weak gas is vented, all of it.
  claim if @generator.purity < 90 * percent { @last.vented == @last.made }

  // Weak gas or a power cut opens the vent, and only a generator that's running at 92% closes it.
  claim (@route == :tank)
    == (@has_power and @generator.purity >= percent * if old @route == :vent { 92 } else { 90 })
  claim if @route == :vent { @last.vented == @last.made }

  // Up to 630 L/min the gas doesn't go weak, so a vent that has closed stays closed.
  claim keeps_up(old self, self)

  // The generator makes nothing without power, 150 L/min while it vents, and never over 800.
  claim if not @has_power { @last.made == 0 } else if old @route == :vent { @last.made == 150 }
  claim @last.vented <= @last.made <= 800

  // Otherwise it makes what it aims for, or as much of that as the tank has room for.
  claim if @has_power and old @route == :tank {
    @last.made == min(aim_at(@demand), 700 * 30 * 60 - old @tank.gas.amount)
  }

  // Under 600 L/min, each whole second of supply leaves more in a tank that's under 699 kPa.
  claim if old @route == :tank and @route == :tank and @demand < 600 {
    if old @tank.gas.amount < 699 * 30 * 60 { @tank.gas.amount > old @tank.gas.amount }
  }

  // No gas appears or vanishes.
  claim @stored() + @last.to_wards.amount + @last.vented == (old self).stored() + @last.made

  // The wards never go short while a cylinder holds gas.
  claim @last.demand == @demand and @last.to_wards.amount <= @demand
  claim if @last.to_wards.amount < @demand { @reserve.total() == 0 }

  // The cylinders lose only what the wards get from them, so they last as long as was reported.
  claim @reserve.total() == (old self).reserve.total() + @last.filled - @last.from_reserve
  claim @last.from_reserve <= @last.to_wards.amount

  // The tank meets the whole demand by itself for as long as it's above 420 kPa.
  claim if @tank.gas.amount > 420 * controller.tank_gas_per_kpa {
    @last.to_wards.amount == @demand and @last.from_reserve == 0
  }

  // It gives the wards nothing from below that, where it couldn't hold their pressure.
  claim if @last.to_wards.amount > @last.from_reserve {
    @tank.gas.amount >= 420 * controller.tank_gas_per_kpa
  }

  // Filling stops before ward pressure can suffer. The tank has met the whole demand, and could go
  // on doing so for twenty minutes without dropping below 420 kPa, even if the power failed now.
  claim if @last.filled > 0 {
    @last.to_wards.amount == @demand
      and @last.from_reserve == 0
      and @tank.gas.amount - 20 * 60 * @demand >= 420 * controller.tank_gas_per_kpa
  }

  // Filling needs power and a quiet hour, and does happen whenever the gas can be spared.
  claim (@last.filled > 0)
    == (@has_power
      and @demand <= 300
      and @generator.purity >= 92 * percent
      and @tank.gas.amount + @last.filled >= 650 * controller.tank_gas_per_kpa
      and (old @reserve).room() > 0)
  claim @last.filled == if @compressor == :filling { min(100, (old @reserve).room()) } else { 0 }

  // The reserve's own rules hold over the whole second, and not just in each call that it gets.
  claim keeps_flag(old @reserve.a, @reserve.a) and keeps_flag(old @reserve.b, @reserve.b)
  claim if @reserve.duty != old @reserve.duty {
    (old @reserve).bank(@reserve.duty).amount() >= litre
      and @reserve.bank(old @reserve.duty).amount() == 0
      and @last.from_reserve > (old @reserve).bank(old @reserve.duty).amount()
  }

  // What the wards draw comes from the bank on duty, for as long as that has it to give.
  claim if @last.from_reserve <= (old @reserve).bank(old @reserve.duty).amount() {
    @reserve.standby().amount() >= (old @reserve).standby().amount()
  }

  // The beds' turns are counted in the plant's own seconds, and stand still with no power.
  claim if @generator.working_bed == old @generator.working_bed {
    @generator.turn_elapsed == old @generator.turn_elapsed + if @has_power { 1 } else { 0 }
  } else {
    @has_power and old @generator.turn_elapsed + 1 >= 30 and @generator.turn_elapsed == 0
  }

  // Each total grows by this second's flow.
  claim has_run_for(1, old self, self)
  claim @meters.made.total == old @meters.made.total + @last.made
    and @meters.vented.total == old @meters.vented.total + @last.vented
    and @meters.filled.total == old @meters.filled.total + @last.filled
    and @meters.delivered.total == old @meters.delivered.total + @last.to_wards.amount

  (made, vented) = @generate()
  from_tank = @tank.release(controller.tank_share(@demand, @tank.gas.amount))
  from_reserve = @reserve.draw(@demand - from_tank.amount)
  to_wards = from_tank.mixed_with(from_reserve)
  filled = @fill_cylinders()
  @last = Flows {
    demand: @demand,
    made,
    vented,
    from_reserve: from_reserve.amount,
    filled,
    to_wards,
  }

  @meters.made.add(made)
  @meters.vented.add(vented)
  @meters.filled.add(filled)
  @meters.delivered.add(to_wards.amount)
  @meters.unmet.add(@demand - to_wards.amount)
  @seconds += 1
}

// Only claims use this. To a proof, it's none if a total overflows.
pub fn Plant.after_second(self) -> Plant? {
  var later = copy self
  later.step()
  later
}

pub spec fn after_seconds(plant: Plant, seconds: Int) -> Plant? {
  claim if result is some(later) { later.seconds == plant.seconds + max(seconds, 0) }

  if seconds <= 0 { plant } else { (try after_seconds(plant, seconds - 1)).after_second() }
}

pub fn Plant.advance(edit self, seconds: Int) {
  claim self == after_seconds(old self, seconds)
  claim has_run_for(max(seconds, 0), old self, self)
  claim keeps_up(old self, self)

  for done in 0..seconds {
    invariant self == after_seconds(old self, done)

    @step()
  }
}
