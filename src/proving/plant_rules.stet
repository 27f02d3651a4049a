// What the plant has to do in each second, as README.md describes it. Only claims use this.
//
// `was` is the plant before the second, and `now` is the plant after it.
part of plant

// Weak gas or a power cut opens the vent, and only a generator that's running at 92% closes it.
spec fn works_vent(was: Plant, now: Plant) -> Bool {
  needed = percent * if was.route == :vent { 92 } else { 90 }
  (now.route == :tank) == (now.has_power and now.generator.purity >= needed)
    and (now.route == :tank or now.last.vented == now.last.made)
}

// The generator's aim at each demand, as README.md's table gives it.
spec fn aim_at(demand: Flow) -> Int {
  match demand {
    0..=450 => 500
    451..=550 => demand + 50
    551..=600 => 600
    else => min(demand, 800)
  }
}

// The generator makes nothing without power, 150 L/min while it vents, and never over 800.
// Otherwise it makes what it aims for, or as much of that as the tank has room for.
spec fn makes_its_aim(was: Plant, now: Plant) -> Bool {
  room = 700 * 30 * 60 - was.tank.gas.amount
  with_power = if was.route == :vent { 150 } else { min(aim_at(now.demand), room) }
  now.last.vented <= now.last.made <= 800
    and now.last.made == if now.has_power { with_power } else { 0 }
}

// Under 600 L/min, each whole second of supply leaves more in a tank that's under 699 kPa.
spec fn refills_tank(was: Plant, now: Plant) -> Bool {
  if was.route == :vent or now.route == :vent or now.demand >= 600 { return true }
  was.tank.gas.amount >= 699 * 30 * 60 or now.tank.gas.amount > was.tank.gas.amount
}

// The beds' turns are counted in the plant's own seconds, and stand still with no power.
spec fn counts_turn(was: Plant, now: Plant) -> Bool {
  if now.generator.working_bed == was.generator.working_bed {
    now.generator.turn_elapsed == was.generator.turn_elapsed + if now.has_power { 1 } else { 0 }
  } else {
    now.has_power and was.generator.turn_elapsed + 1 >= 30 and now.generator.turn_elapsed == 0
  }
}

// The wards never go short while a cylinder holds gas. The tank meets the whole demand by itself
// for as long as it's above 420 kPa, and gives nothing from below that, where it couldn't hold
// their pressure.
spec fn serves_wards(now: Plant) -> Bool {
  given = now.last.to_wards.amount
  floor = 420 * controller.tank_gas_per_kpa
  now.last.demand == now.demand
    and now.last.from_reserve <= given <= now.demand
    and (given == now.demand or now.reserve.total() == 0)
    and (now.tank.gas.amount <= floor or (given == now.demand and now.last.from_reserve == 0))
    and (now.tank.gas.amount >= floor or given == now.last.from_reserve)
}

// The wards draw on the bank on duty for as long as it has the gas. The other takes over only if it
// holds a litre, the first is used up and they need more.
spec fn changes_banks_safely(was: Plant, now: Plant) -> Bool {
  has_changed = now.reserve.duty != was.reserve.duty
  if now.last.from_reserve <= was.reserve.bank(was.reserve.duty).amount() {
    not has_changed and now.reserve.standby().amount() >= was.reserve.standby().amount()
  } else {
    not has_changed
      or (was.reserve.bank(now.reserve.duty).amount() >= litre
        and now.reserve.bank(was.reserve.duty).amount() == 0)
  }
}

// Filling needs power and a quiet hour, and does happen whenever the gas can be spared.
spec fn fills_when_it_can(was: Plant, now: Plant) -> Bool {
  can_fill = now.has_power
    and now.demand <= 300
    and now.generator.purity >= 92 * percent
    and now.tank.gas.amount + now.last.filled >= 650 * controller.tank_gas_per_kpa
    and was.reserve.room() > 0
  (now.last.filled > 0) == can_fill
    and now.last.filled == if now.compressor == :filling { min(100, was.reserve.room()) } else { 0 }
}

spec fn Plant.stored(self) -> Int { @tank.gas.amount + @reserve.total() }

// No gas appears or vanishes, the cylinders lose only what the wards get from them, and each total
// grows by this second's flow.
spec fn accounts_for_gas(was: Plant, now: Plant) -> Bool {
  flows = now.last
  now.stored() + flows.to_wards.amount + flows.vented == was.stored() + flows.made
    and now.reserve.total() == was.reserve.total() + flows.filled - flows.from_reserve
    and now.meters.made.total == was.meters.made.total + flows.made
    and now.meters.vented.total == was.meters.vented.total + flows.vented
    and now.meters.filled.total == was.meters.filled.total + flows.filled
    and now.meters.delivered.total == was.meters.delivered.total + flows.to_wards.amount
}

// Whether the plant has run for this long with its settings left alone, and the totals account for
// all of the gas and all of the demand.
pub spec fn has_run_for(seconds: Int, was: Plant, now: Plant) -> Bool {
  made = now.meters.made.total - was.meters.made.total
  vented = now.meters.vented.total - was.meters.vented.total
  delivered = now.meters.delivered.total - was.meters.delivered.total
  unmet = now.meters.unmet.total - was.meters.unmet.total
  now.seconds == was.seconds + seconds
    and now.demand == was.demand
    and now.has_power == was.has_power
    and made == vented + delivered + now.stored() - was.stored()
    and delivered + unmet == was.demand * seconds
}

// Whether the beds are no dirtier than 630 L/min can leave them, and nor is any gas that they
// supply. This and `keeps_up` are step 2 of the argument in vent.stet.
pub spec fn Plant.is_keeping_up(self) -> Bool {
  @generator.has_bounded_loads() and (@route == :vent or @generator.has_bounded_purity())
}

// At up to 630 L/min, a plant that's keeping up goes on doing so, and only a power cut opens its
// vent.
spec fn keeps_up(was: Plant, now: Plant) -> Bool {
  if was.demand > 630 or not was.is_keeping_up() { return true }
  was_supplying = was.has_power and was.route == :tank
  has_vented = now.route == :vent or now.meters.vented != was.meters.vented
  now.is_keeping_up() and not (was_supplying and has_vented)
}

// A claim can't call `step`, since that edits the plant. To a proof, this is none if a total
// overflows.
pub fn Plant.after_second(self) -> Plant? {
  var later = copy self
  later.step()
  later
}

pub spec fn after_seconds(plant: Plant, seconds: Int) -> Plant? {
  claim if result is some(later) { later.seconds == plant.seconds + max(seconds, 0) }

  if seconds <= 0 { plant } else { (try after_seconds(plant, seconds - 1)).after_second() }
}

// These let other modules' claims say that just one thing has changed.
pub spec fn Plant.with_demand(self, demand: Flow) -> Plant { Plant { ..self, demand } }
pub spec fn Plant.with_power(self, has_power: Bool) -> Plant { Plant { ..self, has_power } }
pub spec fn Plant.with_reserve(self, reserve: Reserve) -> Plant { Plant { ..self, reserve } }
