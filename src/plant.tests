fn Plant.tank_kpa(self) -> Int { @tank.gas.amount / controller.tank_gas_per_kpa }

fn Plant.ward_kpa(self) -> Int { controller.ward_kpa(@last.demand, @last.to_wards.amount) }

// Returns how many seconds it took for the condition to hold.
fn Plant.run_until(edit self, is_done: fn(Plant) -> Bool) -> Int {
  for elapsed in 0..7 * 24 * 3600 {
    if is_done(self) { return elapsed }
    @step()
  }

  panic("it didn't happen in a week")
}

test "the generator alone carries a demand a little over its rating" {
  var plant = Plant.new()
  plant.set_demand(each(0, 1, 200, 500, 600))
  for _ in 0..3600 {
    plant.step()
    expect plant.last.vented == 0 and plant.ward_kpa() == 400 and plant.tank_kpa() >= 699
  }
}

test "a surge spoils the gas, which is vented until it's back to 92%" {
  var plant = Plant.new()
  plant.set_demand(each(700, 10_000))
  expect plant.run_until(now => now.generator.purity < 90 * percent) < 300
  while plant.generator.purity < 92 * percent {
    expect plant.last.made > 0 and plant.last.vented == plant.last.made
    plant.step()
  }

  expect plant.last.vented == 0
}

test "the tank carries the wards for the first 42 minutes of a power cut" {
  var plant = Plant.new()
  plant.set_power(false)
  expect plant.run_until(now => now.last.from_reserve > 0) == 42 * 60
  expect plant.tank_kpa() == 420 and plant.last.made == 0
}

test "after a long power cut the generator vents for some minutes, and then refills the tank" {
  var plant = Plant.new()
  plant.set_power(false)
  plant.advance(3600)
  plant.set_power(true)
  expect 120 < plant.run_until(now => now.route == :tank) < 300

  // The tank gains 10 kPa a minute, and two thirds of that once the compressor has started, which
  // it does in the second that the tank would reach 650.
  expect plant.run_until(now => now.tank_kpa() >= 650) == 23 * 60 + 1
  expect plant.run_until(now => now.tank_kpa() >= 698) == 432
}

test "gas that a full tank has no room for is vented" {
  var plant = Plant.new()
  plant.set_demand(0)
  plant.step()
  plant.set_power(false)
  plant.step()
  plant.set_power(true)
  plant.step()
  expect plant.route == :tank and plant.tank_kpa() == 700
  expect plant.last.made == 150 and plant.last.vented == 150
}

test "in a power cut the wards keep their pressure for as long as the reserve was said to last" {
  var plant = Plant.new()
  plant.set_power(false)
  plant.set_demand(each(200, 777, 10_000))
  _ = plant.run_until(now => now.last.from_reserve > 0)
  promised = 36 * (plant.reserve.hundredths_of_hours(plant.demand) else panic("there's a demand"))
  expect promised < plant.run_until(now => now.ward_kpa() < 400) <= promised + 36
  plant.step()
  expect plant.ward_kpa() == 0
}

// Returns a plant whose power has just come back, after a cut that emptied bank a.
fn after_power_cut() -> Plant {
  var plant = Plant.new()
  plant.set_power(false)
  plant.advance(12 * 3600)
  plant.set_power(true)
  plant
}

test "after a power cut, filling waits for good gas and then for the tank" {
  var plant = after_power_cut()
  var states: List<Compressor> = [plant.compressor]
  for _ in 0..24 * 3600 {
    plant.step()
    states.push(plant.compressor)
  }

  states.dedup()
  expect states == [:no_power, :low_purity, :tank_low, :filling, :banks_full]
  expect plant.reserve.room() == 0 and not plant.reserve.a.is_flagged
}

test "filling runs steadily at the top of the quiet range, and stops the second that it's passed" {
  var plant = after_power_cut()
  plant.set_demand(300)
  _ = plant.run_until(now => now.compressor == :filling)
  for _ in 0..3600 {
    plant.step()
    expect plant.last.filled == 100 and plant.last.vented == 0 and plant.ward_kpa() == 400
  }

  plant.set_demand(301)
  plant.step()
  expect plant.compressor == :wards_busy and plant.last.filled == 0
}

type Event = demand(Flow) | quiet(u8) | power(Bool) | replace(Side) | duty(Side) | wait(Minutes)
type Minutes = Int where 0 <= it <= 30

// Watches the plant from outside for one second, without trusting what it says about its flows.
fn Plant.step_and_check(edit self) {
  was = copy self
  @step()
  for side in Side.all {
    before = was.reserve.bank(side)
    after = @reserve.bank(side)
    is_full = after.amount() == reserve.bank_capacity
    expect after.is_flagged == (after.amount() < 60 or (before.is_flagged and not is_full))
    if after.amount() > before.amount() { expect @ward_kpa() == 400 and @tank_kpa() >= 649 }
  }

  if @reserve.duty != was.reserve.duty { expect was.reserve.bank(@reserve.duty).amount() >= 60 }
  if @tank.gas.amount > was.tank.gas.amount { expect @generator.purity >= 90 * percent }
  if was.route == :tank and @route == :tank and @demand < 600 and was.tank_kpa() < 699 {
    expect @tank.gas.amount > was.tank.gas.amount
  }

  if @ward_kpa() < 400 { expect @reserve.total() == 0 and @tank_kpa() == 420 }
}

fn Plant.choose_and_check(edit self, side: Side) {
  was = copy self
  _ = @put_on_duty(side)
  expect @reserve.a == was.reserve.a and @reserve.b == was.reserve.b
  expect @reserve.duty == if @reserve.bank(side).amount() >= 60 { side } else { was.reserve.duty }
}

// A start with little in the banks lets a short run reach changeovers and shortfalls.
test "the rules hold through any bad day" (minutes_drained: Minutes, events: List<Event>) {
  var plant = Plant.new()
  plant.set_demand(10_000)
  plant.advance(60 * minutes_drained)
  for event in events {
    match event {
      :demand(flow) => plant.set_demand(flow)
      :quiet(flow) => plant.set_demand(flow)
      :power(is_on) => plant.set_power(is_on)
      :replace(side) => plant.replace_bank(side)
      :duty(side) => plant.choose_and_check(side)
      :wait(minutes) => for _ in 0..60 * minutes { plant.step_and_check() }
    }
  }
}

// Cuts the power, and watches the vent for five minutes from when it closes again.
fn Plant.check_vent_after_cut(edit self, seconds: Int) {
  @set_power(false)
  @advance(seconds)
  @set_power(true)
  expect @run_until(now => now.route == :tank) < 600
  for _ in 0..300 {
    @step()
    expect @route == :tank and @last.vented == 0
  }
}

test "after a power cut the vent closes for good, wherever in a turn the cut comes" {
  var plant = Plant.new()
  plant.set_demand(each(450, 550, 599, 630))
  plant.advance(600)
  for _ in 0..30 {
    plant.step()
    for seconds in [1, 6, 60, 3600] {
      var cut = copy plant
      cut.check_vent_after_cut(seconds)
    }
  }
}

type SteadyFlow = Int where 0 <= it <= 630
type Delay = Int where 0 <= it <= 600

test "the vent closes for good after a cut that comes a minute or more after a surge" (
  surge: Flow,
  surge_seconds: Delay,
  demand: SteadyFlow,
  steady_seconds: Delay,
  cut_seconds: Delay,
) {
  var plant = Plant.new()
  plant.set_demand(surge)
  plant.advance(surge_seconds)
  plant.set_demand(demand)
  plant.advance(60 + steady_seconds)
  plant.check_vent_after_cut(1 + cut_seconds)
}

// `advance` claims this too, by way of `after_seconds`. This test takes the steps itself.
test "an advance is the same as that many single seconds" (
  demand: Flow,
  has_power: Bool,
  minutes: Minutes,
) {
  var plant = Plant.new()
  plant.set_demand(demand)
  plant.set_power(has_power)
  var stepped = copy plant
  plant.advance(60 * minutes)
  for _ in 0..60 * minutes { stepped.step() }
  expect plant == stepped
}
