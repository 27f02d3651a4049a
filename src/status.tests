test "gas just under the limit doesn't read as if it met it" {
  expect purity_percent(90 * percent - 1) == 89.99
  expect purity_percent(90 * percent) == 90
}

test "a rise in demand cuts the reserve's hours at once, and shows no sag at the wards" {
  var plant = Plant.new()
  plant.set_demand(800)
  seen = Status.of(plant)
  expect seen.reserve.hours == 5
  expect (seen.wards.demand_lpm, seen.wards.flow_lpm, seen.wards.pressure_kpa) == (800, 200, 400)
}

test "ward pressure falls with the share that's unmet, and a drop in demand doesn't hide that" {
  var plant = Plant.new()
  plant.set_power(false)
  plant.set_demand(10_000)

  // There are 248,396 litres to give, which last for 1,490.38 seconds.
  plant.advance(1491)
  plant.set_demand(each(10_000, 0))
  wards = Status.of(plant).wards
  expect (wards.flow_lpm, wards.pressure_kpa) == (3800, 152)
}

test "during a turn the working bed's load rises, and the resting bed's falls" {
  var plant = Plant.new()
  while plant.generator.turn_elapsed != 0 { plant.advance(1) }
  early = Status.of(plant).generator
  plant.advance(20)
  late = Status.of(plant).generator
  expect late.working_bed == early.working_bed and late.turn_elapsed_seconds == 20
  expect late.working_load_percent > early.working_load_percent
  expect late.resting_load_percent < early.resting_load_percent
}
