test "alarms come and go over a long power cut" {
  var plant = Plant.new()
  expect raised(plant) == []
  plant.set_power(false)
  expect raised(plant) == [:power_off]
  plant.advance(3600)
  expect raised(plant) == [:on_reserve, :low_tank_pressure, :power_off]
  plant.advance(17 * 3600)
  expect raised(plant) == [:reserve_low, :on_reserve, :low_tank_pressure, :power_off, :bank_a_empty]
  plant.advance(3 * 3600)
  expect raised(plant) == [
    :low_ward_pressure,
    :reserve_low,
    :low_tank_pressure,
    :power_off,
    :bank_a_empty,
    :bank_b_empty,
  ]

  plant.replace_bank(:a)
  plant.set_power(true)
  plant.advance(1)
  expect raised(plant) == [:on_reserve, :low_tank_pressure, :weak_gas, :bank_b_empty]
  plant.advance(24 * 3600)
  expect raised(plant) == []
}

test "the reserve is low when it would last under four hours" {
  var plant = Plant.new()
  plant.set_demand(1000)
  expect raised(plant) == []
  plant.set_demand(1001)
  expect raised(plant) == [:reserve_low]
}

test "the tank is low as soon as it holds less than exactly 500 kPa" {
  var plant = Plant.new()
  plant.set_power(false)
  plant.advance(1799)
  expect plant.tank.gas.amount == 500 * 30 * 60 and raised(plant) == [:power_off]
  plant.set_demand(1)
  plant.advance(1)
  expect raised(plant) == [:low_tank_pressure, :power_off]
}

test "an exhausted reserve is low even with no demand" {
  var plant = Plant.new()
  plant.set_power(false)
  plant.advance(24 * 3600)
  plant.set_demand(0)
  expect raised(plant).has(:reserve_low)
}

test "the alarms keep their order while the generator vents with both banks empty" {
  var plant = Plant.new()
  plant.set_power(false)
  plant.advance(24 * 3600)
  plant.set_power(true)
  expect raised(plant) == [
    :low_ward_pressure,
    :reserve_low,
    :low_tank_pressure,
    :weak_gas,
    :bank_a_empty,
    :bank_b_empty,
  ]
}
