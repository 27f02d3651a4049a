test generator_flow {
  :tank, 0, 9999      => 500
  :tank, 450, 9999    => 500
  :tank, 451, 9999    => 501
  :tank, 550, 9999    => 600
  :tank, 551, 9999    => 600
  :tank, 600, 9999    => 600
  :tank, 601, 9999    => 601
  :tank, 800, 9999    => 800
  :tank, 10_000, 9999 => 800
  :tank, 550, 570     => 570
  :vent, 550, 9999    => 150
}

test "the compressor gives the first reason not to fill" {
  var readings = Readings {
    has_power: false,
    demand: 301,
    purity: 92 * percent - 1,
    in_tank: 650 * tank_gas_per_kpa - 1,
    reserve_room: 0,
  }

  expect compressor_state(readings) == :no_power
  readings.has_power = true
  expect compressor_state(readings) == :banks_full
  readings.reserve_room = 1
  expect compressor_state(readings) == :wards_busy
  readings.demand -= 1
  expect compressor_state(readings) == :low_purity
  readings.purity += 1
  expect compressor_state(readings) == :tank_low
  readings.in_tank += 1
  expect compressor_state(readings) == :filling
}
