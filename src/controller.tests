test "the compressor gives the first reason not to fill" {
  var readings = Readings {
    has_power: false,
    demand: 301,
    purity: 92 * percent - 1,
    in_tank: 650 * tank_gas_per_kpa - 1,
    reserve_room: 0,
  }

  expect compressor_state(readings) == :no_power
  readings.has_power = true
  expect compressor_state(readings) == :banks_full
  readings.reserve_room = 1
  expect compressor_state(readings) == :wards_busy
  readings.demand -= 1
  expect compressor_state(readings) == :low_purity
  readings.purity += 1
  expect compressor_state(readings) == :tank_low
  readings.in_tank += 1
  expect compressor_state(readings) == :filling
}
