// When each alarm is listed, and in what order.
import server/scenarios
import ./helpers { ask, ask_all, with_server }

with scenarios

test "the tank's alarm is listed just while it reads under 500 kPa" {
  with_server(() => {
    _ = ask("power off")
    at_limit = ask("advance 1799")
    expect at_limit.tank.pressure_kpa == 500 and at_limit.alarms == [:power_off]

    low = ask("advance 1")
    expect low.tank.pressure_kpa == 499 and low.alarms == [:low_tank_pressure, :power_off]

    _ = ask("power on")
    recovered = ask("advance 600")
    expect recovered.tank.pressure_kpa == 548 and recovered.alarms == []
  })
}

test "with all the gas gone, the tank's alarm comes between the reserve's and the power's" {
  with_server(() => {
    ask_all(["demand 10000", "power off"])
    expect ask("advance 1600").alarms == [
      :low_ward_pressure,
      :reserve_low,
      :low_tank_pressure,
      :power_off,
      :bank_a_empty,
      :bank_b_empty,
    ]
  })
}

test "the reserve stays low with the cylinders all but empty, even with no demand" {
  with_server(() => {
    ask_all(["demand 10000", "power off", "advance 1490", "demand 0"])
    seen = ask("advance 1")
    expect (seen.reserve.a.litres, seen.reserve.b.litres) == (0, 63) and seen.reserve.hours is none
    expect seen.alarms == [:reserve_low, :low_tank_pressure, :power_off, :bank_a_empty]
    expect ask("replace a").alarms == [:low_tank_pressure, :power_off]
  })
}

test "the reserve is low under 12000 litres, however many hours that is" {
  with_server(() => {
    ask_all(["demand 10000", "power off", "advance 1418", "demand 3800", "advance 1"])
    at_limit = ask("demand 1")
    expect (at_limit.reserve.a.litres, at_limit.reserve.b.litres) == (0, 12_000)
    expect at_limit.reserve.hours == 200 and not at_limit.alarms.has(:reserve_low)

    low = ask("advance 1")
    expect low.reserve.b.litres == 11_999 and low.reserve.hours == 199.99
    expect low.alarms.first() == :reserve_low
  })
}

test "the reserve's 12000 litres go by the two readings, and not by what they round off" {
  with_server(() => {
    // This empties the tank, and leaves 6000.5 litres in bank a and 5999.5 in bank b.
    ask_all(["power off", "advance 2519", "demand 9970", "advance 1", "demand 10000"])
    ask_all(["advance 683", "duty b", "advance 684", "demand 30"])
    seen = ask("advance 1")
    expect (seen.reserve.a.litres, seen.reserve.b.litres) == (6000, 5999)
    expect seen.reserve.hours == 6.66 and seen.alarms.first() == :reserve_low
  })
}
