// The generator's purity, its vent, and how it refills the tank.
import server/scenarios
import ../status { Status }
import ./helpers { ask, ask_all, book_all, with_server }

with scenarios

test "purity falls as demand rises" {
  with_server(() => {
    quiet = ask("advance 600")
    _ = ask("demand 600")
    busy = ask("advance 600")
    expect (quiet.seconds, busy.seconds) == (600, 1200)
    expect busy.generator.purity_percent < quiet.generator.purity_percent - 3
    expect (quiet.generator.turn_length_seconds, busy.generator.turn_length_seconds) == (48, 30)
  })
}

test "weak gas is vented after a power cut, and the wards get none of it" {
  with_server(() => {
    _ = ask("power off")
    expect ask("advance 600").generator.state == :stopped
    _ = ask("power on")
    seen = ask("advance 30")
    expect seen.generator.state == :venting and seen.generator.purity_percent < 90
    expect seen.generator.flow_lpm == 150 and seen.generator.vented_lpm == 150
    expect seen.wards.purity_percent == seen.tank.purity_percent and seen.tank.purity_percent > 95
    expect (seen.wards.flow_lpm, seen.wards.pressure_kpa, seen.tank.pressure_kpa) == (200, 400, 629)
    expect ask("advance 300").generator.state == :supplying
  })
}

test "a power cut that ends in the second that it began leaves no mark" {
  with_server(() => {
    uncut = ask("advance 61")
    ask_all(["reset", "at 60 power off", "at 60 power on"])
    expect ask("advance 61") == uncut
  })
}

test "a power cut of one second opens the vent, which closes again before any gas is lost" {
  with_server(() => {
    book_all(["at 60 power off", "at 61 power on"])
    cut = ask("advance 61")
    expect cut.generator.state == :venting and cut.generator.purity_percent == 94.94
    expect cut.generator.flow_lpm == 0 and cut.alarms == [:weak_gas]

    closing = ask("advance 1")
    expect closing.generator.state == :supplying and closing.generator.flow_lpm == 150
    expect closing.alarms == []

    closed = ask("advance 1")
    expect closed.generator.flow_lpm == 450 and closed.total_litres.vented == 0
  })
}

test "the generator doesn't hold back in a surge" {
  with_server(() => {
    _ = ask("demand 750")
    seen = ask("advance 3600")
    expect (seen.total_litres.made, seen.total_litres.vented) == (33_010, 3375)
    expect seen.reserve.a.litres == 113_032 and seen.alarms == [:low_tank_pressure]
  })
}

// Starts again at this demand, cuts the power for an hour, and returns the status as the cut ends.
fn cut_power_for_an_hour(demand: Int) -> Status {
  ask_all(["reset", "demand {demand}", "power off"])
  drained = ask("advance 3600")
  _ = ask("power on")
  drained
}

test "the tank refills after a power cut on a busy day" {
  with_server(() => {
    drained = cut_power_for_an_hour(demand: 550)
    expect drained.tank.pressure_kpa == 420
    expect drained.alarms == [:on_reserve, :low_tank_pressure, :power_off]

    rising = ask("advance 3600")
    expect (rising.generator.flow_lpm, rising.tank.pressure_kpa) == (600, 514)
    expect rising.reserve.a.litres == 93_712 and rising.alarms == []

    full = ask("advance 7200")
    expect (full.generator.flow_lpm, full.tank.pressure_kpa) == (550, 699)
    expect full.total_litres.vented == 457
  })
}

test "a refill runs at 50 L/min over the demand, but at no less than the generator's rating" {
  (demand, flow, pressure) = each((480, 530, 514), (400, 500, 609))
  with_server(() => {
    _ = cut_power_for_an_hour(demand)
    seen = ask("advance 3600")
    expect (seen.generator.flow_lpm, seen.tank.pressure_kpa) == (flow, pressure)
  })
}

test "the generator doesn't go past 600 L/min for the tank's sake" {
  with_server(() => {
    _ = cut_power_for_an_hour(demand: 580)
    rising = ask("advance 3600")
    expect (rising.generator.flow_lpm, rising.tank.pressure_kpa) == (600, 457)
    expect rising.alarms == [:low_tank_pressure]

    full = ask("advance 82800")
    expect (full.generator.flow_lpm, full.tank.pressure_kpa) == (580, 699) and full.alarms == []
  })
}

test "from a demand of 600 L/min up, the tank doesn't refill" {
  demand = each(600, 620)
  with_server(() => {
    _ = cut_power_for_an_hour(demand)
    seen = ask("advance 86400")
    expect (seen.generator.flow_lpm, seen.tank.pressure_kpa) == (demand, 420)
    expect seen.alarms == [:low_tank_pressure]
  })
}
