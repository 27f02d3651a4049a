// The banks as they run out, are replaced and are refilled, and the hours that they promise.
import server/scenarios
import ./helpers { ask, ask_all, leave_trace_in_bank_b, with_server }

with scenarios

test "a day without power empties both banks, and a delivery brings the wards back" {
  with_server(() => {
    expect ask("power off").reserve.hours == 20

    noon = ask("advance 43200").reserve
    expect noon.duty == :b and noon.a.is_flagged_empty and not noon.b.is_flagged_empty
    expect (noon.b.litres, noon.b.pressure_kpa, noon.flow_lpm) == (104_396, 13_049, 200)
    expect noon.hours == 8.69

    night = ask("advance 43200")
    expect night.reserve.duty == :b and night.reserve.b.is_flagged_empty
    expect night.reserve.hours == 0 and night.wards.pressure_kpa == 0

    _ = ask("replace a")
    after = ask("advance 1")
    expect not after.reserve.a.is_flagged_empty and after.reserve.b.is_flagged_empty
    expect after.wards.pressure_kpa == 400 and after.wards.purity_percent == 99.5
  })
}

test "a bank that reads 0 litres is flagged, even with a trace of gas left in it" {
  with_server(() => {
    leave_trace_in_bank_b()
    seen = ask("demand 0")
    expect (seen.reserve.b.litres, seen.reserve.b.is_flagged_empty) == (0, true)
    expect seen.alarms
      == [:reserve_low, :on_reserve, :low_tank_pressure, :power_off, :bank_a_empty, :bank_b_empty]

    // Bank a is filled first, and then bank b is part of the way there.
    _ = ask("power on")
    refilling = ask("advance 86400").reserve.b
    expect 0 < refilling.litres < 120_000 and refilling.is_flagged_empty
  })
}

test "a bank that reads 0 litres shows no purity, though the wards still get its trace" {
  with_server(() => {
    ask_all(["demand 1017", "power off"])
    low = ask("advance 7574").reserve.a
    expect low.litres == 17 and low.purity_percent == 99.5

    empty = ask("advance 1").reserve
    expect empty.duty == :a and empty.a.is_flagged_empty
    expect empty.a.litres == 0 and empty.a.purity_percent is none

    _ = ask("demand 1")
    seen = ask("advance 1")
    expect seen.wards.flow_lpm == 1 and seen.wards.purity_percent == 99.5
    expect seen.reserve.duty == :a and seen.reserve.b.litres == 120_000
  })
}

test "the hours in the reply to a surge are really there" {
  with_server(() => {
    ask_all(["power off", "advance 3600"])
    hours = ask("demand {each(201, 777, 10_000)}").reserve.hours else panic("there's a demand")
    expect ask("advance {36 * hours.units}").total_litres.unmet == 0
    expect ask("advance 36").alarms.has(:low_ward_pressure)
  })
}

test "replace fills the bank that it names, and leaves the other flagged" {
  with_server(() => {
    ask_all(["power off", "demand 10000", "advance 1800"])
    (name, litres, flags) =
      each(("a", (120_000, 0), (false, true)), ("b", (0, 120_000), (true, false)))
    banks = ask("replace {name}").reserve
    expect (banks.a.litres, banks.b.litres) == litres
    expect (banks.a.is_flagged_empty, banks.b.is_flagged_empty) == flags
  })
}

test "replacing the bank on duty adds to the hours at once, and leaves the totals alone" {
  with_server(() => {
    ask_all(["demand 1000", "power off"])
    low = ask("advance 3600")
    expect low.reserve.hours == 3.13 and low.alarms.has(:reserve_low)

    replaced = ask("replace a")
    expect replaced.reserve.duty == :a and replaced.reserve.a.litres == 120_000
    expect replaced.reserve.hours == 4 and not replaced.alarms.has(:reserve_low)
    expect replaced.total_litres == low.total_litres

    next = ask("advance 1")
    expect next.reserve.a.litres == 119_983
    expect next.reserve.hours == 3.99 and next.alarms.has(:reserve_low)
  })
}

test "the compressor refills an emptied bank in quiet hours" {
  with_server(() => {
    ask_all(["power off", "advance 43200", "power on", "demand 450"])
    busy = ask("advance 14400")
    expect busy.compressor.state == :wards_busy and busy.reserve.a.litres == 0

    _ = ask("demand 150")
    quiet = ask("advance 3600")
    expect quiet.compressor.state == :filling and quiet.compressor.flow_lpm == 100
    expect quiet.reserve.a.litres == 6000 and quiet.reserve.a.is_flagged_empty

    full = ask("advance 68400").reserve.a
    expect full.pressure_kpa == 15_000 and not full.is_flagged_empty
  })
}
