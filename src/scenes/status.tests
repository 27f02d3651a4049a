// How a status is written, and what it shows at the start, after a reset and between two polls.
import server/scenarios
import ../status { Totals }
import ./helpers { ask, ask_all, send, with_server }

with scenarios

// The other tests read a reply with the types that wrote it, so they'd miss a name that changed.
test "a reply has the names and the nulls that a dashboard is told to expect" {
  with_server(() => {
    ask_all(["power off", "advance 43200", "power on", "advance 60"])
    pieces = [
      `{"status":{"seconds":43260,"has_power":true,`,
      `"alarms":["on_reserve","low_tank_pressure","weak_gas","bank_a_empty"],`,
      `"wards":{"demand_lpm":0,"flow_lpm":200,"pressure_kpa":400,"purity_percent":99.50},`,
      `"generator":{"state":"venting","flow_lpm":150,"vented_lpm":150,"purity_percent":68.21,`,
      `"working_bed":"left","turn_elapsed_seconds":9,"turn_length_seconds":51,`,
      `"working_load_percent":4,"resting_load_percent":12},`,
      `"tank":{"pressure_kpa":420,"purity_percent":95.08},`,
      `"compressor":{"state":"low_purity","flow_lpm":0},`,
      `"reserve":{"hours":null,"flow_lpm":200,"duty":"b",`,
      `"a":{"litres":0,"pressure_kpa":0,"purity_percent":null,"is_flagged_empty":true},`,
      `"b":{"litres":104196,"pressure_kpa":13024,`,
      `"purity_percent":99.50,"is_flagged_empty":false}},`,
      `"total_litres":{"made":150,"vented":150,"filled":0,"delivered":144200,"unmet":0}}}`,
    ]

    expect send("demand 0") == pieces.join("") + "\n"
  })
}

test "with nothing flowing to the wards, their purity is null" {
  with_server(() => {
    _ = ask("demand 0")
    expect send("advance 1").contains(`"flow_lpm":0,"pressure_kpa":400,"purity_percent":null`)
  })
}

test "the plant starts with everything full, and nothing on its totals" {
  with_server(() => {
    seen = ask("status")
    expect (seen.tank.pressure_kpa, seen.reserve.a.litres, seen.reserve.b.litres)
      == (699, 120_000, 120_000)
    expect seen.total_litres == Totals { made: 0, vented: 0, filled: 0, delivered: 0, unmet: 0 }
  })
}

test "a reset starts the same day again" {
  with_server(() => {
    fresh = ask("status")
    first = ask("advance 1000")
    ask_all(["demand 900", "power off", "advance 86400"])
    expect ask("reset") == fresh
    expect ask("advance 1000") == first
  })
}

test "one caller sees what another has changed" {
  with_server(() => {
    expect ask("demand 350\n").wards.demand_lpm == 350
    expect not ask("power off").has_power
    seen = ask("status", caller: "bob")
    expect seen.wards.demand_lpm == 350 and not seen.has_power
  })
}

test "the totals show what happened between two polls" {
  with_server(() => {
    _ = ask("power off")
    cut = ask("advance 86400")
    expect cut.alarms.first() == :low_ward_pressure

    // The tank had 8,396 litres to give, and the banks 240,000.
    expect cut.total_litres
      == Totals { made: 0, vented: 0, filled: 0, delivered: 248_396, unmet: 39_603 }

    ask_all(["demand 0", "power on"])
    refilled = ask("advance 172800")
    expect refilled.alarms.is_empty()
    Totals { made, vented, filled, .. } = refilled.total_litres
    expect filled == 240_000 and vented > 0 and made == vented + 240_000 + 8400
  })
}
