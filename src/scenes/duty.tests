// Choosing the bank on duty, by hand and by a booking, and the bookings that are skipped.
import json
import server/scenarios
import ../server { Reply }
import ../status { ReserveStatus, Status }
import ./helpers {
  ask, ask_all, book, book_all, leave_trace_in_bank_b, listed, refusal, send, with_server,
}

with scenarios

fn with_b_on_duty(seen: Status) -> Status {
  Status { ..seen, reserve: ReserveStatus { ..seen.reserve, duty: :b } }
}

test "a bad day can begin on bank b, and a reset puts bank a back on duty" {
  with_server(() => {
    chosen = with_b_on_duty(ask("reset"))
    expect ask("duty b") == chosen
    expect ask("duty b") == chosen

    _ = ask("power off")
    banks = ask("advance 7200").reserve
    expect (banks.a.litres, banks.b.litres) == (120_000, 104_396)
    expect ask("reset").reserve.duty == :a
  })
}

test "the wards see no gap at a changeover by hand, and the new standby bank is filled first" {
  with_server(() => {
    ask_all(["demand 1000", "power off"])
    before = ask("advance 3600")
    expect (before.reserve.duty, before.reserve.a.litres) == (:a, 68_396)
    expect before.reserve.hours == 3.13
    expect ask("duty b") == with_b_on_duty(before)

    next = ask("advance 1")
    expect (next.wards.flow_lpm, next.wards.pressure_kpa) == (1000, 400)
    expect (next.reserve.a.litres, next.reserve.b.litres) == (68_396, 119_983)
    later = ask("advance 1799")
    expect later.reserve.b.litres == 90_000 and later.total_litres.unmet == 0

    ask_all(["demand 200", "power on"])
    filling = ask("advance 7200")
    expect filling.compressor.state == :filling
    expect (filling.reserve.a.litres, filling.reserve.b.litres) == (77_791, 89_389)
    _ = ask("duty a")
    banks = ask("advance 3600").reserve
    expect (banks.a.litres, banks.b.litres) == (77_791, 95_389)
  })
}

test "the reserve changes over from a chosen bank, and doesn't go back once it's full again" {
  with_server(() => {
    ask_all(["duty b", "demand 1000", "power off"])
    drained = ask("advance 9000").reserve
    expect drained.b.is_flagged_empty and drained.duty == :a and drained.a.litres == 98_396

    _ = ask("replace b")
    banks = ask("advance 60").reserve
    expect (banks.duty, banks.a.litres, banks.b.litres) == (:a, 97_396, 120_000)
  })
}

test "an empty bank isn't put on duty, even by a repeat that comes once it's full" {
  with_server(() => {
    ask_all(["demand 1000", "power off"])
    before = ask("advance {each(9000, 86_400)}")
    first = refusal("#x duty a")
    expect first.contains("empty") and ask("status") == before
    expect ask("duty b") == before

    _ = ask("replace a")
    expect refusal("#x duty a") == first and ask("status").reserve.duty == :b
    expect ask("#y duty a").reserve.duty == :a
  })
}

test "a bank that's taken off duty with just a trace isn't put back, by hand or by itself" {
  with_server(() => {
    leave_trace_in_bank_b()
    ask_all(["replace a", "duty a", "demand 10000"])
    expect refusal("duty b").contains("empty")
    expect ask("advance 720").total_litres.unmet == 0
    last = ask("advance 1")
    expect last.wards.flow_lpm == 1 and last.reserve.duty == :a
  })
}

test "the banks are rotated on a timetable" {
  with_server(() => {
    requests = ["at 5:00 power off", "at 8:00 power on", "daily 6:00 duty b", "daily 18:00 duty a"]
    expect requests.map(request => book(request)) == [1, 2, 3, 4]
    expect ask("advance 21599").reserve.duty == :a
    morning = ask("advance 1").reserve
    expect (morning.duty, morning.a.litres, morning.b.litres) == (:b, 116_396, 120_000)
    expect send("timetable").contains(
      `{"number":3,"change":"duty b","at":21600,"is_daily":true,"next":108000,"skipped":0}`
    )

    drawn = ask("advance 7200").reserve
    expect (drawn.a.litres, drawn.b.litres) == (116_396, 96_000)
    evening = ask("advance 36000").reserve
    expect (evening.duty, evening.a.litres, evening.b.litres) == (:a, 120_000, 120_000)
    expect ask("advance 43200").reserve.duty == :b

    expect ask("rewind").reserve.duty == :a
    reply = json.decode<Reply>(send("at 0 duty b"))
    expect reply.booked == 5 and reply.status?.reserve.duty == :b
    expect ask("rewind").reserve.duty == :b
  })
}

// Returns each booking's `skipped`.
fn skips() -> List<Int> {
  json.parse(send("timetable")).at("timetable").items().map(booking => booking.at("skipped").int())
}

test "a booked changeover is made if a delivery in the same second has the earlier number" {
  with_server(() => {
    ask_all(["demand 1000", "power off", "at 9000 replace a", "at 9000 duty a"])
    banks = ask("advance 9000").reserve
    expect (banks.duty, banks.a.litres, banks.b.litres) == (:a, 120_000, 98_396)
    expect skips() == [0, 0]

    later = ask("advance 60").reserve
    expect (later.a.litres, later.b.litres) == (119_000, 98_396)
  })
}

test "a booked changeover to a partly filled bank is made, and the compressor turns to the other" {
  with_server(() => {
    ask_all(["power off", "advance 43200", "power on"])
    before = ask("advance 3600").reserve
    expect (before.duty, before.a.litres, before.b.litres) == (:b, 3395, 103_785)
    expect before.a.is_flagged_empty

    _ = book("after 1 duty a")
    banks = ask("advance 1").reserve
    expect banks.duty == :a and banks.a.litres == 3396 and banks.a.is_flagged_empty
    expect skips() == [0]

    later = ask("advance 60").reserve
    expect (later.a.litres, later.b.litres) == (3396, 103_885)
  })
}

test "a booked choice of an empty bank does nothing, and doesn't wait for gas" {
  with_server(() => {
    ask_all(["demand 1000", "power off", "advance 9000", "demand 0"])
    before = ask("status")
    expect book("after 0 duty a") == 1 and ask("status") == before

    // The delivery comes in the same second, but has a later number.
    book_all(["daily 3:00 duty a", "at 3:00 replace a"])
    delivered = ask("advance 1800").reserve
    expect delivered.duty == :b and delivered.a.litres == 120_000
    expect listed().map(booking => booking.next) == [none, 97_200, none]
    expect ask("advance 86399").reserve.duty == :b
    expect ask("advance 1").reserve.duty == :a
  })
}

test "a booked changeover that found its bank empty is listed as skipped" {
  with_server(() => {
    ask_all(["demand 1000", "power off", "at 9000 duty a", "at 9000 replace a"])
    _ = ask("advance 8999")
    expect skips() == [0, 0]
    banks = ask("advance 1").reserve
    expect (banks.duty, banks.a.litres, banks.b.litres) == (:b, 120_000, 98_396)
    pieces = [
      `{"timetable":[`,
      `{"number":1,"change":"duty a","at":9000,"is_daily":false,"next":null,"skipped":1},`,
      `{"number":2,"change":"replace a","at":9000,"is_daily":false,"next":null,"skipped":0}]}`,
    ]

    expect send("timetable") == pieces.join("") + "\n"
  })
}

test "each skip since the last rewind is counted, but naming the bank on duty isn't one" {
  with_server(() => {
    book_all(["at 0 demand 1000", "at 0 power off", "daily 3:00 duty a", "daily 5:00 duty b"])
    banks = ask("advance 172800").reserve
    expect (banks.duty, banks.a.litres, banks.b.litres) == (:b, 0, 0)
    expect skips() == [0, 0, 2, 0]
    expect book("after 0 duty a") == 5 and skips() == [0, 0, 2, 0, 1]

    _ = ask("rewind")
    expect skips() == [0, 0, 0, 0, 0]
    _ = ask("advance 172800")
    expect skips() == [0, 0, 2, 0, 1]

    _ = ask("replace a")
    expect ask("advance 10800").reserve.duty == :a and skips() == [0, 0, 2, 0, 1]
    _ = ask("cancel 1")
    expect skips() == [0, 2, 0, 1]
  })
}
