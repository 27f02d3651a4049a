// These tests run the real main on a simulated network and clock.
import json
import tasks
import server/scenarios { checkpoint, send_sigterm, wait }
import ./listing { ListedBooking }
import ./server { Reply }
import ./status { ReserveStatus, Status }
import ./scenes/helpers {
  ask, ask_all, bad_day, book, book_all, callers, leave_trace_in_bank_b, listed, marked, refusal,
  send, with_server,
}

with scenarios

// Only this file can name main, so every scene starts the server through here.
pub fn with_options(options: [Str], scenario: fn()) {
  scenarios.run(main, settings: options, scenario)
}

// Returns each booking's `skipped`.
fn skips() -> List<Int> {
  json.parse(send("timetable")).at("timetable").items().map(booking => booking.at("skipped").int())
}

test "the server stops cleanly when it's told to" {
  with_server(() => {
    _ = ask("status")
    since = checkpoint()
    send_sigterm()
    expect since.exit_codes() == [0]
  })
}

test "a bad option exits with 2, and a port that's taken with 1" {
  with_server(() => {
    for options in ["", "--port x", "--port 8091 --speed -1", "--port 8091 --speed 86401"] {
      expect scenarios.run_command(options).exit_code == 2
    }

    expect scenarios.run_command("--port 8090").exit_code == 1
  })
}

test "the server exits with 1 if its socket fails" {
  with_server(() => {
    since = checkpoint()
    Udp.receive.answer_next(:closed)
    wait(2s)
    expect since.exit_codes() == [1]
  })
}

test "a booked power cut shows at its second, and in the flows a second later" {
  with_server(() => {
    expect (book("at 1:00 power off"), book("at 13:00 power on")) == (1, 2)
    expect ask("advance 3599").has_power
    cut = ask("advance 1")
    expect not cut.has_power and cut.alarms == [:power_off] and cut.generator.flow_lpm == 200
    expect ask("advance 1").generator.flow_lpm == 0
    night = ask("advance 82799")
    expect (night.reserve.a.litres, night.reserve.b.litres) == (63_395, 103_785)
    expect night.has_power and night.alarms == [:bank_a_empty]
  })
}

test "a booking's reply has its number beside a status that doesn't show what's coming" {
  with_server(() => {
    before = send("#7 status")
    expect send("#7 after 1 demand 10000") == before.trim_suffix("}\n") + `,"booked":1}` + "\n"
    expect send("#7 status") == before
  })
}

test "callers that book at once each get one number of their own" {
  with_server(() => {
    numbers = simulate(only: [], () => tasks.map(callers, caller => {
      first = book("#1 after 10 power off", caller)
      expect book("#1 after 10 power off", caller) == first
      first
    }))

    expect numbers.sorted() == [1, 2, 3] and book("at 0 power on") == 4
  })
}

test "the timetable lists each booking, and when it will next be made" {
  with_server(() => {
    book_all(["at 60 demand 700", "daily 0:01 demand 300"])
    expect ask("advance 60").wards.demand_lpm == 300
    reply = json.decode<Reply>(send("at 60 power off"))
    expect reply.booked == 3 and reply.status?.has_power == false
    expect refusal("at 59 power on") == "that time is in the past"
    pieces = [
      `{"timetable":[`,
      `{"number":1,"change":"demand 700","at":60,"is_daily":false,"next":null,"skipped":0},`,
      `{"number":2,"change":"demand 300","at":60,"is_daily":true,"next":86460,"skipped":0},`,
      `{"number":3,"change":"power off","at":60,"is_daily":false,"next":null,"skipped":0}]}`,
    ]

    expect send("timetable") == pieces.join("") + "\n"
  })
}

test "a delivery is booked once, and adds nothing to the hours before it comes" {
  with_server(() => {
    ask_all(["demand 1000", "power off"])
    expect ask("advance 9000").reserve.a.is_flagged_empty
    first = send("#d after 1:00 replace a")
    reply = json.decode<Reply>(first)
    expect reply.booked == 1 and reply.status?.reserve.hours == 1.63

    _ = ask("advance 600")
    expect send("#d after 1:00 replace a") == marked(first)
    expect listed() == [
      ListedBooking {
        number: 1,
        change: "replace a",
        at: 12_600,
        is_daily: false,
        next: 12_600,
        skipped: 0,
      },
    ]

    waiting = ask("advance 2999").reserve.a
    expect waiting.litres == 0 and waiting.is_flagged_empty
    banks = ask("advance 1").reserve
    expect banks.a.litres == 120_000 and not banks.a.is_flagged_empty
    expect banks.duty == :b and banks.b.litres == 38_396
  })
}

test "a full timetable takes no more until one is cancelled, even once they've all been made" {
  with_server(() => {
    for number in 1..=100 { expect book("at {number} demand {number}") == number }
    expect refusal("at 101 demand 101").contains("full")
    expect ask("advance 100").wards.demand_lpm == 100
    made = listed()
    expect made.size == 100 and made.all(booking => booking.next is none)
    expect refusal("at 101 demand 101").contains("full")

    _ = ask("cancel 40")
    expect book("at 101 demand 101") == 101
    expect listed().map(booking => booking.number)
      == List.filled_by(101, i => i + 1).filter(number => number != 40)
  })
}

test "cancelling stops a booking from being made, undoes nothing and frees no number" {
  request = each("cancel 1", "cancel all")
  with_server(() => {
    _ = book("daily 5 demand 300")
    before = ask("advance 5")
    expect ask(request) == before and listed().is_empty()
    expect refusal("cancel {each("1", "0", "2", "9".repeat(30))}").contains("unknown")

    _ = ask("demand 250")
    expect ask("advance 86400").wards.demand_lpm == 250
    expect book("after 5 power off") == 2
  })
}

test "a rewind plays the same day again" {
  with_server(() => {
    fresh = ask("reset")
    book_all(bad_day)
    first = ask("advance 86400")
    expect first.wards.demand_lpm == 150 and first.compressor.state == :filling
    expect (first.reserve.a.litres, first.reserve.b.litres) == (12_000, 85_007)
    expect first.total_litres.delivered == 507_000

    later = ask("advance 259200")
    expect (later.reserve.a.litres, later.reserve.b.litres) == (120_000, 120_000)
    expect later.alarms == [] and later.total_litres.delivered == 1_965_000

    expect ask("rewind") == fresh
    expect ask("advance 86400") == first
  })
}

test "a rewind keeps the timetable and its numbers, and a reset doesn't" {
  with_server(() => {
    first = refusal("#c cancel 1")
    expect book("at 100 power off") == 1
    expect refusal("#c cancel 1") == first and listed().size == 1
    reply = json.decode<Reply>(send("daily 0:00 demand 400"))
    expect reply.booked == 2 and reply.status?.wards.demand_lpm == 400

    ask_all(["cancel 1", "demand 250"])
    seen = ask("advance 200")
    expect seen.has_power and seen.wards.demand_lpm == 250

    rewound = ask("rewind")
    expect (rewound.seconds, rewound.wards.demand_lpm) == (0, 400)
    expect listed() == [
      ListedBooking {
        number: 2,
        change: "demand 400",
        at: 0,
        is_daily: true,
        next: 86_400,
        skipped: 0,
      },
    ]

    expect ask("cancel all").wards.demand_lpm == 400
    expect send("timetable") == `{"timetable":[]}` + "\n"
    expect book("at 5 power off") == 3
    _ = ask("reset")
    expect listed().is_empty() and book("at 5 power off") == 1
  })
}

fn with_b_on_duty(seen: Status) -> Status {
  Status { ..seen, reserve: ReserveStatus { ..seen.reserve, duty: :b } }
}

test "a bad day can begin on bank b, and a reset puts bank a back on duty" {
  with_server(() => {
    chosen = with_b_on_duty(ask("reset"))
    expect ask("duty b") == chosen
    expect ask("duty b") == chosen

    _ = ask("power off")
    banks = ask("advance 7200").reserve
    expect (banks.a.litres, banks.b.litres) == (120_000, 104_396)
    expect ask("reset").reserve.duty == :a
  })
}

test "the wards see no gap at a changeover by hand, and the new standby bank is filled first" {
  with_server(() => {
    ask_all(["demand 1000", "power off"])
    before = ask("advance 3600")
    expect (before.reserve.duty, before.reserve.a.litres) == (:a, 68_396)
    expect before.reserve.hours == 3.13
    expect ask("duty b") == with_b_on_duty(before)

    next = ask("advance 1")
    expect (next.wards.flow_lpm, next.wards.pressure_kpa) == (1000, 400)
    expect (next.reserve.a.litres, next.reserve.b.litres) == (68_396, 119_983)
    later = ask("advance 1799")
    expect later.reserve.b.litres == 90_000 and later.total_litres.unmet == 0

    ask_all(["demand 200", "power on"])
    filling = ask("advance 7200")
    expect filling.compressor.state == :filling
    expect (filling.reserve.a.litres, filling.reserve.b.litres) == (77_791, 89_389)
    _ = ask("duty a")
    banks = ask("advance 3600").reserve
    expect (banks.a.litres, banks.b.litres) == (77_791, 95_389)
  })
}

test "the reserve changes over from a chosen bank, and doesn't go back once it's full again" {
  with_server(() => {
    ask_all(["duty b", "demand 1000", "power off"])
    drained = ask("advance 9000").reserve
    expect drained.b.is_flagged_empty and drained.duty == :a and drained.a.litres == 98_396

    _ = ask("replace b")
    banks = ask("advance 60").reserve
    expect (banks.duty, banks.a.litres, banks.b.litres) == (:a, 97_396, 120_000)
  })
}

test "an empty bank isn't put on duty, even by a repeat that comes once it's full" {
  with_server(() => {
    ask_all(["demand 1000", "power off"])
    before = ask("advance {each(9000, 86_400)}")
    first = refusal("#x duty a")
    expect first.contains("empty") and ask("status") == before
    expect ask("duty b") == before

    _ = ask("replace a")
    expect refusal("#x duty a") == first and ask("status").reserve.duty == :b
    expect ask("#y duty a").reserve.duty == :a
  })
}

test "a bank that's taken off duty with just a trace isn't put back, by hand or by itself" {
  with_server(() => {
    leave_trace_in_bank_b()
    ask_all(["replace a", "duty a", "demand 10000"])
    expect refusal("duty b").contains("empty")
    expect ask("advance 720").total_litres.unmet == 0
    last = ask("advance 1")
    expect last.wards.flow_lpm == 1 and last.reserve.duty == :a
  })
}

test "the banks are rotated on a timetable" {
  with_server(() => {
    requests = ["at 5:00 power off", "at 8:00 power on", "daily 6:00 duty b", "daily 18:00 duty a"]
    expect requests.map(request => book(request)) == [1, 2, 3, 4]
    expect ask("advance 21599").reserve.duty == :a
    morning = ask("advance 1").reserve
    expect (morning.duty, morning.a.litres, morning.b.litres) == (:b, 116_396, 120_000)
    expect send("timetable").contains(
      `{"number":3,"change":"duty b","at":21600,"is_daily":true,"next":108000,"skipped":0}`
    )

    drawn = ask("advance 7200").reserve
    expect (drawn.a.litres, drawn.b.litres) == (116_396, 96_000)
    evening = ask("advance 36000").reserve
    expect (evening.duty, evening.a.litres, evening.b.litres) == (:a, 120_000, 120_000)
    expect ask("advance 43200").reserve.duty == :b

    expect ask("rewind").reserve.duty == :a
    reply = json.decode<Reply>(send("at 0 duty b"))
    expect reply.booked == 5 and reply.status?.reserve.duty == :b
    expect ask("rewind").reserve.duty == :b
  })
}

test "a booked choice of an empty bank does nothing, and doesn't wait for gas" {
  with_server(() => {
    ask_all(["demand 1000", "power off", "advance 9000", "demand 0"])
    before = ask("status")
    expect book("after 0 duty a") == 1 and ask("status") == before

    // The delivery comes in the same second, but has a later number.
    book_all(["daily 3:00 duty a", "at 3:00 replace a"])
    delivered = ask("advance 1800").reserve
    expect delivered.duty == :b and delivered.a.litres == 120_000
    expect listed().map(booking => booking.next) == [none, 97_200, none]
    expect ask("advance 86399").reserve.duty == :b
    expect ask("advance 1").reserve.duty == :a
  })
}

test "a booked changeover that found its bank empty is listed as skipped" {
  with_server(() => {
    ask_all(["demand 1000", "power off", "at 9000 duty a", "at 9000 replace a"])
    _ = ask("advance 8999")
    expect skips() == [0, 0]
    banks = ask("advance 1").reserve
    expect (banks.duty, banks.a.litres, banks.b.litres) == (:b, 120_000, 98_396)
    pieces = [
      `{"timetable":[`,
      `{"number":1,"change":"duty a","at":9000,"is_daily":false,"next":null,"skipped":1},`,
      `{"number":2,"change":"replace a","at":9000,"is_daily":false,"next":null,"skipped":0}]}`,
    ]

    expect send("timetable") == pieces.join("") + "\n"
  })
}

test "each skip since the last rewind is counted, but naming the bank on duty isn't one" {
  with_server(() => {
    book_all(["at 0 demand 1000", "at 0 power off", "daily 3:00 duty a", "daily 5:00 duty b"])
    banks = ask("advance 172800").reserve
    expect (banks.duty, banks.a.litres, banks.b.litres) == (:b, 0, 0)
    expect skips() == [0, 0, 2, 0]
    expect book("after 0 duty a") == 5 and skips() == [0, 0, 2, 0, 1]

    _ = ask("rewind")
    expect skips() == [0, 0, 0, 0, 0]
    _ = ask("advance 172800")
    expect skips() == [0, 0, 2, 0, 1]

    _ = ask("replace a")
    expect ask("advance 10800").reserve.duty == :a and skips() == [0, 0, 2, 0, 1]
    _ = ask("cancel 1")
    expect skips() == [0, 2, 0, 1]
  })
}
