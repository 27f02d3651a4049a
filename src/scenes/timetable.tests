// Booking, listing, cancelling and rewinding.
import json
import tasks
import server/scenarios
import ../listing { ListedBooking }
import ../server { Reply }
import ./helpers {
  ask, ask_all, bad_day, book, book_all, callers, listed, marked, refusal, send, with_server,
}

with scenarios

test "a booked power cut shows at its second, and in the flows a second later" {
  with_server(() => {
    expect (book("at 1:00 power off"), book("at 13:00 power on")) == (1, 2)
    expect ask("advance 3599").has_power
    cut = ask("advance 1")
    expect not cut.has_power and cut.alarms == [:power_off] and cut.generator.flow_lpm == 200
    expect ask("advance 1").generator.flow_lpm == 0
    night = ask("advance 82799")
    expect (night.reserve.a.litres, night.reserve.b.litres) == (63_395, 103_785)
    expect night.has_power and night.alarms == [:bank_a_empty]
  })
}

test "a booking's reply has its number beside a status that doesn't show what's coming" {
  with_server(() => {
    before = send("#7 status")
    expect send("#7 after 1 demand 10000") == before.trim_suffix("}\n") + `,"booked":1}` + "\n"
    expect send("#7 status") == before
  })
}

test "a delivery is booked once, and adds nothing to the hours before it comes" {
  with_server(() => {
    ask_all(["demand 1000", "power off"])
    expect ask("advance 9000").reserve.a.is_flagged_empty
    first = send("#d after 1:00 replace a")
    reply = json.decode<Reply>(first)
    expect reply.booked == 1 and reply.status?.reserve.hours == 1.63

    _ = ask("advance 600")
    expect send("#d after 1:00 replace a") == marked(first)
    expect listed() == [
      ListedBooking {
        number: 1,
        change: "replace a",
        at: 12_600,
        is_daily: false,
        next: 12_600,
        skipped: 0,
      },
    ]

    waiting = ask("advance 2999").reserve.a
    expect waiting.litres == 0 and waiting.is_flagged_empty
    banks = ask("advance 1").reserve
    expect banks.a.litres == 120_000 and not banks.a.is_flagged_empty
    expect banks.duty == :b and banks.b.litres == 38_396
  })
}

test "callers that book at once each get one number of their own" {
  with_server(() => {
    numbers = simulate(only: [], () => tasks.map(callers, caller => {
      first = book("#1 after 10 power off", caller)
      expect book("#1 after 10 power off", caller) == first
      first
    }))

    expect numbers.sorted() == [1, 2, 3] and book("at 0 power on") == 4
  })
}

test "the timetable lists each booking, and when it will next be made" {
  with_server(() => {
    book_all(["at 60 demand 700", "daily 0:01 demand 300"])
    expect ask("advance 60").wards.demand_lpm == 300
    reply = json.decode<Reply>(send("at 60 power off"))
    expect reply.booked == 3 and reply.status?.has_power == false
    expect refusal("at 59 power on") == "that time is in the past"
    pieces = [
      `{"timetable":[`,
      `{"number":1,"change":"demand 700","at":60,"is_daily":false,"next":null,"skipped":0},`,
      `{"number":2,"change":"demand 300","at":60,"is_daily":true,"next":86460,"skipped":0},`,
      `{"number":3,"change":"power off","at":60,"is_daily":false,"next":null,"skipped":0}]}`,
    ]

    expect send("timetable") == pieces.join("") + "\n"
  })
}

test "a full timetable takes no more until one is cancelled, even once they've all been made" {
  with_server(() => {
    for number in 1..=100 { expect book("at {number} demand {number}") == number }
    expect refusal("at 101 demand 101").contains("full")
    expect ask("advance 100").wards.demand_lpm == 100
    made = listed()
    expect made.size == 100 and made.all(booking => booking.next is none)
    expect refusal("at 101 demand 101").contains("full")

    _ = ask("cancel 40")
    expect book("at 101 demand 101") == 101
    expect listed().map(booking => booking.number)
      == List.filled_by(101, i => i + 1).filter(number => number != 40)
  })
}

test "cancelling stops a booking from being made, undoes nothing and frees no number" {
  request = each("cancel 1", "cancel all")
  with_server(() => {
    _ = book("daily 5 demand 300")
    before = ask("advance 5")
    expect ask(request) == before and listed().is_empty()
    expect refusal("cancel {each("1", "0", "2", "9".repeat(30))}").contains("unknown")

    _ = ask("demand 250")
    expect ask("advance 86400").wards.demand_lpm == 250
    expect book("after 5 power off") == 2
  })
}

test "a rewind plays the same day again" {
  with_server(() => {
    fresh = ask("reset")
    book_all(bad_day)
    first = ask("advance 86400")
    expect first.wards.demand_lpm == 150 and first.compressor.state == :filling
    expect (first.reserve.a.litres, first.reserve.b.litres) == (12_000, 85_007)
    expect first.total_litres.delivered == 507_000

    later = ask("advance 259200")
    expect (later.reserve.a.litres, later.reserve.b.litres) == (120_000, 120_000)
    expect later.alarms == [] and later.total_litres.delivered == 1_965_000

    expect ask("rewind") == fresh
    expect ask("advance 86400") == first
  })
}

test "a rewind keeps the timetable and its numbers, and a reset doesn't" {
  with_server(() => {
    first = refusal("#c cancel 1")
    expect book("at 100 power off") == 1
    expect refusal("#c cancel 1") == first and listed().size == 1
    reply = json.decode<Reply>(send("daily 0:00 demand 400"))
    expect reply.booked == 2 and reply.status?.wards.demand_lpm == 400

    ask_all(["cancel 1", "demand 250"])
    seen = ask("advance 200")
    expect seen.has_power and seen.wards.demand_lpm == 250

    rewound = ask("rewind")
    expect (rewound.seconds, rewound.wards.demand_lpm) == (0, 400)
    expect listed() == [
      ListedBooking {
        number: 2,
        change: "demand 400",
        at: 0,
        is_daily: true,
        next: 86_400,
        skipped: 0,
      },
    ]

    expect ask("cancel all").wards.demand_lpm == 400
    expect send("timetable") == `{"timetable":[]}` + "\n"
    expect book("at 5 power off") == 3
    _ = ask("reset")
    expect listed().is_empty() and book("at 5 power off") == 1
  })
}
