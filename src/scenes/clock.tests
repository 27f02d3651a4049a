// Time that passes by itself, at each speed and through a stall.
import json
import server/scenarios { HostProcess, checkpoint, udp_connect_to, wait }
import ../main { with_options }
import ./helpers {
  ask, ask_all, bad_day, book, send, stall, start_second_server, with_server, with_speed,
}

with scenarios

test "with no speed given, the plant keeps real time" {
  with_options(["--port", "8090"], () => {
    udp_connect_to("ann", 8090)
    wait(100s)
    expect ask("status").seconds == 100
  })
}

test "the plant runs on while nobody calls, at the speed that was chosen" {
  speed = each(0, 1, 60)
  with_speed("{speed}", () => {
    since = checkpoint()
    start = ask("power off").seconds
    wait(100s - Duration.from_ms(checkpoint().at - since.at))
    seen = ask("status")
    expect seen.seconds - start == 100 * speed
    expect seen.total_litres.delivered == seen.seconds * 200 / 60
  })
}

test "a booking is made while nobody calls" {
  with_speed("60", () => {
    _ = ask("at 1:00 demand 0")
    wait(100s)
    expect ask("status").total_litres.delivered == 12_000
  })
}

// Suspends a server at the top speed, where it misses a simulated week every 7 seconds.
fn after_stall(length: Duration, scenario: fn(HostProcess)) {
  with_server(() => {
    process = start_second_server(speed: 86_400)
    stall(process, length)
    scenario(process)
  })
}

test "a power cut that's sent after a stall doesn't reach back into it" {
  after_stall(22s, _ => {
    expect ask("power off").seconds >= 22 * 86_400
    expect ask("status").total_litres.unmet == 0
  })
}

test "a reset after a stall isn't followed by the time that was missed" {
  after_stall(22s, _ => {
    since = checkpoint()
    expect ask("reset").seconds == 0
    elapsed = Duration.from_ms(checkpoint().at - since.at)
    expect ask("status").seconds == (elapsed * 86_400).seconds()
  })
}

test "a signal to stop doesn't wait for a long stall to be made up" {
  after_stall(24h, process => {
    process.signal(:term)
    wait(1s)
    expect process.exit_code() == 0
  })
}

test "a day that's played through a stall is the same as one that's advanced" {
  with_server(() => {
    process = start_second_server(speed: 20_000, caller: "bob")
    for request in bad_day { expect book(request) == book(request, caller: "bob") }
    _ = ask("rewind", caller: "bob")
    stall(process, 3s)
    seen = ask("status", caller: "bob")
    expect seen.seconds >= 60_000 and ask("advance {seen.seconds}") == seen
  })
}

test "a cancel that comes after a stall doesn't stop a change that fell due in it" {
  with_server(() => {
    process = start_second_server(speed: 86_400)

    // A stall is made up a week at a time, and this is in the second week.
    _ = book("at 240:00 demand 0")
    stall(process, 15s)
    expect ask("cancel 1").total_litres.delivered == 240 * 60 * 200
  })
}

test "each skip in a stall is counted once" {
  with_server(() => {
    process = start_second_server(speed: 86_400)
    ask_all(["daily 0 demand 1000", "daily 0 power off", "daily 3:00 duty a", "rewind"])

    // A stall is made up a week at a time, and this one ends in the third week.
    stall(process, 15s)
    booking = json.parse(send("timetable")).at("timetable").item(2)
    days = (booking.at("next").int() - 10_800) / 86_400
    expect days >= 15 and booking.at("skipped").int() == days
  })
}
