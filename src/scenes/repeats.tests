// A request that comes again with the same id. ../server.tests has the limit of 10,000.
import json
import tasks
import server/scenarios { wait }
import ./helpers {
  ask, ask_all, book, callers, is_marked, listed, marked, refusal, send, stall, start_second_server,
  with_server,
}

with scenarios

test "a command with an id is obeyed once, even if a copy comes after later ones" {
  with_server(() => {
    first = send("#1 advance 60")
    _ = ask("#2 power off")
    _ = ask("#3 power on")
    expect send("#1 advance 60") == marked(first)
    _ = ask("#2 power off")
    seen = ask("status")
    expect seen.seconds == 60 and seen.has_power
  })
}

test "only the same command, from the same caller and within a minute, is a repeat" {
  with_server(() => {
    expect ask("#1 status").seconds == 0
    expect ask("#1 advance 1").seconds == 1
    expect ask("#1 advance 1", caller: "bob").seconds == 2
    expect ask("#1 advance 10").seconds == 12
    expect ask("#1 status").seconds == 12
    wait(58s)
    expect ask("#1 advance 1").seconds == 1
    wait(2s)
    expect ask("#1 advance 1").seconds == 13
    expect (ask("advance 1").seconds, ask("advance 1").seconds) == (14, 15)
  })
}

test "a repeat may spell a number or a time another way, but not its id or its kind of booking" {
  with_server(() => {
    first = send("#1 demand 450")
    expect send("#1 demand 0450") == marked(first)
    other = send("#01 demand 450")
    expect other.starts_with(`{"id":"01",`) and not is_marked(other)

    replies = ["at", "after", "daily"].map(verb => send("#2 {verb} 60 power off"))
    for index, reply in replies {
      expect json.parse(reply).at("booked").int() == index + 1 and not is_marked(reply)
    }

    expect send("#2 after 0:01 power off") == marked(replies[1]) and listed().size == 3
  })
}

test "a stall counts toward the minute for which a command is remembered" {
  (length, seconds) = each((58s, 60), (61s, 120))
  with_server(() => {
    process = start_second_server(speed: 0)
    _ = ask("#k advance 60")
    stall(process, length)
    expect ask("#k advance 60").seconds == seconds
  })
}

test "a repeat is marked, so it doesn't pass for a change that was just made" {
  with_server(() => {
    first = send("#1 power off")
    expect not is_marked(first)
    _ = ask("reset")
    expect send("#1 power off") == marked(first) and ask("status").has_power
    expect send("#1 power off") == marked(first)

    expect not is_marked(send("#2 power off")) and not ask("status").has_power
    expect not is_marked(send("#1 power on")) and ask("status").has_power
  })
}

test "a repeat of a refusal or a booking is marked, but a poll or a bad request never is" {
  with_server(() => {
    refused = send("#c cancel 1")
    expect refused.contains("unknown") and not is_marked(refused)
    booked = send("#b at 60 power off")
    expect booked.contains(`"booked":1`) and not is_marked(booked)
    expect send("#c cancel 1") == marked(refused)
    expect send("#b at 0:01 power off") == marked(booked) and listed().size == 1

    for request in ["#s status", "#t timetable", "#e demand x"] {
      first = send(request)
      expect not is_marked(first) and send(request) == first
    }
  })
}

test "a listing carries its id, and is never a repeat" {
  with_server(() => {
    expect send("#t timetable") == `{"id":"t","timetable":[]}` + "\n"
    _ = book("at 5 power off")
    expect listed("#t timetable").size == 1
  })
}

test "callers that act at once each have their command obeyed once" {
  with_server(() => {
    seen = simulate(only: [], () => tasks.map(callers, caller => {
      first = send("#1 advance 10", caller)
      expect not is_marked(first) and send("#1 advance 10", caller) == marked(first)
      json.parse(first).at("status").at("seconds").int()
    }))

    expect seen.sorted() == [10, 20, 30] and ask("status").seconds == 30
  })
}

test "a late copy of a change isn't made after a reset, and nor is a copy of the reset" {
  with_server(() => {
    ask_all(["#1 power off", "#2 reset", "advance 5", "#1 power off"])
    expect ask("status").has_power
    _ = ask("#2 reset")
    expect ask("status").seconds == 5
  })
}

test "a late copy of a rewind doesn't start the day again" {
  with_server(() => {
    ask_all(["#1 rewind", "advance 5", "#1 rewind"])
    expect ask("status").seconds == 5
  })
}

test "a late copy of a cancel doesn't remove a newer booking" {
  request = each("#c cancel 1", "#c cancel all")
  with_server(() => {
    first = send(request)
    _ = book("at 100 power off")
    expect send(request) == marked(first) and listed().size == 1
  })
}

test "a late copy of a choice of bank doesn't undo a newer one" {
  with_server(() => {
    first = send("#x duty b")
    expect first.contains(`"duty":"b"`)
    _ = ask("duty a")
    expect send("#x duty b") == marked(first) and ask("status").reserve.duty == :a
  })
}

test "a repeat of a refused booking is refused, though it would now succeed" {
  with_server(() => {
    first = refusal("#1 at 31536001 power off")
    _ = ask("advance 1")
    expect refusal("#1 at 31536001 power off") == first
    expect book("#2 at 31536001 power off") == 1
  })
}

test "a full timetable's refusal is repeated once there's room, but not to another caller" {
  with_server(() => {
    _ = ask("advance 10")
    for _ in 0..100 { _ = book("at 20 demand 300") }

    // A full timetable is the last fault to be told.
    expect refusal("at 9 bad").starts_with("the change to book is")
    expect refusal("at 9 power off") == "that time is in the past"
    expect refusal("at 31536011 power off").starts_with("that time is too distant")
    first = send("#f at 30 power off")
    expect first == `{"id":"f","error":"the timetable is full, with 100 bookings"}` + "\n"

    _ = ask("cancel 100", caller: "bob")
    expect send("#f at 30 power off") == marked(first)
    other = send("#f at 30 power off", caller: "bob")
    expect other.contains(`"booked":101`) and not is_marked(other)
  })
}

test "an enormous time is repeated like any that's too distant, and isn't taken for another" {
  with_server(() => {
    first = send("#1 at 99999999999999:00 power off")
    expect send("#1 at 99999999999999:01 power off") == first
    expect send("#1 at 99999999999999:00 power off") == marked(first)
  })
}
