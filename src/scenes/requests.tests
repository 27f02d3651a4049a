// Which datagrams are requests, their ids, and what a bad one is told.
import server/scenarios
import ./helpers { ask, ask_all, book, listed, refusal, send, with_server }

with scenarios

test "a reply carries its request's id" {
  with_server(() => {
    expect send("#7 status").starts_with(`{"id":"7","status":{`)
    expect send(`#"x power`) == `{"id":"\"x","error":"power takes on or off"}` + "\n"
  })
}

test "a request is obeyed after white space, or after an id that's a #" {
  with_server(() => {
    expect not ask(each(" \t\npower off", "## power off")).has_power
  })
}

test "a request with an empty id is refused, and changes nothing" {
  request = each("# power off", "#", " #\tpower off\r\n", "#\n", "# status", "# 7 power off")
  with_server(() => {
    before = ask("status")
    expect send(request) == `{"error":"an id is missing after the #"}` + "\n"
    expect before.has_power and ask("status") == before

    expect send("#7 power off").starts_with(`{"id":"7","status":{`)
    expect not ask("status").has_power
  })
}

test "a datagram that isn't a request gets no reply" {
  with_server(() => {
    expect send(send("status")).is_empty()
    expect send(send("nonsense")).is_empty()
    expect send([0, 1, 0, 0, 0x21, 0x12, 0xa4, 0x42]).is_empty()
    expect send(" \n").is_empty()
    expect send(concat(["power off ", [0xff]])).is_empty()
    expect send("power off".pad_end(513)).is_empty()
    expect ask("status".pad_end(512)).has_power
  })
}

test "no datagram stops the server" (datagrams: List<List<u8>>) {
  with_server(() => {
    for datagram in datagrams {
      _ = send(datagram)
      _ = send(concat(["#", datagram]))
    }

    expect ask("reset").seconds == 0
  })
}

test "a bad request is told why, and changes nothing" {
  with_server(() => {
    before = ask("status")
    expect send("power down") == `{"error":"power takes on or off"}` + "\n"
    expect ask("status") == before
  })
}

test "each error has just these words" {
  commands = "the commands are status, demand, power, replace, duty, advance, reset, "
    + "at, after, daily, timetable, cancel and rewind"
  changes =
    "the change to book is demand 0 to 10000, power on or off, replace a or b, " + "or duty a or b"
  with_server(() => {
    expect refusal("STATUS") == commands
    expect refusal("at 5 reset") == changes
    for (request, words) in [
      ("status now", "status takes nothing after it"),
      ("demand 10001", "demand takes a whole number of litres a minute, from 0 to 10000"),
      ("replace c", "replace takes a or b"),
      ("advance 604801", "advance takes a whole number of seconds, from 0 to 604800"),
      ("reset a", "reset takes nothing after it"),
      ("at 1:60 power off", "a time is whole seconds, or hours and minutes as in 7:05"),
      ("at 31536001 power off", "that time is too distant, at more than 365 days ahead"),
      ("timetable 1", "timetable takes nothing after it"),
      ("cancel x", "cancel takes a booking's number, or all"),
      ("cancel 7", "that number is unknown: no booking on the timetable has it"),
      ("rewind 5", "rewind takes nothing after it"),
    ] {
      expect refusal(request) == words
    }

    ask_all(["demand 1000", "power off", "advance 9000"])
    expect refusal("duty a")
      == "that bank is empty, and the reserve changes only to one that holds gas"
  })
}

test "a bad choice of bank says what duty takes, and changes nothing" {
  with_server(() => {
    before = ask("status")
    for request in ["duty", "duty c", "duty B", "duty a b"] {
      expect refusal(request) == "duty takes a or b"
    }

    for request in ["at 5 duty", "after 5 duty c", "daily 6:00 duty b a"] {
      expect refusal(request).ends_with("replace a or b, or duty a or b")
    }

    expect refusal("open").contains("replace, duty, advance")
    expect before.reserve.duty == :a and ask("status") == before
    expect book("after 5 duty b") == 1
  })
}

test "a bad request about the timetable says what's wrong, and uses no number" {
  with_server(() => {
    before = ask("status")
    for (request, reason) in [
      ("at 1:60 power off", "a time is"),
      ("at 1:5 power off", "a time is"),
      ("at -1 power off", "a time is"),
      ("at 31536001 power off", "too distant"),
      ("after 8760:01 power off", "too distant"),
      ("daily 24:00 power off", "under 24:00"),
      ("daily 86400 power off", "under 24:00"),
      ("at 5", "the change"),
      ("at 5 demand 10001", "the change"),
      ("at 5 reset", "the change"),
      ("at 5 advance 1", "the change"),
      ("at 5 at 6 power off", "the change"),
      ("cancel", "cancel takes"),
      ("cancel 0", "number is unknown"),
      ("rewind 5", "rewind takes"),
      ("timetable 1", "timetable takes"),
    ] {
      expect refusal(request).contains(reason)
    }

    expect ask("status") == before and listed().is_empty()
    expect (book("at 8760:00 power off"), book("daily 23:59 power on")) == (1, 2)
  })
}

test "a time that's too distant is told so, however large it is" {
  verb = each("at", "after")
  time = each("31536001", "8760:01", "9".repeat(30), "9".repeat(17) + ":00", "9".repeat(30) + ":00")
  with_server(() => {
    expect refusal("{verb} {time} power off").contains("too distant")
    _ = ask("advance 100")
    expect refusal("after {time} power off").contains("too distant")
  })
}

test "however large a time is, it doesn't change which fault is told first" {
  time = each("99999999999999:00", "99999999999999999999:00", "9".repeat(30))
  with_server(() => {
    bad_change = refusal("at 9999:00 bad")
    expect bad_change.starts_with("the change to book is")
    expect refusal("at {time} bad") == bad_change and refusal("after {time} bad") == bad_change
    for change in ["power off", "bad"] {
      expect refusal("daily 24:00 {change}") == "a daily time is under 24:00"
      expect refusal("daily {time} {change}") == "a daily time is under 24:00"
    }

    expect refusal("at {time} power off").contains("too distant")
    expect book("after 5 power off") == 1
  })
}
