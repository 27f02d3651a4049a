fn parse_line(line: Str) -> Command { parse(line.words().list()) }

test "a demand is a whole number within its range" {
  expect parse_line("demand 0") == :change(:demand(0))
  expect parse_line("demand 10000") == :change(:demand(10_000))
  number = each("", "-1", "10001", "1.5", "lots", "1 2", "99999999999999999999999")
  expect parse_line("demand {number}") fails :bad_demand
}

test "the power is on or off" {
  expect parse_line("power on") == :change(:power(true))
  expect parse_line("power off") == :change(:power(false))
  expect parse_line(each("power", "power 1", "power on off")) fails :bad_power
}

test "a bank is named a or b" {
  expect parse_line("replace b") == :change(:replace(:b))
  expect parse_line(each("replace", "replace c", "replace a b")) fails :bad_replace
}

test "duty takes a or b" {
  expect parse_line("duty a") == :change(:duty(:a))
  expect parse_line("duty b") == :change(:duty(:b))
  expect parse_line(each("duty", "duty c", "duty B", "duty a b")) fails :bad_duty
}

test "an advance is at most a week" {
  expect parse_line("advance 0") == :advance(0)
  expect parse_line("advance 604800") == :advance(604_800)
  expect parse_line("advance {each("", "-1", "604801", "1h")}") fails :bad_advance
}

expect parse_line("reset a") fails :bad_reset
expect parse_line("status now") fails :bad_status
expect parse_line(each("", "open")) fails :unknown_command

test "a request may begin with an id" {
  request = Request.read(" #x-1  power off\r\n") else panic("that's a request")
  expect request.id == "x-1" and request.command() == :change(:power(false))
  expect (Request.read("#7") else panic("that's a request")).command() fails :unknown_command
}

test "only a # that's the whole first word is a missing id" {
  expect (Request.read("## status") else panic("that's a request")).id == "#"
  expect (Request.read("#7 # status")
    else panic("that's a request")).command() fails :unknown_command
}

test "a datagram is a request if it begins with a letter" {
  expect Request.read(each("x", "x1", " Status")) is not none
  expect Request.read(each("", "1x", "-status")) is none
}

test "a time is whole seconds, or hours and two digits of minutes" {
  (word, seconds) = each(
    ("0", 0),
    ("0:00", 0),
    ("75", 75),
    ("7:05", 25_500),
    ("07:05", 25_500),
    ("36:00", 129_600),
    ("1:59", 7140),
  )
  expect parse_line("at {word} power off") == :book(:at(seconds), :power(false))
  expect parse_line("after {word} demand 5") == :book(:after(seconds), :demand(5))
}

test "a booking with any other time is refused for that" {
  verb = each("at", "after", "daily")
  time = each("", "-1", "+1", "1.5", "1:60", "1:5", "1:005", "1:", ":05", "1:+5", "1:05:00", "noon")
  expect parse_line("{verb} {time} power off") fails :bad_time
  expect parse_line(verb) fails :bad_time
}

test "a daily time is under 24:00" {
  expect parse_line("daily 86399 replace a") == :book(:daily(86_399), :replace(:a))
  expect parse_line("daily {each("24:00", "86400")} replace a") fails :bad_time_of_day
}

test "only a demand, the power, a replacement or the duty bank can be booked" {
  words = each("", "demand 10001", "power", "power on 1", "reset", "advance 1", "at 6 power off")
  expect parse_line("at 5 {words}") fails :bad_change
}

test "cancel takes a number, or all" {
  expect parse_line("cancel 7") == :cancel(7)
  expect parse_line("cancel all") == :cancel_all
  expect parse_line("cancel {each("", "-1", "x", "1 2", "all 1")}") fails :bad_cancel
}
