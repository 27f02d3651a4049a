// Reads the commands that callers send.
import ./gas { Flow, max_flow }

pub type Command = status | demand(Flow) | power(is_on: Bool)

pub table Refusal | message: Str {
  unknown_command | "the commands are status, demand and power"
  bad_status      | "status takes nothing after it"
  bad_demand      | "demand takes a whole number of litres a minute, from 0 to {max_flow}"
  bad_power       | "power takes on or off"
}

pub fn parse(words: [Str]) -> Command fails Refusal {
  match words {
    ["status"] => :status
    ["status", ..] => fail :bad_status
    ["demand", number] if number.parse_digits(10) is some(n) and Flow.of(n) is some(flow) =>
      :demand(flow)
    ["demand", ..] => fail :bad_demand
    ["power", "on"] => :power(true)
    ["power", "off"] => :power(false)
    ["power", ..] => fail :bad_power
    else => fail :unknown_command
  }
}
