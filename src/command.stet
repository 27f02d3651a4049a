// Reads the requests that callers send, such as `demand 450` or `#17 advance 60`.
import ./change { Change }
import ./gas { Flow, max_flow }
import ./reserve { Side }
import ./timetable { GivenTime, TimeOfDay, When }

// Other callers wait while the plant is advanced, so one request can't ask for more than a week.
pub const max_advance = 7 * 24 * 3600

pub type Advance = Int where 0 <= it <= max_advance

pub type Command =
  | status
  | change(Change)
  | advance(Advance)
  | reset
  | book(When, Change)
  | timetable
  | cancel(Size)
  | cancel_all
  | rewind

// Whether it only asks how things stand.
pub fn Command.is_poll(self) -> Bool { self is :status | :timetable }

const plant_commands = "status, demand, power, replace, duty, advance, reset"
const timetable_commands = "at, after, daily, timetable, cancel and rewind"
const bookable_changes = "demand 0 to {max_flow}, power on or off, replace a or b, or duty a or b"

// What's wrong with how a request is written. That depends only on its words, so the server has no
// need to remember one of these for a repeat.
pub table BadRequest | message: Str {
  missing_id         | "an id is missing after the #"
  unknown_command    | "the commands are {plant_commands}, {timetable_commands}"
  bad_status         | "status takes nothing after it"
  bad_demand         | "demand takes a whole number of litres a minute, from 0 to {max_flow}"
  bad_power          | "power takes on or off"
  bad_replace        | "replace takes a or b"
  bad_duty           | "duty takes a or b"
  bad_advance        | "advance takes a whole number of seconds, from 0 to {max_advance}"
  bad_reset          | "reset takes nothing after it"
  bad_time           | "a time is whole seconds, or hours and minutes as in 7:05"
  bad_time_of_day    | "a daily time is under 24:00"
  bad_change         | "the change to book is {bookable_changes}"
  bad_timetable      | "timetable takes nothing after it"
  bad_cancel         | "cancel takes a booking's number, or all"
  bad_rewind         | "rewind takes nothing after it"
}

spec fn asks_for_change(words: [Str], change: Change) -> Bool {
  match change {
    :demand(flow) => words is ["demand", number] and number.parse_digits(10) == flow
    :power(true) => words is ["power", "on"]
    :power(false) => words is ["power", "off"]
    :replace(:a) => words is ["replace", "a"]
    :replace(:b) => words is ["replace", "b"]
    :duty(:a) => words is ["duty", "a"]
    :duty(:b) => words is ["duty", "b"]
  }
}

// The seconds in a time that's well written. A number that's too large for a Size is read as the
// largest, which is still too distant.
spec fn time_given(word: Str) -> Int? {
  (first, rest) = word.cut(':')
  count = try first.parse_size_clamped()
  digits = rest else return count
  minutes = try digits.parse_digits(10)
  if digits.size == 2 and minutes <= 59 { count * 3600 + minutes * 60 } else { none }
}

spec fn gives_when(verb: Str, word: Str, when: When) -> Bool {
  match when {
    :at(time) => verb == "at" and time_given(word) == time
    :after(delay) => verb == "after" and time_given(word) == delay
    :daily(time) => verb == "daily" and time_given(word) == time
  }
}

// The first fault in how a booking is written. A time that's past or too distant isn't one.
spec fn first_fault(verb: Str, time: Str, words: [Str]) -> BadRequest? {
  seconds = time_given(time) else return :bad_time
  if verb == "daily" and seconds >= 86_400 { return :bad_time_of_day }
  if any change: Change { asks_for_change(words, change) } { none } else { :bad_change }
}

// Whether these words are how README.md says to ask for this command.
spec fn asks_for(words: [Str], command: Command) -> Bool {
  match command {
    :status => words is ["status"]
    :change(change) => asks_for_change(words, change)
    :advance(seconds) => words is ["advance", number] and number.parse_digits(10) == seconds
    :reset => words is ["reset"]
    :book(when, change) => words.size >= 2
      and gives_when(words[0], words[1], when)
      and asks_for_change(words[2..], change)
    :timetable => words is ["timetable"]
    :cancel(number) => words is ["cancel", digits] and digits.parse_size_clamped() == number
    :cancel_all => words is ["cancel", "all"]
    :rewind => words is ["rewind"]
  }
}

fn parse_change(words: [Str]) -> Change? {
  match words {
    ["demand", number] => :demand(try Flow.of(try number.parse_digits(10)))
    ["power", "on"] => :power(true)
    ["power", "off"] => :power(false)
    ["replace", name] => :replace(try Side.from_name(name))
    ["duty", name] => :duty(try Side.from_name(name))
    else => none
  }
}

// Reads whole seconds, or hours and minutes. Whether that's too distant is for the timetable to
// say.
fn parse_time(word: Str) -> GivenTime fails BadRequest {
  (first, rest) = word.cut(':')
  count = first.parse_size_clamped() else fail :bad_time
  digits = rest else return count
  minutes = digits.parse_digits(10) else fail :bad_time
  if digits.size != 2 or minutes > 59 { fail :bad_time }
  i128(count) * 3600 + minutes * 60
}

fn parse_time_of_day(word: Str) -> TimeOfDay fails BadRequest {
  TimeOfDay.of(parse_time(word)) else fail :bad_time_of_day
}

fn parse_booking(when: When, words: [Str]) -> Command fails BadRequest {
  :book(when, parse_change(words) else fail :bad_change)
}

fn parse(words: [Str]) -> Command fails BadRequest {
  if parse_change(words) is some(change) { return :change(change) }
  match words {
    ["status"] => :status
    ["status", ..] => fail :bad_status
    ["demand", ..] => fail :bad_demand
    ["power", ..] => fail :bad_power
    ["replace", ..] => fail :bad_replace
    ["duty", ..] => fail :bad_duty
    ["advance", number] if number.parse_digits(10) is some(n) and Advance.of(n) is some(seconds) =>
      :advance(seconds)
    ["advance", ..] => fail :bad_advance
    ["reset"] => :reset
    ["reset", ..] => fail :bad_reset
    ["at", time, ..] => parse_booking(:at(parse_time(time)), words[2..])
    ["after", time, ..] => parse_booking(:after(parse_time(time)), words[2..])
    ["daily", time, ..] => parse_booking(:daily(parse_time_of_day(time)), words[2..])
    ["at"] | ["after"] | ["daily"] => fail :bad_time
    ["timetable"] => :timetable
    ["timetable", ..] => fail :bad_timetable
    ["cancel", "all"] => :cancel_all
    ["cancel", digits] if digits.parse_size_clamped() is some(number) => :cancel(number)
    ["cancel", ..] => fail :bad_cancel
    ["rewind"] => :rewind
    ["rewind", ..] => fail :bad_rewind
    else => fail :unknown_command
  }
}

// The caller chooses the id, and the reply carries it back.
pub type Request { pub readonly id: Text?, words: List<Str> }

// Returns none for a datagram that isn't a request. A reply never looks like one, so two servers
// can't be made to answer each other forever.
pub fn Request.read(datagram: [u8]) -> Request? fails BadRequest {
  // A # by itself looks like a line that's been commented out, so what follows it is never obeyed.
  claim if datagram.utf8() is some(text) and text.word_list() is ["#", ..] {
    fails why and why == :missing_id
  } else {
    succeeds
  }

  words = (try datagram.utf8()).words().list()
  first = try words.first()
  if first == "#" { fail :missing_id }
  if first.strip_prefix("#") is some(id) { return Request { id, words: words[1..] } }
  if (try first.get(0)).is_letter() { Request { id: none, words } } else { none }
}

pub fn Request.command(self) -> Command fails BadRequest {
  // No request is taken for another, and no valid one is refused.
  claim if succeeds { asks_for(@words, result) }
  claim every command: Command {
    if asks_for(@words, command) { succeeds }
  }

  // A booking is told of the first fault in how it's written, however large its time is.
  claim if @words is ["at" | "after" | "daily", time, ..] {
    if first_fault(@words[0], time, @words[2..]) is some(fault) {
      fails why and why == fault
    } else {
      succeeds
    }
  }

  parse(@words)
}
