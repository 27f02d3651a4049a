// These tests call the server directly, since a scene can't send 10,000 commands in a minute, or
// see the whole plant.
import net { fake_sender }
import ./reserve { Side }

// Returns the reply. Every request comes from the same caller.
fn Server.send(edit self, request: Str, now: MonotonicTime) -> Text {
  @reply_to(fake_sender([127, 0, 0, 1], 5000), request, now) else panic("that's a request")
}

// Returns the simulated time in the reply.
fn Server.ask(edit self, request: Str, now: MonotonicTime) -> Int {
  json.parse(@send(request, now)).at("status").at("seconds").int()
}

fn Server.send_commands(edit self, count: Int, now: MonotonicTime) {
  for id in 0..count { _ = @ask("#{id} advance 0", now) }
}

test "repeats of older commands don't push out one that's still within its minute" {
  start = Clock.monotonic()
  var server = Server.new(0, start)
  server.send_commands(9999, start)
  expect server.ask("#x advance 60", start + 30s) == 60
  server.send_commands(9999, start + 31s)
  _ = server.ask("#y advance 0", start + 61s)
  expect server.ask("#x advance 60", start + 62s) == 60
}

test "a request with an empty id isn't remembered" {
  now = Clock.monotonic()
  var server = Server.new(0, now)
  _ = server.send("# power off", now)
  expect server.replies.size() == 0
}

test "a command that's obeyed again after its minute is remembered as the newest" {
  start = Clock.monotonic()
  var server = Server.new(0, start)
  expect server.ask("#x advance 60", start) == 60
  server.send_commands(9999, start + 30s)
  expect server.ask("#x advance 60", start + 60s) == 120
  _ = server.ask("#y advance 0", start + 61s)
  expect server.ask("#x advance 60", start + 62s) == 120
}

test "a poll isn't remembered" {
  now = Clock.monotonic()
  var server = Server.new(0, now)
  _ = server.send(each("#1 status", "#1 timetable"), now)
  expect server.replies.size() == 0
}

// Times are few, and close to midnight, so that bookings often share a second.
type Few = Int where 0 <= it <= 4
type Act = demand(u8) | power(Bool) | replace(Side) | duty(Side)

type Step =
  | by_hand(Act)
  | at(Few, Act)
  | after(Few, Act)
  | daily(Few, is_late: Bool, Act)
  | advance(Few)
  | wait(Few)
  | stall_until_late
  | cancel(Few)
  | cancel_all
  | rewind
  | reset

fn Act.words(self) -> Text {
  match self {
    :demand(size) => "demand {39 * Int(size)}"
    :power(is_on) => if is_on { "power on" } else { "power off" }
    :replace(side) => "replace {side.name}"
    :duty(side) => "duty {side.name}"
  }
}

// A plain model: an officer with a list of reminders, who looks at it every second, sends what's
// due by hand and then crosses it off or moves it on a day. Each reminder has a tally of the
// times that its bank was empty.
type Reminder { number: Int, act: Act, at: Int, is_daily: Bool, next: Int?, skipped: Int = 0 }
type Officer { plant: Plant = Plant.new(), reminders: List<Reminder> = [], count: Int = 0 }

fn send_by_hand(edit plant: Plant, act: Act) {
  match act {
    :demand(size) => plant.set_demand(39 * Int(size))
    :power(is_on) => plant.set_power(is_on)
    :replace(side) => plant.replace_bank(side)
    :duty(side) => if plant.reserve.bank(side).amount() >= 60 { expect plant.put_on_duty(side) }
  }
}

fn Officer.send_due(edit self) {
  for edit reminder in @reminders {
    if reminder.next != @plant.seconds { continue }
    send_by_hand(edit @plant, reminder.act)
    if reminder.act is :duty(side) and @plant.reserve.duty != side { reminder.skipped += 1 }
    reminder.next = if reminder.is_daily { @plant.seconds + 86_400 } else { none }
  }
}

fn Officer.wait(edit self, seconds: Int) {
  for _ in 0..seconds {
    @plant.advance(1)
    @send_due()
  }
}

fn Officer.note(edit self, act: Act, at: Int, is_daily: Bool) {
  var next = at
  while is_daily and next < @plant.seconds { next += 86_400 }
  if next < @plant.seconds or @reminders.size == 100 { return }
  @count += 1
  @reminders.push(Reminder { number: @count, act, at, is_daily, next })
}

// Takes the step by hand, and returns the request for it. Time that passes by itself is added to
// the clock.
fn Officer.follow(edit self, step: Step, edit clock: MonotonicTime) -> Text {
  now = @plant.seconds
  match step {
    :by_hand(act) => {
      send_by_hand(edit @plant, act)
      act.words()
    }
    :at(time, act) => {
      @note(act, at: time, is_daily: false)
      "at {time} {act.words()}"
    }
    :after(delay, act) => {
      @note(act, at: now + delay, is_daily: false)
      "after {delay} {act.words()}"
    }
    :daily(few, is_late, act) => {
      time = if is_late { 86_399 - few } else { few }
      @note(act, at: time, is_daily: true)
      "daily {time} {act.words()}"
    }
    :advance(seconds) => {
      @wait(seconds)
      "advance {seconds}"
    }
    :wait(seconds) => @idle(seconds, edit clock)
    :stall_until_late => @idle((86_397 - now).floor_mod(86_400), edit clock)
    :cancel(number) => {
      @reminders.retain(reminder => reminder.number != number)
      "cancel {number}"
    }
    :cancel_all => {
      @reminders.clear()
      "cancel all"
    }
    :rewind => {
      @plant = Plant.new()
      for edit reminder in @reminders {
        reminder.next = reminder.at
        reminder.skipped = 0
      }

      "rewind"
    }
    :reset => {
      self = Officer {}
      "reset"
    }
  }
}

fn Officer.idle(edit self, seconds: Int, edit clock: MonotonicTime) -> Text {
  @wait(seconds)
  clock += Duration.from_seconds(seconds)
  "status"
}

fn Reminder.listed(self) -> ListedBooking {
  ListedBooking {
    number: @number,
    change: @act.words(),
    at: @at,
    is_daily: @is_daily,
    next: @next,
    skipped: @skipped,
  }
}

fn expect_same_as_by_hand(steps: [Step]) {
  var clock = Clock.monotonic(), server = Server.new(1, clock), officer = Officer {}
  for step in steps {
    request = officer.follow(step, edit clock)
    officer.send_due()
    expect server.catch_up(clock)
    _ = server.send(request, clock)
    expect server.simulation.plant == officer.plant

    expect json.decode<Reply>(server.send("timetable", clock)).timetable
      == officer.reminders.map(reminder => reminder.listed())
  }
}

test "the plant is just as if each booked change had been sent by hand" (steps: List<Step>) {
  expect_same_as_by_hand(steps)
}

// Few drawn runs would empty a bank by themselves. This one empties both, and has a changeover to
// each booked for the next midnight.
test "each booking that falls due is made or counted, with the banks empty" (steps: List<Step>) {
  start: List<Step> = [
    :at(0, :demand(255)),
    :at(0, :power(false)),
    :daily(0, false, :duty(:a)),
    :daily(1, false, :duty(:b)),
    :stall_until_late,
  ]

  expect_same_as_by_hand(start + steps)
}
