fn plant_at(seconds: Int) -> Plant {
  var plant = Plant.new()
  plant.advance(seconds)
  plant
}

test "a booking is made as the clock reaches it, and only then" {
  var plant = plant_at(10), timetable = Timetable.new()
  expect timetable.book(edit plant, each(When.at(15), When.after(5)), :power(false)) == 1
  timetable.play(edit plant, 4)
  expect plant.has_power
  timetable.play(edit plant, 1)
  expect not plant.has_power

  plant.set_power(true)
  for seconds in [0, 1, 2 * day] {
    timetable.play(edit plant, seconds)
    expect plant.has_power
  }
}

test "a daily booking is made on every day, from the present on" {
  (time, first) = each((99, day + 99), (101, 101), (0, day), (day - 1, day - 1))
  var plant = plant_at(100), timetable = Timetable.new()
  _ = timetable.book(edit plant, :daily(time), :demand(300))
  for due in [first, first + day] {
    timetable.play(edit plant, due - 1 - plant.seconds)
    expect plant.demand == 200
    timetable.play(edit plant, 1)
    expect plant.demand == 300
    plant.set_demand(200)
  }
}

test "a booking for the present is made at once, and the others for it aren't made again" {
  var plant = plant_at(day + 5), timetable = Timetable.new()
  _ = timetable.book(edit plant, :after(0), :power(false))
  plant.set_power(true)
  _ = timetable.book(edit plant, each(When.at(day + 5), When.after(0), When.daily(5)), :demand(1))
  expect plant.demand == 1 and plant.has_power
}

test "bookings for the same second are made in order of number" {
  var plant = Plant.new(), timetable = Timetable.new()
  _ = timetable.book(edit plant, :daily(60), :demand(1))
  _ = timetable.book(edit plant, :at(60), :demand(2))
  timetable.play(edit plant, 60)
  expect plant.demand == 2
}

test "a time is from the present to 365 days ahead, and a refusal uses no number" {
  var plant = plant_at(10), timetable = Timetable.new()
  expect timetable.book(edit plant, :at(9), :power(false)) fails :past_time
  expect timetable.book(edit plant, :at(31_536_011), :power(false)) fails :distant_time
  expect timetable.book(edit plant, :after(31_536_001), :power(false)) fails :distant_time
  expect timetable.book(edit plant, :at(31_536_010), :power(false)) == 1
  expect timetable.book(edit plant, :after(31_536_000), :power(false)) == 2
}

test "a booking that's refused for want of room isn't made, even if it's due" {
  var plant = Plant.new(), timetable = Timetable.new()
  for number in 1..=100 {
    expect timetable.book(edit plant, :at(0), :demand(200)) == number
  }

  expect timetable.book(edit plant, :at(0), :power(false)) fails :full_timetable
  expect plant.has_power
}
