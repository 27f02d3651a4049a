fn Reserve.drain(edit self, amount: Int) {
  for _ in 0..amount / 10_000 { _ = @draw(10_000) }
  _ = @draw(amount % 10_000)
}

test "the standby bank takes over with no gap" {
  var reserve = Reserve.new()
  reserve.drain(bank_capacity - 60)
  expect reserve.duty == :a and not reserve.a.is_flagged
  expect reserve.draw(30).amount == 30
  expect reserve.duty == :a and reserve.a.is_flagged
  expect reserve.draw(100).amount == 100
  expect reserve.duty == :b and reserve.a.is_flagged and reserve.b.amount() == bank_capacity - 70
}

test "a bank that has just been used up stays on duty until more gas is wanted" {
  var reserve = Reserve.new()
  reserve.drain(bank_capacity)
  expect reserve.duty == :a and reserve.a.is_flagged
  expect reserve.draw(1).amount == 1 and reserve.duty == :b
}

test "a bank can be replaced while it's on duty and holds gas" {
  var reserve = Reserve.new()
  reserve.drain(bank_capacity + 500)
  reserve.replace(:b)
  expect reserve.duty == :b and reserve.b.amount() == bank_capacity and reserve.a.is_flagged
}

test "the reserve doesn't change to an empty bank" {
  var reserve = Reserve.new()
  reserve.drain(2 * bank_capacity - 30)
  expect reserve.draw(100).amount == 30 and reserve.duty == :b
  expect reserve.draw(100).amount == 0 and reserve.duty == :b
  expect reserve.a.is_flagged and reserve.b.is_flagged
}

test "replacing a bank clears only its own flag, and it's used when gas is next wanted" {
  var reserve = Reserve.new()
  reserve.drain(2 * bank_capacity)
  reserve.replace(:a)
  expect not reserve.a.is_flagged and reserve.b.is_flagged and reserve.duty == :b
  expect reserve.draw(100).amount == 100 and reserve.duty == :a
}

test "the standby bank is filled first, and stays flagged until it's full" {
  var reserve = Reserve.new()
  reserve.drain(bank_capacity + 500)
  reserve.fill(Gas { amount: bank_capacity - 1, purity: 93 * percent })
  expect reserve.a.is_flagged and reserve.b.amount() == bank_capacity - 500
  reserve.fill(Gas { amount: 101, purity: 93 * percent })
  expect not reserve.a.is_flagged and reserve.b.amount() == bank_capacity - 400
}

test "a partly filled bank is used if it's needed, and keeps its flag" {
  var reserve = Reserve.new()
  reserve.drain(2 * bank_capacity)
  reserve.fill(Gas { amount: 500, purity: 93 * percent })
  expect reserve.draw(100) == Gas { amount: 100, purity: 93 * percent }
  expect reserve.duty == :a and reserve.a.is_flagged
}

test "a chosen bank is drawn on until it's used up, and the other then takes over with no gap" {
  var reserve = Reserve.new()
  expect reserve.put_on_duty(:b)
  reserve.drain(bank_capacity - 30)
  expect reserve.duty == :b and reserve.a.amount() == bank_capacity
  expect reserve.draw(100).amount == 100 and reserve.duty == :a
}

test "a bank can be chosen if it holds a litre, even while it's flagged" {
  (amount, is_chosen) = each((0, false), (59, false), (60, true))
  var reserve = Reserve.new()
  reserve.drain(bank_capacity + 1)
  reserve.fill(Gas { amount, purity: 93 * percent })
  was = copy reserve
  expect reserve.put_on_duty(:a) == is_chosen and (reserve.duty == :a) == is_chosen
  expect reserve.a.is_flagged and reserve.a == was.a and reserve.b == was.b
}

test "the bank that's on duty can be named even if it's empty" {
  var reserve = Reserve.new()
  reserve.drain(each(0, bank_capacity - 1, bank_capacity, 2 * bank_capacity))
  was = copy reserve
  expect reserve.put_on_duty(was.duty) and reserve == was
}

test "the wards get a trace that's left on standby, and the reserve doesn't change banks for it" {
  var reserve = Reserve.new()
  reserve.drain(bank_capacity - 59)
  expect reserve.put_on_duty(:b)
  reserve.drain(bank_capacity - 10)
  expect reserve.a.amount() == 59
  expect reserve.draw(40).amount == 40 and reserve.duty == :b
  expect reserve.draw(40).amount == 29 and reserve.duty == :b
}

test "240,000 litres last 20 hours at 200 a minute" {
  expect Reserve.new().hundredths_of_hours(200) == 2000
  expect Reserve.new().hundredths_of_hours(600) == 666
  expect Reserve.new().hundredths_of_hours(0) is none
}
