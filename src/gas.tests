test "a mixture's purity goes by how much there is of each gas" {
  weak = Gas { amount: 300, purity: 91 * percent }
  strong = Gas { amount: 100, purity: 99 * percent }
  expect weak.mixed_with(strong) == Gas { amount: 400, purity: 93 * percent }
}

test "a vessel that's used up takes on the purity of what's added" {
  var vessel = Vessel.full(100, 99 * percent)
  expect vessel.release(100) == Gas { amount: 100, purity: 99 * percent }
  vessel.add(Gas { amount: 30, purity: 92 * percent })
  expect vessel.gas == Gas { amount: 30, purity: 92 * percent } and vessel.room() == 70
}
