// Purity ripples with each turn, so this is its mean over an hour, once it has settled.
fn settled_purity(flow: Flow) -> Int {
  var generator = Generator.new(), total = 0
  for _ in 0..1200 { generator.run(flow) }
  for _ in 0..3600 {
    generator.run(flow)
    total += generator.purity
  }

  total / 3600
}

fn count_swaps(flow: Flow, seconds: Int) -> Int {
  var generator = Generator.new(), swaps = 0
  for _ in 0..seconds {
    bed = generator.working_bed
    generator.run(flow)
    if generator.working_bed != bed { swaps += 1 }
  }

  swaps
}

test "purity falls as the flow rises" {
  flow = 25 * each(0..40)
  expect settled_purity(flow + 25) < settled_purity(flow)
}

test "the rated flow gives 93% oxygen" { expect settled_purity(rated_flow) / percent == 93 }

test "the beds swap more often as the flow rises, but at most twice a minute" {
  expect count_swaps(0, seconds: 3600) == 60
  expect count_swaps(250, seconds: 3600) == 80
  expect count_swaps(each(500, 10_000), seconds: 3600) == 120
}

test "a generator with no power goes stale, and recovers when it runs" {
  var generator = Generator.new()
  for _ in 0..3600 { generator.stand() }
  expect generator.purity / percent == 20 and generator.turn_elapsed == 0
  for _ in 0..600 { generator.run(200) }
  expect (generator.purity - settled_purity(200)).abs() < percent / 10
}

test "a drop in the flow doesn't spoil the gas, wherever in a turn it comes" {
  var generator = Generator.new()
  for _ in 0..1200 + each(0..30) { generator.run(rated_flow) }
  flow = each(0, 150, 300, 450)
  for _ in 0..300 {
    generator.run(flow)
    expect generator.purity >= 92 * percent
  }
}

test "a rise in the flow shortens the turn that's under way" {
  var generator = Generator.new()
  for _ in 0..40 { generator.run(0) }
  generator.run(250)
  expect generator.working_bed == :left and generator.turn_length == 45
  generator.run(500)
  expect generator.working_bed == :right
}
