test "no time is lost, however often it's checked" (speed: Speed, gaps_ms: List<u16>) {
  var now = Clock.monotonic(), pace = Pace.new(speed, now), seconds = 0
  for gap in gaps_ms {
    now += Duration.from_ms(gap)
    seconds += pace.take_seconds(now, at_most: Int.max_value())
  }

  expect seconds == gaps_ms.sum(gap => Int(gap)) * speed / 1000
}

test "a long stall is made up in pieces" {
  start = Clock.monotonic()
  var pace = Pace.new(10, start)
  for expected in [100, 100, 50, 0] { expect pace.take_seconds(start + 25s, 100) == expected }
}
