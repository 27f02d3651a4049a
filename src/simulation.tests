// The claims about the hours and the vent stop at a rise or a cut, so they'd say less if one were
// seen too soon.
test "a booked rise or cut counts only in the advance that reaches it" {
  var simulation = Simulation.new()
  for command in [Command.book(:at(10), :demand(631)), Command.book(:daily(20), :power(false))] {
    expect not simulation.would_exceed(command, 630) and not simulation.would_cut_power(command)
    _ = simulation.obey(command)
  }

  expect not simulation.would_exceed(:advance(9), 630)
    and simulation.would_exceed(:advance(10), 630)
  expect not simulation.would_exceed(:advance(10), 631)
    and not simulation.would_exceed(:rewind, 630)
  expect not simulation.would_cut_power(:advance(19)) and simulation.would_cut_power(:advance(20))

  simulation.advance(20)
  expect not simulation.would_exceed(:advance(86_400), 630)
  expect not simulation.would_cut_power(:advance(86_399))
}
