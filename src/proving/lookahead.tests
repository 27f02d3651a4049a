// The claims about the hours and the vent stop at a rise or a cut, so they'd say less if one were
// seen too soon.
test "a booked rise or cut counts only in the advance that reaches it" {
  var simulation = Simulation.new()
  for command in [Command.book(:at(10), :demand(631)), Command.book(:daily(20), :power(false))] {
    expect not would_exceed(simulation, command, 630) and not would_cut_power(simulation, command)
    _ = simulation.obey(command)
  }

  expect not would_exceed(simulation, :advance(9), 630)
    and would_exceed(simulation, :advance(10), 630)
  expect not would_exceed(simulation, :advance(10), 631)
    and not would_exceed(simulation, :rewind, 630)
  expect not would_cut_power(simulation, :advance(19)) and would_cut_power(simulation, :advance(20))

  simulation.advance(20)
  expect not would_exceed(simulation, :advance(86_400), 630)
  expect not would_cut_power(simulation, :advance(86_399))
}
