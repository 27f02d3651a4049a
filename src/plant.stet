// The whole plant, which moves on one second at a time.
import ./gas { Flow }
import ./generator { Generator }

pub type Plant {
  pub readonly seconds: Int = 0,
  pub readonly demand: Flow = 200,
  pub readonly has_power: Bool = true,
  pub readonly generator: Generator = Generator.new(),
}

pub fn Plant.new() -> Plant { Plant {} }

pub fn Plant.set_demand(edit self, demand: Flow) { @demand = demand }

pub fn Plant.set_power(edit self, has_power: Bool) { @has_power = has_power }

// Simulates one second.
fn Plant.step(edit self) {
  if @has_power { @generator.run(@demand) } else { @generator.stand() }
  @seconds += 1
}

pub fn Plant.advance(edit self, seconds: Int) {
  for _ in 0..seconds { @step() }
}
