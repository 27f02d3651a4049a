// The whole plant, and what callers can do to it.
import ./gas { Flow }

pub type Plant { pub readonly demand: Flow = 200, pub readonly has_power: Bool = true }

pub fn Plant.new() -> Plant { Plant {} }

pub fn Plant.set_demand(edit self, demand: Flow) { @demand = demand }

pub fn Plant.set_power(edit self, has_power: Bool) { @has_power = has_power }
