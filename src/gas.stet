// Amounts of gas, and the units that the simulation counts in.

pub const max_flow = 10_000

// Litres a minute.
pub type Flow = Int where 0 <= it <= max_flow
