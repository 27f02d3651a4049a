// Flows and purities of gas. They're whole numbers, so that a run repeats exactly.

pub const max_flow = 10_000

// Litres a minute.
pub type Flow = Int where 0 <= it <= max_flow

// The share of a gas that's oxygen, in parts per billion.
pub type Purity = Int where 0 <= it <= 100 * percent

pub const percent = 10_000_000
pub const air_purity: Purity = 209 * percent / 10
