// Gas, and the vessels that hold it. Everything is a whole number, so that a run repeats exactly.

pub const max_flow = 10_000

// Litres a minute.
pub type Flow = Int where 0 <= it <= max_flow

// Sixtieths of a litre, so a Flow is also the Amount that it moves in a second.
pub type Amount = Int where 0 <= it <= 1_000_000 * litre

// The share of a gas that's oxygen, in parts per billion.
pub type Purity = Int where 0 <= it <= 100 * percent

pub const litre = 60
pub const percent = 10_000_000
pub const air_purity: Purity = 209 * percent / 10
pub const purity_limit: Purity = 90 * percent

pub data Gas { amount: Amount, purity: Purity }

pub fn Gas.mixed_with(self, other: Gas) -> Gas {
  require @amount + other.amount <= 1_000_000 * litre
  claim result.amount == @amount + other.amount
  claim min(@purity, other.purity) <= result.purity <= max(@purity, other.purity)

  amount = @amount + other.amount
  if amount == 0 { return self }
  Gas { amount, purity: (@amount * @purity + other.amount * other.purity) / amount }
}

// The storage tank, or a bank of cylinders. The wards get gas only from these.
pub type Vessel { pub readonly capacity: Amount, pub readonly gas: Gas }
  where gas.amount <= capacity
  claim @gas.purity >= 90 * percent

pub fn Vessel.full(capacity: Amount, purity: Purity) -> Vessel {
  proved require purity >= 90 * percent

  Vessel { capacity, gas: Gas { amount: capacity, purity } }
}

pub fn Vessel.room(self) -> Amount { @capacity - @gas.amount }

// What the vessel reads, which leaves out any part of a litre.
pub fn Vessel.litres(self) -> Int { @gas.amount / litre }

// One that reads 0 may still hold a trace, which can be released. One that's used up has none.
pub fn Vessel.reads_zero(self) -> Bool { @litres() == 0 }
pub fn Vessel.is_used_up(self) -> Bool { @gas.amount == 0 }

pub fn Vessel.add(edit self, gas: Gas) {
  require gas.amount <= @room()

  // Weak gas may not go in, even if it's so little that the mixture would still pass.
  proved require gas.purity >= 90 * percent

  @gas = @gas.mixed_with(gas)
}

pub fn Vessel.release(edit self, amount: Amount) -> Gas {
  require amount <= @gas.amount

  @gas.amount -= amount
  Gas { amount, purity: @gas.purity }
}
