// Two banks of cylinders. One is on duty, and the other stands by.
//
// A bank with under a litre reads 0, and that's all that "empty" means, here and in the replies. It
// may still hold a trace, which the wards can draw. Once that has gone too, it's "used up".
import ./gas { Amount, Flow, Gas, Purity, Vessel, litre, percent }

// A bank is twenty cylinders of 40 litres, so each kPa of pressure is 8 litres of gas.
pub const bank_gas_per_kpa = 8 * litre
pub const bank_capacity: Amount = 15_000 * bank_gas_per_kpa

const bought_purity: Purity = 995 * percent / 10

pub type Side = a | b

fn Side.other(self) -> Side {
  if self == :a { :b } else { :a }
}

pub type Bank { pub readonly cylinders: Vessel, pub readonly is_flagged: Bool }
  where cylinders.capacity == bank_capacity
  // An empty bank is always flagged, and a full one never is.
  claim if @cylinders.gas.amount < litre { @is_flagged }
  claim if @cylinders.gas.amount == bank_capacity { not @is_flagged }

fn Bank.bought() -> Bank {
  Bank { cylinders: Vessel.full(bank_capacity, bought_purity), is_flagged: false }
}

pub fn Bank.amount(self) -> Amount { @cylinders.gas.amount }

pub fn Bank.litres(self) -> Int { @cylinders.litres() }

// Gives as much as it can of what's wanted.
fn Bank.draw(edit self, wanted: Flow) -> Gas {
  drawn = @cylinders.release(min(wanted, @amount()))
  if @cylinders.reads_zero() { @is_flagged = true }
  drawn
}

// Takes as much as it has room for, and returns the rest.
fn Bank.fill(edit self, gas: Gas) -> Gas {
  proved require gas.purity >= 90 * percent

  taken = min(gas.amount, @cylinders.room())
  @cylinders.add(Gas { ..gas, amount: taken })
  if @cylinders.room() == 0 { @is_flagged = false }
  Gas { ..gas, amount: gas.amount - taken }
}

// A flag goes up only on an empty bank, and comes down only on a full one.
pub spec fn keeps_flag(was: Bank, now: Bank) -> Bool {
  held = now.cylinders.gas.amount
  now.is_flagged == was.is_flagged or if now.is_flagged { held < 60 } else { held == bank_capacity }
}

pub type Reserve {
  pub readonly a: Bank = Bank.bought(),
  pub readonly b: Bank = Bank.bought(),
  pub readonly duty: Side = :a,
}
  // The reserve changes banks only when the other holds gas, and a trace doesn't count.
  claim every method {
    if @duty != old @duty { (old self).bank(@duty).amount() >= litre }
  }

  // It doesn't change banks by itself until the one on duty is used up.
  claim every method except [put_on_duty] {
    if @duty != old @duty { @bank(old @duty).amount() == 0 }
  }

  // An empty bank stays flagged until it's replaced or refilled.
  claim every method { keeps_flag(old @a, @a) and keeps_flag(old @b, @b) }

pub fn Reserve.new() -> Reserve { Reserve {} }

pub fn Reserve.bank(self, side: Side) -> Bank {
  if side == :a { @a } else { @b }
}

pub spec fn Reserve.standby(self) -> Bank {
  if @duty == :a { @b } else { @a }
}

pub fn Reserve.total(self) -> Amount { @a.amount() + @b.amount() }

pub fn Reserve.room(self) -> Amount { 2 * bank_capacity - @total() }

// The code and its claims both use these readings, so a slip in one would otherwise change both.
pub proof fn readings_are_true(reserve: Reserve) {
  claim reserve.bank(:a).amount() == reserve.a.cylinders.gas.amount
  claim reserve.bank(:b).amount() == reserve.b.cylinders.gas.amount
  claim reserve.total() == reserve.a.cylinders.gas.amount + reserve.b.cylinders.gas.amount
  claim reserve.total() + reserve.room() == 240_000 * 60
}

fn Reserve.draw_from(edit self, side: Side, wanted: Flow) -> Gas {
  if side == :a { @a.draw(wanted) } else { @b.draw(wanted) }
}

// Changes banks partway through the second if it has to, so that the wards see no gap.
pub fn Reserve.draw(edit self, wanted: Flow) -> Gas {
  claim result.amount == min(wanted, (old self).total())
  claim @total() == (old self).total() - result.amount
  claim result.purity >= 90 * percent

  // The standby bank is left alone until the wards need more than the one on duty holds.
  // Then it takes over, unless it's empty.
  claim if wanted <= (old self).bank(old @duty).amount() {
    @duty == old @duty and @standby() == (old self).standby()
  } else {
    (@duty != old @duty) == ((old self).standby().amount() >= litre)
  }

  drawn = @draw_from(@duty, wanted)
  other = @duty.other()
  if drawn.amount == wanted or @bank(other).cylinders.is_used_up() { return drawn }

  // A bank that was taken off duty with just a trace gives that up without going back on duty.
  if not @bank(other).cylinders.reads_zero() { @duty = other }
  drawn.mixed_with(@draw_from(other, wanted - drawn.amount))
}

// Whether the bank on this side is on duty, and no gas has moved.
pub spec fn was_put_on_duty(side: Side, was: Reserve, now: Reserve) -> Bool {
  now.duty == side and now.a == was.a and now.b == was.b
}

// Returns false, and changes nothing, if that would mean changing to an empty bank.
pub fn Reserve.put_on_duty(edit self, side: Side) -> Bool {
  claim result == (side == old @duty or (old self).bank(side).amount() >= litre)
  claim if result { was_put_on_duty(side, old self, self) } else { self == old self }

  if side != @duty and @bank(side).cylinders.reads_zero() { return false }
  @duty = side
  true
}

// The standby bank is filled first, so that it's ready to take over.
pub fn Reserve.fill(edit self, gas: Gas) {
  require gas.amount <= @room()
  proved require gas.purity >= 90 * percent
  claim @total() == (old self).total() + gas.amount
  claim @duty == old @duty
  claim @standby().amount() == min((old self).standby().amount() + gas.amount, bank_capacity)

  _ = if @duty == :a { @a.fill(@b.fill(gas)) } else { @b.fill(@a.fill(gas)) }
}

// A bank from the supplier has 120,000 litres of 99.5% oxygen.
pub spec fn is_fresh(bank: Bank) -> Bool {
  bank.cylinders.gas == Gas { amount: 120_000 * 60, purity: 995_000_000 } and not bank.is_flagged
}

// Whether the bank on this side has been replaced, and nothing else has changed.
pub spec fn was_replaced(side: Side, was: Reserve, now: Reserve) -> Bool {
  now.duty == was.duty and match side {
    :a => is_fresh(now.a) and now.b == was.b
    :b => is_fresh(now.b) and now.a == was.a
  }
}

// Swaps a bank for a full one from the supplier.
pub fn Reserve.replace(edit self, side: Side) {
  claim was_replaced(side, old self, self)

  if side == :a { @a = Bank.bought() } else { @b = Bank.bought() }
}

// Returns how long the cylinders alone would meet this demand, in hundredths of an hour, or none if
// there's no demand.
pub fn Reserve.hundredths_of_hours(self, demand: Flow) -> Int? {
  claim (result is none) == (demand == 0)

  // It never promises a second that the gas doesn't cover, and is short by under 36 seconds.
  claim if result is some(n) { demand * 36 * n <= @total() < demand * 36 * (n + 1) }

  if demand == 0 { return none }
  seconds = @total() / demand
  seconds * 100 / 3600
}
