// Running totals, so that a caller can see what happened between two polls.
import ./gas { Amount }

pub type Meter { pub readonly total: Int = 0 }
  claim @total >= 0

pub fn Meter.new() -> Meter {
  claim result.total == 0

  Meter {}
}

pub fn Meter.add(edit self, amount: Amount) {
  @total = @total.checked_add(amount) else panic("a meter lasts for millions of simulated years")
}

pub data Meters {
  made: Meter = Meter.new(),
  vented: Meter = Meter.new(),
  filled: Meter = Meter.new(),
  delivered: Meter = Meter.new(),
  unmet: Meter = Meter.new(),
}
