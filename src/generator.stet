// Two filter beds that take turns separating oxygen from air.
//
// The working bed traps nitrogen from the air that passes through it, and lets more of it by as it
// fills. Meanwhile the resting bed blows its nitrogen off. The controller shortens the turns as the
// flow rises, but a bed needs time to rest, so past the rated flow the beds just run dirtier.
part proving/generator_bounds

import ./gas { Flow, Purity, air_purity, percent }

pub const rated_flow: Flow = 500

const best_purity: Purity = 956 * percent / 10  // The beds can't remove argon.
const longest_turn = 60
const shortest_turn = 30
pub const bed_capacity = 37_000

// Each second closes one part in this many of the gap to where a value is heading.
const purge_lag = 16
const outlet_lag = 60
const stale_lag = 300

// The nitrogen in a bed, counted as the gas that was made in trapping it.
pub type Load = Int where 0 <= it <= bed_capacity

pub type Seconds = Int where 0 <= it <= longest_turn
pub type TurnLength = Int where shortest_turn <= it <= longest_turn
pub type Bed = left | right

pub type Generator {
  pub readonly working_bed: Bed = :left,
  pub readonly working_load: Load = 0,
  pub readonly resting_load: Load = 0,
  pub readonly turn_elapsed: Seconds = 0,
  pub readonly turn_length: TurnLength = longest_turn,
  pub readonly purity: Purity = best_purity,  // at the outlet, where the analyser reads it
}

pub fn Generator.new() -> Generator { Generator {} }

fn turn_length_at(flow: Flow) -> TurnLength {
  longest_turn - (longest_turn - shortest_turn) * min(flow, rated_flow) / rated_flow
}

// A clean bed gives the best purity, and a saturated one passes plain air.
fn bed_purity(load: Load) -> Purity {
  thousandths = load * 1000 / bed_capacity
  best_purity - (best_purity - air_purity) * thousandths * thousandths * thousandths / 1_000_000_000
}

fn drift(from: Purity, toward: Purity, lag: Int) -> Purity {
  require 1 <= lag <= 1000

  (from * (lag - 1) + toward) / lag
}

// Makes gas at this flow for one second.
pub fn Generator.run(edit self, flow: Flow) {
  // No bed is put back to work before it has had its rest.
  claim if @working_bed != old @working_bed { old @turn_elapsed + 1 >= 30 }

  // No bed works for more than a minute.
  claim @turn_elapsed == if @working_bed == old @working_bed { old @turn_elapsed + 1 } else { 0 }
  claim @turn_elapsed < 60

  // A turn that has begun is never lengthened.
  claim if old @turn_elapsed > 0 { @turn_length <= old @turn_length }

  // Up to 630 L/min, the beds keep up.
  claim if flow <= 630 and (old self).has_bounded_loads() { @has_bounded_loads() }
  claim if flow <= 630 and (old self).has_bounded_loads() and (old self).has_bounded_purity() {
    @has_bounded_purity()
  }

  @working_load = min(@working_load + flow, bed_capacity)
  @resting_load = @resting_load * (purge_lag - 1) / purge_lag
  @purity = drift(@purity, toward: bed_purity(@working_load), lag: outlet_lag)

  // A turn can be cut short but never extended, since the bed may already be nearly spent.
  due = turn_length_at(flow)
  @turn_length = if @turn_elapsed == 0 { due } else { min(@turn_length, due) }
  if @turn_elapsed + 1 < @turn_length { @turn_elapsed += 1 } else { @swap_beds() }
}

fn Generator.swap_beds(edit self) {
  @working_bed = if @working_bed == :left { :right } else { :left }
  swap(edit @working_load, edit @resting_load)
  @turn_elapsed = 0
}

// Stands for one second with no power. The beds lose pressure, and air seeps in.
pub fn Generator.stand(edit self) { @purity = drift(@purity, toward: air_purity, lag: stale_lag) }
