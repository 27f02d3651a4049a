// How dirty the beds can get, and how weak their gas, while the flow never goes over 630 L/min.
// This is step 1 of the argument in vent.stet.
//
// The purity ripples with each turn, and at 630 L/min it dips to 90.05%. So one bound won't do, and
// there's one for each second of a turn. The build works them out by following the worst turn.
part of generator

// A turn begins no worse than this, and the proof shows that the next one does too.
const first_load = 3190
const first_purity: Purity = 9002 * percent / 100

// The highest flow that there can have been in a turn of this length.
fn top_flow(length: TurnLength) -> Flow {
  if length == shortest_turn { 630 } else { ((61 - length) * rated_flow - 1) / 30 }
}

fn resting_bounds() -> [Load; 60] {
  var bounds: [Load; 60] = [first_load + 630 * shortest_turn; 60]
  for second in 1..60 {
    bounds[second] = bounds[second - 1] * (purge_lag - 1) / purge_lag
  }

  bounds
}

// These hold for any turn that's at least this long.
fn purity_bounds(length: TurnLength) -> [Purity; 60] {
  var bounds: [Purity; 60] = [first_purity; 60]
  for second in 1..60 {
    load = first_load + second * top_flow(max(length, second + 1))
    bounds[second] = drift(bounds[second - 1], toward: bed_purity(load), lag: outlet_lag)
  }

  bounds
}

const most_resting_load = resting_bounds()
const short_turn_purity = purity_bounds(shortest_turn)
const long_turn_purity = purity_bounds(shortest_turn + 1)

pub spec fn Generator.has_bounded_loads(self) -> Bool {
  @turn_elapsed < @turn_length
    and @working_load <= first_load + @turn_elapsed * top_flow(@turn_length)
    and @resting_load <= most_resting_load[@turn_elapsed]
}

pub spec fn Generator.has_bounded_purity(self) -> Bool {
  least = if @turn_length == shortest_turn { short_turn_purity } else { long_turn_purity }
  @turn_elapsed < @turn_length and @purity >= least[@turn_elapsed]
}
