// Slides the two curves together. The hot curve starts at no heat, and the cold one starts to its
// right, by the heat that's left for outside cooling.
part proofs/slide

import ./curve { Curve, heat_below }
import ./flows { Flow, total_heat }
import ./units { Degrees, Gap, Heat, coldest, hottest, is_in_reach }

pub data Balance { recovered: Heat, heating: Heat, cooling: Heat }

pub spec fn adds_up(balance: Balance, hot: [Flow], cold: [Flow]) -> Bool {
  balance.recovered.units + balance.heating.units == total_heat(cold)
    and balance.recovered.units + balance.cooling.units == total_heat(hot)
    and balance.recovered >= 0
    and balance.heating >= 0
    and balance.cooling >= 0
}

// Heat given below `t + gap` can only warm flows that are below `t`. This is what they can't take.
pub spec fn surplus(hot: [Flow], cold: [Flow], gap: Gap, t: Int) -> Int {
  heat_below(hot, t + gap.units) - heat_below(cold, t)
}

// The hot curve gets to `t + gap` no later than the cold one gets to `t`, whatever `t` is.
pub spec fn keeps_gap(hot: [Flow], cold: [Flow], gap: Gap, cooling: Heat) -> Bool {
  every t: Degrees { surplus(hot, cold, gap, t.units) <= cooling.units }
}

// Sliding any further would break the gap somewhere.
pub spec fn is_tight(hot: [Flow], cold: [Flow], gap: Gap, cooling: Heat) -> Bool {
  any t: Degrees { surplus(hot, cold, gap, t.units) == cooling.units }
}

pub fn slide(hot: Curve, cold: Curve, gap: Gap) -> Balance {
  claim never panics
  claim terminates
  claim adds_up(result, hot.flows, cold.flows)
  claim keeps_gap(hot.flows, cold.flows, gap, result.cooling)
  claim is_tight(hot.flows, cold.flows, gap, result.cooling)

  temperatures = bends(hot, cold, gap)
  worst = temperatures.max_by(t => surplus_at(hot, cold, gap, t)) else panic("a curve has corners")
  cooling = surplus_at(hot, cold, gap, worst)
  proof {
    prove every t: Degrees {
      surplus(hot.flows, cold.flows, gap, t.units) <= cooling.units
    } by {
      peaks_at_a_bend(hot.flows, cold.flows, gap, temperatures, cooling.units, t.units)
    }

    limits_of_cooling(hot.flows, cold.flows, gap, cooling, worst.units)
  }

  recovered = hot.total() - cooling
  Balance { recovered, heating: cold.total() - recovered, cooling }
}

pub fn surplus_at(hot: Curve, cold: Curve, gap: Gap, t: Degrees) -> Heat {
  proved require is_in_reach(t) and t <= 1_000_000
  claim result.units == surplus(hot.flows, cold.flows, gap, t.units)

  hot.heat_at(t + gap) - cold.heat_at(t)
}

// Returns the cold temperatures at which either curve has a corner, once the hot one is lowered by
// the gap. The surplus is a straight line between them, so it can only peak at one of them.
pub fn bends(hot: Curve, cold: Curve, gap: Gap) -> List<Degrees> {
  claim are_bends(result, hot.flows, cold.flows, gap)
  claim every t in result { is_in_reach(t) and t <= 1_000_000 }
  claim result.has(hot.lowest() - gap) and result.has(hot.highest() - gap)
  claim result.has(cold.lowest()) and result.has(cold.highest())

  var temperatures: List<Degrees> = hot.corners.map(corner => corner.temperature - gap)
  for corner in cold.corners { temperatures.push(corner.temperature) }
  temperatures.sort()
  temperatures.dedup()
  temperatures
}

pub spec fn are_bends(temperatures: [Degrees], hot: [Flow], cold: [Flow], gap: Gap) -> Bool {
  temperatures.size > 0
    and (every i in 0..temperatures.size {
      every j in i + 1..temperatures.size { temperatures[i] < temperatures[j] }
    })
    and (every flow in hot {
      temperatures.has(flow.low - gap) and temperatures.has(flow.high - gap)
    })
    and (every flow in cold { temperatures.has(flow.low) and temperatures.has(flow.high) })
}

// The harm to rule out is heat that's sent across less than the gap. Take any point on the cold
// curve: all of the hot curve that's to its right is more than the gap above it.
pub proof fn hot_stays_above_cold(
  hot: Curve,
  cold: Curve,
  gap: Gap,
  hot_at: Degrees,
  cold_at: Degrees,
) {
  claim if heat_below(hot.flows, hot_at.units)
      > slide(hot, cold, gap).cooling.units + heat_below(cold.flows, cold_at.units) {
    hot_at.units - cold_at.units > gap.units
  }

  if hot_at.units <= cold_at.units + gap.units {
    curve.never_falls(hot.flows, hot_at.units, cold_at.units + gap.units)
    prove surplus(hot.flows, cold.flows, gap, cold_at.units) <= slide(hot, cold, gap).cooling.units
  }
}

pub proof fn a_wider_gap_never_saves_more(hot: Curve, cold: Curve, narrow: Gap, wide: Gap) {
  require narrow <= wide
  claim slide(hot, cold, wide).recovered <= slide(hot, cold, narrow).recovered

  prove every t: Degrees {
    surplus(hot.flows, cold.flows, narrow, t.units) <= surplus(hot.flows, cold.flows, wide, t.units)
  }
}

// Some heat is recovered just when a hot flow starts more than the gap above a cold one.
pub proof fn when_heat_is_recovered(hot: Curve, cold: Curve, gap: Gap, balance: Balance) {
  require adds_up(balance, hot.flows, cold.flows)
  require keeps_gap(hot.flows, cold.flows, gap, balance.cooling)
  require is_tight(hot.flows, cold.flows, gap, balance.cooling)
  claim (balance.recovered > 0) == (hot.highest() - cold.lowest() > gap)

  bottom: Degrees = cold.lowest()
  if hot.highest() - bottom > gap {
    prove every t: Degrees {
      surplus(hot.flows, cold.flows, gap, t.units) < total_heat(hot.flows)
    } by {
      // Either some hot flow is still above `t + gap`, or some cold flow is already below `t`.
      curve.every_flow_counts(hot.flows, t.units + gap.units)
      curve.every_flow_counts(cold.flows, t.units)
    }
  } else {
    // At the bottom of the cold curve, all of the hot flows' heat is already surplus.
    curve.above_every_flow(hot.flows, bottom.units + gap.units)
    curve.below_every_flow(cold.flows, bottom.units)
  }
}
