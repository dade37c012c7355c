// Finds every place where the slid curves are exactly the gap apart.
part proofs/pinches

import ./curve { Curve }
import ./slide { bends, keeps_gap, surplus, surplus_at }
import ./units { Degrees, Gap, Heat, Temperature }

// The cold curve's temperatures along one pinch. They're equal for a single point, and differ where
// the curves run side by side, or both skip a range that has no flow.
pub data Pinch { low: Temperature, high: Temperature } where low <= high

pub spec fn covers(pinches: [Pinch], t: Degrees) -> Bool {
  any pinch in pinches { pinch.low <= t <= pinch.high }
}

// The cold curve has a point at `t`, the hot curve has one a gap higher, and they're at the same
// heat.
pub spec fn is_pinched(hot: Curve, cold: Curve, gap: Gap, cooling: Heat, t: Degrees) -> Bool {
  cold.lowest() <= t <= cold.highest()
    and hot.lowest().units <= t.units + gap.units <= hot.highest().units
    and surplus(hot.flows, cold.flows, gap, t.units) == cooling.units
}

// Each pinch is hotter than the last, with a temperature between them. So none is listed twice, and
// a stretch is never split in two.
pub spec fn are_apart(pinches: [Pinch]) -> Bool {
  every i in 1..pinches.size { pinches[i - 1].high.units + 1 < pinches[i].low.units }
}

// Returns the pinches from the coldest to the hottest.
pub fn find_pinches(hot: Curve, cold: Curve, gap: Gap, cooling: Heat) -> List<Pinch> {
  proved require keeps_gap(hot.flows, cold.flows, gap, cooling)
  claim every t: Degrees { covers(result, t) == is_pinched(hot, cold, gap, cooling, t) }
  claim are_apart(result)

  from = max(cold.lowest(), hot.lowest() - gap)
  to = min(cold.highest(), hot.highest() - gap)
  temperatures = bends(hot, cold, gap)
  is_tied = temperatures.map(t => from <= t <= to and surplus_at(hot, cold, gap, t) == cooling)
  proof {
    prove every t: Degrees {
      is_in_run(temperatures, is_tied, temperatures.size, t)
        == is_pinched(hot, cold, gap, cooling, t)
    } by {
      runs_are_pinches(hot, cold, gap, cooling, temperatures, is_tied, t)
    }
  }

  join_runs(temperatures, is_tied)
}

// Makes one pinch of each run of neighboring bends that are tied.
fn join_runs(temperatures: [Degrees], is_tied: [Bool]) -> List<Pinch> {
  proved require is_tied.size == temperatures.size
  proved require every i in 1..temperatures.size { temperatures[i - 1] < temperatures[i] }
  proved require every i, t in temperatures {
    if is_tied[i] { Temperature.of(t) is not none }
  }

  claim every t: Degrees {
    covers(result, t) == is_in_run(temperatures, is_tied, temperatures.size, t)
  }

  claim are_apart(result)

  var pinches = List<Pinch>()
  for at, temperature in temperatures {
    // The pinches so far cover just the runs among the bends so far.
    invariant every t: Degrees {
      covers(pinches, t) == is_in_run(temperatures, is_tied, at, t)
    }

    invariant if at > 0 and is_tied[at - 1] {
      pinches.size > 0 and pinches[pinches.size - 1].high == temperatures[at - 1]
    }

    // A new pinch only starts after a bend that isn't tied, which keeps it apart from the last.
    invariant are_apart(pinches)
    invariant if pinches.size > 0 {
      at > 0 and (is_tied[at - 1] or pinches[pinches.size - 1].high < temperatures[at - 1])
    }

    if not is_tied[at] { continue }
    if at > 0 and is_tied[at - 1] {
      pinches[pinches.size - 1].high = temperature
    } else {
      pinches.push(Pinch { low: temperature, high: temperature })
    }
  }

  pinches
}
