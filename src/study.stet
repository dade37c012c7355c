// One plant at one gap: its curves, their balance and their pinches. The matches, the savings at
// other gaps and the written figures are each worked out from this, by a module of their own.
part proofs/study

import ./curve { Curve }
import ./flows { Plant, is_within_limit }
import ./pinches { Pinch, are_apart, covers, find_pinches, is_pinched }
import ./slide { Balance, adds_up, is_tight, keeps_gap }
import ./units { Degrees, Gap }

pub type Study {
  pub readonly hot: Curve,
  pub readonly cold: Curve,
  pub readonly gap: Gap,
  pub readonly balance: Balance,
  pub readonly pinches: List<Pinch>,
}
  claim adds_up(@balance, @hot.flows, @cold.flows)
  claim keeps_gap(@hot.flows, @cold.flows, @gap, @balance.cooling)
  claim is_tight(@hot.flows, @cold.flows, @gap, @balance.cooling)
  claim every t: Degrees {
    covers(@pinches, t) == is_pinched(@hot, @cold, @gap, @balance.cooling, t)
  }
  claim are_apart(@pinches)

pub fn Study.new(plant: Plant, gap: Gap) -> Study {
  proved require is_within_limit(plant)
  claim never panics
  claim terminates
  claim result.hot.flows == plant.hot and result.cold.flows == plant.cold and result.gap == gap

  hot = Curve(plant.hot)
  cold = Curve(plant.cold)
  balance = slide.slide(hot, cold, gap)
  pinches = find_pinches(hot, cold, gap, balance.cooling)
  Study { hot, cold, gap, balance, pinches }
}

// Why the curves have no pinch.
pub type Unpinched = too_cool | hot_used_up | cold_satisfied

pub fn Study.why_unpinched(self) -> Unpinched? {
  claim (result is none) == (@pinches.size > 0)
  claim if result is some(:too_cool) { @balance.recovered == 0 }

  // This is the report's "no hot flow starts as much as the gap above a cold one".
  claim (result is some(:too_cool)) == every hot in @hot.flows {
    every cold in @cold.flows { hot.high - cold.low < @gap }
  }

  claim if result is some(:hot_used_up) { @balance.cooling == 0 }

  // So a plant that recovers heat, and still needs both heating and cooling, always has a pinch.
  claim if result is some(:cold_satisfied) { @balance.heating == 0 }

  if not @pinches.is_empty() {
    proof {
      prove is_pinched(@hot, @cold, @gap, @balance.cooling, @pinches[0].low)
    }

    return none
  }

  proof {
    prove every t: Degrees {
      if slide.surplus(@hot.flows, @cold.flows, @gap, t.units) == @balance.cooling.units {
        @balance.recovered == 0 or @balance.cooling == 0 or @balance.heating == 0
      }
    } by {
      stopped_without_a_pinch(self, t)
    }

    too_cool_without_a_pinch(self)
  }

  if @balance.recovered == 0 {
    :too_cool
  } else if @balance.cooling == 0 {
    :hot_used_up
  } else {
    :cold_satisfied
  }
}
