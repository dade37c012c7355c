// How the heat that's recovered changes with the gap.
import ./slide { Balance, adds_up, is_tight, keeps_gap }
import ./study { Study }
import ./units { Gap, max_gap }

pub data Sample { gap: Gap, balance: Balance }

// That's about one for every three pixels of the plot.
const steps = 250

// Slides the curves at evenly spaced gaps, and at the chosen one. The gaps rise from 0 to where
// nothing is recovered any more, or on to the chosen gap if that's wider.
pub fn sample_savings(study: Study) -> List<Sample> {
  claim every sample in result {
    adds_up(sample.balance, study.hot.flows, study.cold.flows)
      and keeps_gap(study.hot.flows, study.cold.flows, sample.gap, sample.balance.cooling)
      and is_tight(study.hot.flows, study.cold.flows, sample.gap, sample.balance.cooling)
  }

  // The plot needs some width even if nothing is recovered, and stops at the widest gap allowed.
  widest = max(study.hot.highest() - study.cold.lowest(), study.gap).clamp(1, max_gap)
  var gaps: List<Gap> = [study.gap]
  for step in 0..=steps { gaps.push((widest * step).div(steps, :down)) }
  gaps.sort()
  gaps.dedup()
  gaps.map(gap => Sample { gap, balance: slide.slide(study.hot, study.cold, gap) })
}
