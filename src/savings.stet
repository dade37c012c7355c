// How the heat that's recovered changes with the gap.
import ./slide { Balance, adds_up, is_tight, keeps_gap }
import ./study { Study }
import ./units { Degrees, Gap, max_gap }

pub data Sample { gap: Gap, balance: Balance }

// That's about one for every three pixels of the plot.
const steps = 250

pub spec fn is_true_sample(study: Study, sample: Sample) -> Bool {
  adds_up(sample.balance, study.hot.flows, study.cold.flows)
    and keeps_gap(study.hot.flows, study.cold.flows, sample.gap, sample.balance.cooling)
    and is_tight(study.hot.flows, study.cold.flows, sample.gap, sample.balance.cooling)
}

// The gap that's `step` 250ths of the way to the widest, rounded down to a hundredth of a degree.
pub spec fn gap_at(widest: Gap, step: Int) -> Int { widest.units * step / 250 }

// Slides the curves at evenly spaced gaps, and at the chosen one.
pub fn sample_savings(study: Study) -> List<Sample> {
  claim never panics
  claim terminates
  claim every sample in result { is_true_sample(study, sample) }

  // The plot agrees with the main chart.
  claim any sample in result { sample.gap == study.gap and sample.balance == study.balance }

  // The gaps rise from 0, and the savings never do.
  claim result.size >= 2 and result[0].gap == 0
  claim every i in 1..result.size { result[i - 1].gap < result[i].gap }
  claim every i in 1..result.size {
    result[i - 1].balance.recovered >= result[i].balance.recovered
  }

  // They go on until nothing is recovered, and only further to reach the chosen gap or 1 °C.
  spec last = result[result.size - 1]
  claim last.balance.recovered == 0 or last.gap == max_gap
  claim last.gap <= max(study.hot.highest() - study.cold.lowest(), max(study.gap, 1))

  // No stretch of the plot is left without samples.
  claim every step in 0..=250 {
    any sample in result { sample.gap.units == gap_at(last.gap, step) }
  }

  // The plot needs some width even if nothing is recovered, and stops at the widest gap allowed.
  widest = max(study.hot.highest() - study.cold.lowest(), study.gap).clamp(1, max_gap)
  gaps = spaced_gaps(widest, study.gap)
  samples = gaps.map(gap => Sample { gap, balance: slide.slide(study.hot, study.cold, gap) })
  proof {
    prove every sample in samples { is_true_sample(study, sample) }
    prove every i in 1..samples.size {
      samples[i - 1].balance.recovered >= samples[i].balance.recovered
    } by {
      slide.a_wider_gap_never_saves_more(study.hot, study.cold, gaps[i - 1], gaps[i])
    }

    prove every sample in samples {
      if sample.gap == study.gap { sample.balance == study.balance }
    }

    slide.when_heat_is_recovered(study.hot, study.cold, widest, samples[samples.size - 1].balance)
  }

  samples
}

fn spaced_gaps(widest: Gap, chosen: Gap) -> List<Gap> {
  proved require widest > 0 and chosen <= widest
  claim result.size >= 2 and result[0] == 0 and result[result.size - 1] == widest
  claim every i in 1..result.size { result[i - 1] < result[i] }
  claim result.has(chosen)
  claim every step in 0..=steps {
    any gap in result { gap.units == gap_at(widest, step) }
  }

  var gaps: List<Gap> = [chosen]
  for step in 0..steps + 1 {
    invariant gaps.size == step + 1 and gaps[0] == chosen
    invariant every gap in gaps { gap <= widest }
    invariant every done in 0..step { gaps[done + 1].units == gap_at(widest, done) }

    gaps.push((widest * step).div(steps, :down))
  }

  prove gaps[1] == 0 and gaps[steps + 1] == widest
  spec unsorted = gaps
  gaps.sort()
  gaps.dedup()
  prove every step in 0..=steps {
    any gap in gaps { gap.units == gap_at(widest, step) }
  } by {
    prove gaps.has(unsorted[step + 1])
  }

  gaps
}
