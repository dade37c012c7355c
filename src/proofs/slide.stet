part of slide

// Between two neighboring bends, the surplus is a straight line. So it's below the higher of its
// ends, unless they're level.
pub proof fn between_bends(
  hot: [Flow],
  cold: [Flow],
  gap: Gap,
  temperatures: [Degrees],
  at: Int,
  t: Int,
) {
  require are_bends(temperatures, hot, cold, gap), 0 < at < temperatures.size
  require temperatures[at - 1].units < t < temperatures[at].units

  spec before = surplus(hot, cold, gap, temperatures[at - 1].units)
  spec after = surplus(hot, cold, gap, temperatures[at].units)
  claim if before == after {
    surplus(hot, cold, gap, t) == after
  } else {
    surplus(hot, cold, gap, t) < max(before, after)
  }

  a = temperatures[at - 1].units
  b = temperatures[at].units
  curve.is_straight(hot, a + gap.units, b + gap.units)
  curve.is_straight(hot, a + gap.units, t + gap.units)
  curve.is_straight(cold, a, b)
  curve.is_straight(cold, a, t)
  slope = curve.rate_above(hot, a + gap.units) - curve.rate_above(cold, a)

  // Both points are on one line from `a`.
  prove after == before + slope * (b - a)
  prove surplus(hot, cold, gap, t) == before + slope * (t - a)
}

proof fn peaks_at_a_bend(
  hot: [Flow],
  cold: [Flow],
  gap: Gap,
  temperatures: [Degrees],
  peak: Int,
  t: Int,
) {
  require are_bends(temperatures, hot, cold, gap)
  require every bend in temperatures { surplus(hot, cold, gap, bend.units) <= peak }
  claim surplus(hot, cold, gap, t) <= peak

  if temperatures.find_where(bend => bend.units >= t) is some(at) {
    if at == 0 {
      // Up to the first bend, neither curve has any heat yet.
      first = temperatures[0].units
      curve.below_every_flow(hot, t + gap.units)
      curve.below_every_flow(cold, t)
      curve.below_every_flow(hot, first + gap.units)
      curve.below_every_flow(cold, first)
    } else if temperatures[at].units != t {
      between_bends(hot, cold, gap, temperatures, at, t)
    }
  } else {
    // From the last bend on, both curves have all of theirs.
    last = temperatures[temperatures.size - 1].units
    curve.above_every_flow(hot, t + gap.units)
    curve.above_every_flow(cold, t)
    curve.above_every_flow(hot, last + gap.units)
    curve.above_every_flow(cold, last)
  }
}

// Far below every flow the surplus is 0, and far above it's the difference of the totals.
proof fn limits_of_cooling(hot: [Flow], cold: [Flow], gap: Gap, cooling: Heat, worst: Int) {
  require keeps_gap(hot, cold, gap, cooling), surplus(hot, cold, gap, worst) == cooling.units
  claim max(0, total_heat(hot) - total_heat(cold)) <= cooling.units <= total_heat(hot)

  curve.below_every_flow(hot, coldest.units + gap.units)
  curve.below_every_flow(cold, coldest.units)
  curve.above_every_flow(hot, hottest.units + gap.units)
  curve.above_every_flow(cold, hottest.units)

  // The gap is kept at both extremes, which gives the two lower limits.
  prove surplus(hot, cold, gap, coldest.units) <= cooling.units
  prove surplus(hot, cold, gap, hottest.units) <= cooling.units

  // No surplus is more than all that the hot flows give.
  curve.is_within_total(hot, worst + gap.units)
  curve.is_within_total(cold, worst)
}

pub proof fn stops_at_a_bend(
  hot: [Flow],
  cold: [Flow],
  gap: Gap,
  temperatures: [Degrees],
  cooling: Heat,
) {
  require are_bends(temperatures, hot, cold, gap),
    keeps_gap(hot, cold, gap, cooling),
    is_tight(hot, cold, gap, cooling)
  claim any bend in temperatures { surplus(hot, cold, gap, bend.units) == cooling.units }

  if every bend in temperatures { surplus(hot, cold, gap, bend.units) < cooling.units } {
    prove every t: Degrees { surplus(hot, cold, gap, t.units) < cooling.units } by {
      peaks_at_a_bend(hot, cold, gap, temperatures, cooling.units - 1, t.units)
    }
  }
}
