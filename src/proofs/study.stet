part of study

// The slide stopped at `t`. If that's beyond the end of a curve, then either that end is a pinch,
// or one of the three amounts is 0.
proof fn stopped_without_a_pinch(study: Study, t: Degrees) {
  require study.pinches.size == 0
  require slide.surplus(study.hot.flows, study.cold.flows, study.gap, t.units)
    == study.balance.cooling.units
  claim study.balance.recovered == 0 or study.balance.cooling == 0 or study.balance.heating == 0

  hot = study.hot.flows
  cold = study.cold.flows
  gap = study.gap.units
  bottom: Degrees = study.cold.lowest()
  top = study.hot.highest() - study.gap

  curve.is_within_total(hot, t.units + gap)
  curve.is_within_total(cold, t.units)
  curve.below_every_flow(cold, bottom.units)
  curve.above_every_flow(hot, top.units + gap)

  if top < bottom {
    curve.above_every_flow(hot, bottom.units + gap)
  } else if t > study.cold.highest() {
    curve.above_every_flow(cold, t.units)
  } else if t.units + gap < study.hot.lowest().units {
    curve.below_every_flow(hot, t.units + gap)
  } else if t < bottom {
    curve.never_falls(hot, t.units + gap, bottom.units + gap)
  } else if t > top {
    curve.never_falls(cold, top.units, t.units)
  }
}

// Curves whose ends are exactly the gap apart recover nothing either, but they're pinched there.
proof fn too_cool_without_a_pinch(study: Study) {
  require study.pinches.size == 0
  claim (study.balance.recovered == 0) == (study.hot.highest() - study.cold.lowest() < study.gap)

  slide.when_heat_is_recovered(study.hot, study.cold, study.gap, study.balance)
  bottom: Degrees = study.cold.lowest()
  if study.hot.highest() - bottom == study.gap {
    curve.below_every_flow(study.cold.flows, bottom.units)
    curve.above_every_flow(study.hot.flows, bottom.units + study.gap.units)
  }
}
