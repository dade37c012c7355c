part of curve

// How much the heat per degree rises on passing `t`.
spec fn rate_change(flows: [Flow], t: Int) -> Int {
  flows.sum(flow => {
    if flow.low.units == t {
      flow.rate.units
    } else if flow.high.units == t {
      -flow.rate.units
    } else {
      0
    }
  })
}

pub spec fn has_no_end_between(flows: [Flow], a: Int, b: Int) -> Bool {
  every flow in flows {
    not (a < flow.low.units < b) and not (a < flow.high.units < b)
  }
}

// A curve is straight where no flow begins or ends.
pub proof fn is_straight(flows: [Flow], a: Int, b: Int) {
  require a <= b, has_no_end_between(flows, a, b)
  claim heat_below(flows, b) == heat_below(flows, a) + rate_above(flows, a) * (b - a)

  if flows.size > 0 { is_straight(flows[..flows.size - 1], a, b) }
}

proof fn rate_steps(flows: [Flow], a: Int, b: Int) {
  require a < b, has_no_end_between(flows, a, b)
  claim rate_above(flows, b) == rate_above(flows, a) + rate_change(flows, b)
}

pub proof fn below_every_flow(flows: [Flow], t: Int) {
  require every flow in flows { t <= flow.low.units }
  claim heat_below(flows, t) == 0 and rate_above(flows, t) == rate_change(flows, t)
}

pub proof fn above_every_flow(flows: [Flow], t: Int) {
  require every flow in flows { flow.high.units <= t }
  claim heat_below(flows, t) == total_heat(flows)
}

pub proof fn is_within_total(flows: [Flow], t: Int) {
  claim 0 <= heat_below(flows, t) <= total_heat(flows)
}

pub proof fn never_falls(flows: [Flow], a: Int, b: Int) {
  require a <= b
  claim heat_below(flows, a) <= heat_below(flows, b)
}

// A curve has some heat below any temperature that a flow is under, and likewise above.
pub proof fn every_flow_counts(flows: [Flow], t: Int) {
  claim if any flow in flows { flow.low.units < t } { heat_below(flows, t) > 0 }
  claim if any flow in flows { t < flow.high.units } { heat_below(flows, t) < total_heat(flows) }

  if flows.size > 0 { every_flow_counts(flows[..flows.size - 1], t) }
}

// A flow spans at least one unit of temperature, so its rate is no more than its heat.
proof fn rates_are_within_total(flows: [Flow], t: Int) {
  claim 0 <= rate_above(flows, t) <= total_heat(flows)
  claim -total_heat(flows) <= rate_change(flows, t) <= total_heat(flows)

  if flows.size > 0 { rates_are_within_total(flows[..flows.size - 1], t) }
}

proof fn part_is_within_total(flows: [Flow], count: Int) {
  require 0 <= count <= flows.size
  claim total_heat(flows[..count]) <= total_heat(flows)

  if count < flows.size { part_is_within_total(flows[..flows.size - 1], count) }
}
