// A composite curve: several flows merged into one line of temperature against heat.
part proofs/curve

import ./flows { Flow, total_heat }
import ./units {
  Degrees, Heat, Rate, Temperature, heat_over, is_amount, is_in_reach, max_total_heat,
}

// What a curve means: the heat that the flows carry at temperatures below `t`. Like the other spec
// functions, it counts in the smallest units of each Decimal.
pub spec fn heat_below(flows: [Flow], t: Int) -> Int {
  flows.sum(
    flow => flow.rate.units * (min(max(t, flow.low.units), flow.high.units) - flow.low.units)
  )
}

// The heat per degree of the flows that are present just above `t`.
pub spec fn rate_above(flows: [Flow], t: Int) -> Int {
  flows.sum(flow => if flow.low.units <= t < flow.high.units { flow.rate.units } else { 0 })
}

// A temperature at which a flow begins or ends. `heat` is all that's carried below it, and `rate`
// is the heat per degree from here to the next corner, which is 0 if no flow is in that range.
pub data Corner { temperature: Temperature, heat: Heat, rate: Rate }

pub type Curve { pub readonly flows: List<Flow>, pub readonly corners: List<Corner> }
  claim total_heat(@flows) <= max_total_heat.units
  claim @corners.size > 0
  claim every i in 0..@corners.size {
    every j in i + 1..@corners.size { @corners[i].temperature < @corners[j].temperature }
  }
  claim every flow in @flows {
    (any corner in @corners { corner.temperature == flow.low })
      and (any corner in @corners { corner.temperature == flow.high })
  }
  claim every corner in @corners {
    any flow in @flows {
      corner.temperature == flow.low or corner.temperature == flow.high
    }
  }
  claim every corner in @corners { is_on_curve(corner, @flows) }

pub spec fn is_on_curve(corner: Corner, flows: [Flow]) -> Bool {
  corner.heat.units == heat_below(flows, corner.temperature.units)
    and corner.rate.units == rate_above(flows, corner.temperature.units)
}

// Sweeps upward through the temperatures, adding each flow's rate at its low end and taking it away
// at its high end.
pub fn Curve.new(flows: [Flow]) -> Curve {
  require flows.size > 0
  proved require total_heat(flows) <= max_total_heat.units
  claim result.flows == flows

  changes = rate_changes(flows)
  temperatures = changes.keys().sorted()
  prove every i in 0..temperatures.size {
    every j in i + 1..temperatures.size { temperatures[i] < temperatures[j] }
  }

  prove every flow in flows { temperatures.has(flow.low) and temperatures.has(flow.high) }

  var corners = List<Corner>(), last = Corner { temperature: temperatures[0], heat: 0, rate: 0 }
  for at, temperature in temperatures {
    invariant corners.size == at
    invariant every i in 0..at { corners[i].temperature == temperatures[i] }
    invariant every corner in corners { is_on_curve(corner, flows) }
    invariant if at == 0 {
      last == Corner { temperature: temperatures[0], heat: 0, rate: 0 }
    } else {
      last == corners[at - 1]
    }

    proof {
      if at == 0 {
        below_every_flow(flows, temperature.units)
      } else {
        is_straight(flows, last.temperature.units, temperature.units)
        rate_steps(flows, last.temperature.units, temperature.units)
      }

      is_within_total(flows, temperature.units)
      is_within_total(flows, last.temperature.units)
      rates_are_within_total(flows, temperature.units)
    }

    last = Corner {
      temperature,
      heat: last.heat_at(temperature),
      rate: last.rate + changes[temperature],
    }

    corners.push(last)
  }

  Curve { flows, corners }
}

// How much the total heat per degree rises at each temperature where a flow begins or ends.
fn rate_changes(flows: [Flow]) -> Map<Temperature, Rate> {
  proved require total_heat(flows) <= max_total_heat.units
  claim every flow in flows { result.has(flow.low) and result.has(flow.high) }
  claim every t, _ in result {
    any flow in flows { t == flow.low or t == flow.high }
  }

  claim every t: Temperature { (result.get(t) else 0).units == rate_change(flows, t.units) }

  var changes = Map<Temperature, Rate>()
  for at, flow in flows {
    invariant every done in flows[..at] { changes.has(done.low) and changes.has(done.high) }
    invariant every t: Temperature {
      (changes.get(t) else 0).units == rate_change(flows[..at], t.units)
    }

    proof {
      part_is_within_total(flows, at + 1)
      rates_are_within_total(flows[..at + 1], flow.low.units)
      rates_are_within_total(flows[..at + 1], flow.high.units)
    }

    changes.get_or_insert(flow.low, 0) += flow.rate
    changes.get_or_insert(flow.high, 0) -= flow.rate
  }

  changes
}

fn Corner.heat_at(self, temperature: Degrees) -> Heat {
  proved require is_in_reach(temperature) and is_amount(@heat)
  proved require 0
    <= @heat.units + @rate.units * (temperature.units - @temperature.units)
    <= max_total_heat.units

  @heat + heat_over(@rate, temperature - @temperature)
}

pub fn Curve.lowest(self) -> Temperature {
  claim every flow in @flows { result <= flow.low }
  claim any flow in @flows { result == flow.low }

  @corners[0].temperature
}

pub fn Curve.highest(self) -> Temperature {
  claim every flow in @flows { result >= flow.high }
  claim any flow in @flows { result == flow.high }

  @corners[@corners.size - 1].temperature
}

pub fn Curve.total(self) -> Heat {
  claim result.units == total_heat(@flows)
  claim 0 < result <= max_total_heat

  @corners[@corners.size - 1].heat
}

// Returns the heat that's carried below a temperature, which may be beyond either end of the curve.
pub fn Curve.heat_at(self, temperature: Degrees) -> Heat {
  proved require is_in_reach(temperature)
  claim result.units == heat_below(@flows, temperature.units)
  claim is_amount(result)

  passed = @corners.partition_point(corner => corner.temperature <= temperature)
  if passed == 0 { return 0 }

  corner = @corners[passed - 1]
  proof {
    is_straight(@flows, corner.temperature.units, temperature.units)
    is_within_total(@flows, temperature.units)
  }

  corner.heat_at(temperature)
}
