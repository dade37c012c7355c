part of pinches

// Among the first `count` bends, `t` is a tied one, or is between two tied neighbors.
spec fn is_in_run(temperatures: [Degrees], is_tied: [Bool], count: Int, t: Degrees) -> Bool {
  any i in 0..min(count, min(temperatures.size, is_tied.size)) {
    is_tied[i]
      and (t == temperatures[i]
        or (i > 0 and is_tied[i - 1] and temperatures[i - 1] < t < temperatures[i]))
  }
}

proof fn runs_are_pinches(
  hot: Curve,
  cold: Curve,
  gap: Gap,
  cooling: Heat,
  temperatures: [Degrees],
  is_tied: [Bool],
  t: Degrees,
) {
  require keeps_gap(hot.flows, cold.flows, gap, cooling)
  require slide.are_bends(temperatures, hot.flows, cold.flows, gap)
  require temperatures.has(cold.lowest()), temperatures.has(cold.highest())
  require temperatures.has(hot.lowest() - gap), temperatures.has(hot.highest() - gap)
  require is_tied.size == temperatures.size
  require every i in 0..temperatures.size {
    is_tied[i] == is_pinched(hot, cold, gap, cooling, temperatures[i])
  }

  claim is_in_run(temperatures, is_tied, temperatures.size, t)
    == is_pinched(hot, cold, gap, cooling, t)

  if temperatures.find_where(bend => bend >= t) is some(at) and at > 0 and temperatures[at] != t {
    slide.between_bends(hot.flows, cold.flows, gap, temperatures, at, t.units)
    prove surplus(hot.flows, cold.flows, gap, temperatures[at - 1].units) <= cooling.units
    prove surplus(hot.flows, cold.flows, gap, temperatures[at].units) <= cooling.units
    prove is_pinched(hot, cold, gap, cooling, t) == (is_tied[at - 1] and is_tied[at])
  }
}
