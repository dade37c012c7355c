part of matches

spec fn is_tight_at(study: Study, t: Degrees) -> Bool {
  surplus(study.hot.flows, study.cold.flows, study.gap, t.units) == study.balance.cooling.units
}

spec fn is_outside(line: Match, side: Side, rows: Int) -> Bool {
  (own, other) = if side is :hot { (line.giver, line.taker) } else { (line.taker, line.giver) }
  own is some(row) and row < rows and other is none
}

// The transfers take no more from any of one side's flows than it has.
spec fn fits(transfers: [Transfer], side: Side, own: [Heat]) -> Bool {
  are_amounts(own)
    and (every each in transfers { each.row(side) < own.size })
    and every row in 0..own.size { moved_by(transfers, side, row) <= own[row].units }
}

spec fn are_totals(matches: [Match], transfers: [Transfer]) -> Bool {
  (every line in matches {
    any each in transfers { line.giver == each.giver and line.taker == each.taker }
  })
    and (every row: Size { listed(matches, :hot, row) == moved_by(transfers, :hot, row) })
    and (every row: Size {
      listed(matches, :cold, row) == moved_by(transfers, :cold, row)
    })
    and between_flows(matches) == moved(transfers)
    and has_pairs_of(matches, transfers)
}

// The lines of one part have all of each flow's heat from `low` to `high`.
spec fn are_lines(study: Study, low: Degrees, high: Degrees, matches: [Match]) -> Bool {
  (every line in matches { names_flows(study, line) })
    and (every row in 0..study.hot.flows.size {
      listed(matches, :hot, row) == flow_heat(study, :hot, row, low, high)
    })
    and (every row in 0..study.cold.flows.size {
      listed(matches, :cold, row) == flow_heat(study, :cold, row, low, high)
    })
    and is_workable(study, low, high, matches)
}

// The parts so far have all of each flow's heat above `low`.
spec fn are_done(study: Study, low: Degrees, parts: [Part]) -> Bool {
  (every part in parts {
    is_listed(study, part)
      and low <= (part.low else coldest)
      and is_workable(study, part.low else coldest, part.high else hottest, part.matches)
  })
    and (every i in 0..parts.size {
      every j in i + 1..parts.size { (parts[j].high else hottest) <= (parts[i].low else coldest) }
    })
    and (every row in 0..study.hot.flows.size {
      parts.sum(part => listed(part.matches, :hot, row))
        == flow_heat(study, :hot, row, low, hottest)
    })
    and (every row in 0..study.cold.flows.size {
      parts.sum(part => listed(part.matches, :cold, row))
        == flow_heat(study, :cold, row, low, hottest)
    })
}

proof fn adds_a_part(
  study: Study,
  parts: [Part],
  low: Temperature?,
  high: Temperature?,
  matches: List<Match>,
) {
  require are_done(study, high else hottest, parts), (low else coldest) <= (high else hottest)
  require are_lines(study, low else coldest, high else hottest, matches)
  require if low is some(t) { is_pinch(study, t) }
  require if high is some(t) { is_pinch(study, t) }
  claim if matches.size == 0 { are_done(study, low else coldest, parts) }
  claim if matches.size > 0 {
    are_done(study, low else coldest, parts + [Part { low, high, matches }])
  }
}

proof fn beyond_every_flow(study: Study) {
  claim every row, flow in study.hot.flows {
    flow_heat(study, :hot, row, coldest, hottest)
      == flow.rate.units * (flow.high.units - flow.low.units)
  }

  claim every row, flow in study.cold.flows {
    flow_heat(study, :cold, row, coldest, hottest)
      == flow.rate.units * (flow.high.units - flow.low.units)
  }

  claim side_below(study, :hot, hottest) == flows.total_heat(study.hot.flows)
  claim side_below(study, :cold, coldest) == 0
}

proof fn bends_make_bands(study: Study, temperatures: [Degrees], edges: [Degrees]) {
  require are_bends(temperatures, study.hot.flows, study.cold.flows, study.gap), are_rising(edges)
  require every t in temperatures {
    if edges[0] <= t <= edges[edges.size - 1] { edges.has(t) }
  }

  claim are_bands(study, edges[0], edges[edges.size - 1], edges)

  prove every i in 1..edges.size {
    every t in temperatures { not (edges[i - 1] < t < edges[i]) }
  }
}

// A part ends at a pinch, or else it's the whole plant, and has the bend that stopped the slide.
proof fn has_a_tight_edge(
  study: Study,
  temperatures: [Degrees],
  low: Temperature?,
  high: Temperature?,
  edges: [Degrees],
) {
  require are_bends(temperatures, study.hot.flows, study.cold.flows, study.gap)
  require every t in temperatures { is_in_reach(t) }
  require edges.size > 0,
    edges[0] == (low else coldest),
    edges[edges.size - 1] == (high else hottest)
  require every t in temperatures {
    if (low else coldest) <= t <= (high else hottest) { edges.has(t) }
  }

  require if low is some(t) { is_pinch(study, t) }
  require if high is some(t) { is_pinch(study, t) }
  claim any t in edges { is_tight_at(study, t) }

  slide.stops_at_a_bend(
    study.hot.flows, study.cold.flows, study.gap, temperatures, study.balance.cooling,
  )
}

proof fn fits_the_part(
  study: Study,
  edges: [Degrees],
  transfers: [Transfer],
  hot: [Heat],
  cold: [Heat],
) {
  spec last = edges.size - 1

  require runs_downhill(study, edges, 0, last, transfers),
    sweep.moves_all_it_can(study, edges, 0, last, moved(transfers))
  require sweep.are_heats(hot, study, :hot, edges[0], edges[last]),
    sweep.are_heats(cold, study, :cold, edges[0], edges[last])
  require any t in edges { is_tight_at(study, t) }

  claim fits(transfers, :hot, hot) and fits(transfers, :cold, cold)
  claim moved(transfers)
    == side_below(study, :hot, edges[last])
      - side_below(study, :cold, edges[0])
      - study.balance.cooling.units
  claim moved(transfers) <= max_total_heat.units

  prove every row in 0..hot.size { moved_by(transfers, :hot, row) <= hot[row].units } by {
    sweep.on_one_side(transfers, :hot, row, 0)
  }

  prove every row in 0..cold.size { moved_by(transfers, :cold, row) <= cold[row].units } by {
    sweep.on_one_side(transfers, :cold, row, last)
  }

  curve.is_within_total(study.hot.flows, edges[last].units + study.gap.units)
  curve.is_within_total(study.cold.flows, edges[0].units)
}

proof fn shows_workable(
  study: Study,
  low: Degrees,
  high: Degrees,
  matches: [Match],
  edges: List<Degrees>,
  transfers: List<Transfer>,
) {
  require are_bands(study, low, high, edges),
    runs_downhill(study, edges, 0, edges.size - 1, transfers),
    has_pairs_of(matches, transfers)
  claim is_workable(study, low, high, matches)
}
