part of sweep

import ../slide

spec fn are_rows(partners: [List<Size>], count: Int) -> Bool {
  every rows in partners {
    every row in rows { row < count }
  }
}

spec fn is_sum(before: [Heat], added: [Heat], after: [Heat]) -> Bool {
  after.size == before.size
    and added.size == before.size
    and (every row in 0..after.size { after[row].units == before[row].units + added[row].units })
    and sum_of(after) == sum_of(before) + sum_of(added)
}

// The edges between which the first `steps` bands lie.
spec fn first_edge(edges: [Degrees], choosing: Side, steps: Int) -> Int {
  if choosing is :hot { 0 } else { edges.size - 1 - steps }
}

// All of the other side's heat between two temperatures is either matched or still open.
spec fn is_open(
  study: Study,
  side: Side,
  low: Degrees,
  high: Degrees,
  transfers: [Transfer],
  open: [Heat],
) -> Bool {
  open.size == row_count(study, side)
    and (every row in 0..open.size {
      open[row] >= 0
        and open[row].units + moved_by(transfers, side, row)
          == flow_heat(study, side, row, low, high)
    })
    and sum_of(open) + moved(transfers)
      == side_below(study, side, high) - side_below(study, side, low)
}

// What's known once `steps` bands have been matched.
spec fn is_swept(
  study: Study,
  edges: [Degrees],
  choosing: Side,
  steps: Int,
  transfers: [Transfer],
  open: [Heat],
) -> Bool {
  opaque
  first = first_edge(edges, choosing, steps)
  last = first + steps
  runs_downhill(study, edges, first, last, transfers)
    and moves_all_it_can(study, edges, first, last, moved(transfers))
    and is_open(study, choosing.other(), edges[first], edges[last], transfers, open)
}

proof fn is_within_cooling(study: Study, t: Degrees) {
  claim side_below(study, :hot, t) - side_below(study, :cold, t) <= study.balance.cooling.units

  prove slide.surplus(study.hot.flows, study.cold.flows, study.gap, t.units)
    <= study.balance.cooling.units
}

proof fn is_within_limit(study: Study, side: Side, row: Int, low: Degrees, high: Degrees) {
  require 0 <= row < row_count(study, side), low <= high
  claim 0 <= flow_heat(study, side, row, low, high) <= max_total_heat.units

  flows = flows_on(study, side)
  one_is_within_total(flows, row)
}

proof fn one_is_within_total(flows: [Flow], row: Int) {
  require 0 <= row < flows.size
  claim flows[row].rate.units * (flows[row].high.units - flows[row].low.units) <= total_heat(flows)

  if row < flows.size - 1 { one_is_within_total(flows[..flows.size - 1], row) }
}

proof fn open_is_an_amount(
  study: Study,
  edges: [Degrees],
  choosing: Side,
  steps: Int,
  transfers: [Transfer],
  open: [Heat],
) {
  require are_rising(edges), is_swept(study, edges, choosing, steps, transfers, open)
  claim are_amounts(open)

  first = first_edge(edges, choosing, steps)
  prove every row in 0..open.size { is_amount(open[row]) } by {
    is_within_limit(study, choosing.other(), row, edges[first], edges[first + steps])
    prove moved_by(transfers, choosing.other(), row) >= 0
  }
}

// If the transfers are all on one side of an edge, then all of them are past it, or none is.
pub proof fn on_one_side(transfers: [Transfer], side: Side, row: Int, edge: Int) {
  claim if every each in transfers { each.band >= edge } {
    moved_past(transfers, side, row, edge)
      == if side is :hot { moved_by(transfers, side, row) } else { 0 }
  }

  claim if every each in transfers { each.band < edge } {
    moved_past(transfers, side, row, edge)
      == if side is :hot { 0 } else { moved_by(transfers, side, row) }
  }
}

proof fn sweeps_a_band(
  study: Study,
  edges: [Degrees],
  choosing: Side,
  steps: Int,
  transfers: [Transfer],
  before: [Heat],
  added: [Heat],
  offered: [Heat],
  own: [Heat],
  made: [Transfer],
  left: [Heat],
  open: [Heat],
) {
  require 0 <= steps < edges.size - 1, is_swept(study, edges, choosing, steps, transfers, before)

  spec band = if choosing is :hot { steps } else { edges.size - 2 - steps }

  require are_heats(added, study, choosing.other(), edges[band], edges[band + 1]),
    is_sum(before, added, offered)
  require are_heats(own, study, choosing, edges[band], edges[band + 1])
  require every each in made { each.band == band }
  require is_drawn(made, choosing, own, left), is_drawn(made, choosing.other(), offered, open)
  require sum_of(left) == 0 or sum_of(open) == 0

  claim is_swept(study, edges, choosing, steps + 1, transfers + made, open)

  first = first_edge(edges, choosing, steps + 1)
  last = first + steps + 1
  all = transfers + made
  prove is_open(study, choosing.other(), edges[first], edges[last], all, open)

  is_within_cooling(study, edges[band])
  prove sum_of(left) >= 0 and sum_of(open) >= 0

  prove every row in 0..study.hot.flows.size {
    every edge in first..=last {
      moved_past(all, :hot, row, edge) <= flow_heat(study, :hot, row, edges[edge], edges[last])
    }
  } by {
    on_one_side(transfers, :hot, row, edge)
    on_one_side(made, :hot, row, edge)
    prove moved_past(all, :hot, row, edge)
      == moved_past(transfers, :hot, row, edge) + moved_past(made, :hot, row, edge)
  }

  prove every row in 0..study.cold.flows.size {
    every edge in first..=last {
      moved_past(all, :cold, row, edge) <= flow_heat(study, :cold, row, edges[first], edges[edge])
    }
  } by {
    on_one_side(transfers, :cold, row, edge)
    on_one_side(made, :cold, row, edge)
    prove moved_past(all, :cold, row, edge)
      == moved_past(transfers, :cold, row, edge) + moved_past(made, :cold, row, edge)
  }
}
