// Matches the flows in one part of a plant, a band at a time. As in the slide, its temperatures are
// the cold flows', and the hot flows are lowered by the gap to meet them.
part proofs/sweep

import ./curve { heat_below }
import ./flows { Flow, Side, total_heat }
import ./study { Study }
import ./units { Degrees, Heat, heat_over, is_amount, is_in_reach, max_total_heat }

// Heat that's matched in one band. The giver is a row among the hot flows, and the taker among the
// cold ones. Band 0 is between the first two edges.
pub data Transfer { band: Size, giver: Size, taker: Size, heat: Heat } where heat > 0

pub fn Transfer.row(self, side: Side) -> Size {
  if side is :hot { @giver } else { @taker }
}

// The heat that one flow carries below `t`, or for a hot one, below `t + gap`.
pub spec fn flow_below(study: Study, side: Side, row: Int, t: Degrees) -> Int {
  opaque
  flow = (if side is :hot { study.hot.flows } else { study.cold.flows }).get(row) else return 0
  own = if side is :hot { t.units + study.gap.units } else { t.units }
  flow.rate.units * (min(max(own, flow.low.units), flow.high.units) - flow.low.units)
}

pub spec fn flow_heat(study: Study, side: Side, row: Int, low: Degrees, high: Degrees) -> Int {
  flow_below(study, side, row, high) - flow_below(study, side, row, low)
}

// The same for all of one side's flows.
pub spec fn side_below(study: Study, side: Side, t: Degrees) -> Int {
  if side is :hot {
    heat_below(study.hot.flows, t.units + study.gap.units)
  } else {
    heat_below(study.cold.flows, t.units)
  }
}

pub spec fn row_count(study: Study, side: Side) -> Int {
  if side is :hot { study.hot.flows.size } else { study.cold.flows.size }
}

pub spec fn moved(transfers: [Transfer]) -> Int { transfers.sum(each => each.heat.units) }

pub spec fn moved_by(transfers: [Transfer], side: Side, row: Int) -> Int {
  transfers.sum(each => if each.row(side) == row { each.heat.units } else { 0 })
}

// What a hot flow gives in the bands above an edge, or a cold flow takes in those below it.
pub spec fn moved_past(transfers: [Transfer], side: Side, row: Int, edge: Int) -> Int {
  transfers.sum(each => if each.row(side) == row and (each.band >= edge) == (side is :hot) {
    each.heat.units
  } else {
    0
  })
}

// The transfers are all between the edges `first` and `last`, and none of their heat has to flow
// uphill. What a hot flow gives above any edge, it has above that edge, and what a cold flow takes
// below one, it needs below it.
pub spec fn runs_downhill(
  study: Study,
  edges: [Degrees],
  first: Int,
  last: Int,
  transfers: [Transfer],
) -> Bool {
  0 <= first <= last < edges.size
    and (every each in transfers {
      first <= each.band < last
        and each.giver < study.hot.flows.size
        and each.taker < study.cold.flows.size
    })
    and (every row in 0..study.hot.flows.size {
      every edge in first..=last {
        moved_past(transfers, :hot, row, edge)
          <= flow_heat(study, :hot, row, edges[edge], edges[last])
      }
    })
    and (every row in 0..study.cold.flows.size {
      every edge in first..=last {
        moved_past(transfers, :cold, row, edge)
          <= flow_heat(study, :cold, row, edges[first], edges[edge])
      }
    })
}

// The transfers move no less heat than the slide recovers between two edges, and no more than can
// pass any edge in between: the hot flows' heat above it, and the cold flows' below it.
pub spec fn moves_all_it_can(
  study: Study,
  edges: [Degrees],
  first: Int,
  last: Int,
  heat: Int,
) -> Bool {
  0 <= first <= last < edges.size
    and heat
      >= side_below(study, :hot, edges[last])
        - side_below(study, :cold, edges[first])
        - study.balance.cooling.units
    and every edge in first..=last {
      heat
        <= side_below(study, :hot, edges[last])
          - side_below(study, :hot, edges[edge])
          + side_below(study, :cold, edges[edge])
          - side_below(study, :cold, edges[first])
    }
}

pub spec fn are_rising(edges: [Degrees]) -> Bool {
  edges.size > 0 and (every t in edges { is_in_reach(t) }) and every i in 0..edges.size {
    every j in i..edges.size { edges[i] <= edges[j] }
  }
}

// `edges` go from the coldest to the hottest. Hot flows choose from the coldest band up, and cold
// flows from the hottest down, so whatever is open is at a temperature that suits the chooser.
pub fn sweep(study: Study, edges: [Degrees], choosing: Side) -> List<Transfer> {
  proved require are_rising(edges)
  claim runs_downhill(study, edges, 0, edges.size - 1, result)
  claim moves_all_it_can(study, edges, 0, edges.size - 1, moved(result))

  choosers = flows_on(study, choosing)
  var open = List.filled(flows_on(study, choosing.other()).size, Heat(0))
  var partners = List.filled(choosers.size, List<Size>())
  var transfers = List<Transfer>()
  count = edges.size - 1
  for step in 0..count {
    // Both claims hold of the bands so far, and what the other side has left in them is open.
    invariant is_swept(study, edges, choosing, step, transfers, open)
    invariant partners.size == choosers.size and are_rows(partners, open.size)

    band = if choosing is :hot { step } else { count - 1 - step }
    (low, high) = (edges[band], edges[band + 1])
    added = heats(study, choosing.other(), low, high)
    spec before = open
    proof open_is_an_amount(study, edges, choosing, step, transfers, open)
    add_to(edit open, added)
    var left = heats(study, choosing, low, high)
    spec own = left
    spec offered = open
    made = match_band(band, choosing, choosers, edit left, edit open, edit partners)
    proof sweeps_a_band(
      study, edges, choosing, step, transfers, before, added, offered, own, made, left, open,
    )
    transfers.append(made)
  }

  transfers
}

fn add_to(edit open: List<Heat>, added: [Heat]) {
  proved require open.size == added.size and are_amounts(open) and are_amounts(added)
  claim is_sum(old open, added, open)

  for row, heat in added { open[row] += heat }
}

pub spec fn sum_of(heats: [Heat]) -> Int { heats.sum(heat => heat.units) }

pub spec fn are_amounts(heats: [Heat]) -> Bool {
  every heat in heats { is_amount(heat) }
}

// The transfers took one side's flows from the heat that they had `before` to what they have
// `after`.
spec fn is_drawn(transfers: [Transfer], side: Side, before: [Heat], after: [Heat]) -> Bool {
  before.size == after.size
    and (every each in transfers { each.row(side) < before.size })
    and (every row in 0..after.size {
      after[row] >= 0 and after[row].units + moved_by(transfers, side, row) == before[row].units
    })
    and sum_of(after) + moved(transfers) == sum_of(before)
}

// Matches what the choosers have `left` in one band with what's `open`, until either runs out.
fn match_band(
  band: Size,
  choosing: Side,
  choosers: [Flow],
  edit left: List<Heat>,
  edit open: List<Heat>,
  edit partners: List<List<Size>>,
) -> List<Transfer> {
  proved require left.size == choosers.size
    and partners.size == choosers.size
    and are_rows(partners, open.size)
  proved require (every heat in left { heat >= 0 }) and (every heat in open { heat >= 0 })
  claim partners.size == choosers.size and are_rows(partners, open.size)
  claim every each in result { each.band == band }
  claim is_drawn(result, choosing, old left, left)
  claim is_drawn(result, choosing.other(), old open, open)
  claim sum_of(left) == 0 or sum_of(open) == 0

  var transfers = List<Transfer>()
  loop {
    invariant partners.size == choosers.size and are_rows(partners, open.size)

    // Each transfer takes its heat from both sides, and leaves neither short.
    invariant is_drawn(transfers, choosing, old left, left)
    invariant is_drawn(transfers, choosing.other(), old open, open)
    decreases sum_of(left)

    chooser = next_chooser(choosers, left) else break
    partner = next_partner(partners[chooser], open) else break
    heat = min(left[chooser], open[partner])
    left[chooser] -= heat
    open[partner] -= heat
    partners[chooser].push_unique(partner)
    (giver, taker) = if choosing is :hot { (chooser, partner) } else { (partner, chooser) }
    transfers.push(Transfer { band, giver, taker, heat })
  }

  transfers
}

// The flow with the largest heat per degree that has any heat left, or the first of those that tie.
fn next_chooser(choosers: [Flow], left: [Heat]) -> Size? {
  proved require left.size == choosers.size
  claim if result is some(row) {
    row < left.size and left[row] > 0
  } else {
    every heat in left { heat <= 0 }
  }

  var best: Size? = none
  for row, flow in choosers {
    if left[row] > 0 and not (best is some(rival) and choosers[rival].rate >= flow.rate) {
      best = row
    }
  }

  best
}

// `partners` are the rows that the chooser is matched with, in the order that it first chose them.
fn next_partner(partners: [Size], open: [Heat]) -> Size? {
  proved require every row in partners { row < open.size }
  claim if result is some(row) {
    row < open.size and open[row] > 0
  } else {
    every heat in open { heat <= 0 }
  }

  if partners.first_where(row => open[row] > 0) is some(row) { return row }

  most = try open.find_max_by(heat => heat)
  if open[most] > 0 { most } else { none }
}

pub fn flows_on(study: Study, side: Side) -> [Flow] {
  if side is :hot { study.hot.flows } else { study.cold.flows }
}

pub spec fn are_heats(
  heats: [Heat],
  study: Study,
  side: Side,
  low: Degrees,
  high: Degrees,
) -> Bool {
  heats.size == row_count(study, side)
    and are_amounts(heats)
    and (every row in 0..heats.size { heats[row].units == flow_heat(study, side, row, low, high) })
    and sum_of(heats) == side_below(study, side, high) - side_below(study, side, low)
}

// The heat that each of one side's flows has between two temperatures.
pub fn heats(study: Study, side: Side, low: Degrees, high: Degrees) -> List<Heat> {
  proved require is_in_reach(low) and is_in_reach(high) and low <= high
  claim are_heats(result, study, side, low, high)

  lowered: Degrees = if side is :hot { study.gap } else { 0 }
  flows = flows_on(study, side)
  var found = List<Heat>()
  for row, flow in flows {
    invariant sum_of(found)
      == heat_below(flows[..row], high.units + lowered.units)
        - heat_below(flows[..row], low.units + lowered.units)

    span = max(min(flow.high - lowered, high) - max(flow.low - lowered, low), 0)
    proof {
      is_within_limit(study, side, row, low, high)
      prove flow.rate.units * span.units == flow_heat(study, side, row, low, high)
    }

    found.push(heat_over(flow.rate, span))
  }

  found
}
