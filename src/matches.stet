// Says which flow should warm which. The plant is cut at its pinches, and each part is matched on
// its own.
part proofs/matches

import ./curve { has_no_end_between }
import ./flows { Flow, Side }
import ./pinches { Pinch }
import ./slide { are_bends, bends, surplus }
import ./study { Study }
import ./sweep {
  Transfer, are_amounts, are_rising, flow_heat, heats, moved, moved_by, row_count, runs_downhill,
  side_below,
}
import ./units { Degrees, Heat, Temperature, coldest, hottest, is_in_reach, max_total_heat }

// The giver is a row among the hot flows, and the taker among the cold ones. None is the outside.
pub data Match { giver: Size?, taker: Size?, heat: Heat } where heat > 0

// `low` and `high` are the cold temperatures of the pinches that a part ends at, if it does.
pub data Part { low: Temperature?, high: Temperature?, matches: List<Match> }

// The heat in all of one flow's lines.
pub spec fn listed(matches: [Match], side: Side, row: Int) -> Int {
  matches.sum(
    line => if (if side is :hot { line.giver } else { line.taker }) is some(own) and own == row {
      line.heat.units
    } else {
      0
    }
  )
}

pub spec fn between_flows(matches: [Match]) -> Int {
  matches.sum(line => if line.giver is not none and line.taker is not none {
    line.heat.units
  } else {
    0
  })
}

// A line names at least one flow, and none that the plant doesn't have.
pub spec fn names_flows(study: Study, line: Match) -> Bool {
  (line.giver is not none or line.taker is not none)
    and (if line.giver is some(row) { row < study.hot.flows.size })
    and (if line.taker is some(row) { row < study.cold.flows.size })
}

// There's a way to make all of these matches at once, with only the heat from `low` to `high`.
pub spec fn is_workable(study: Study, low: Degrees, high: Degrees, matches: [Match]) -> Bool {
  opaque
  any edges: List<Degrees> {
    any transfers: List<Transfer> {
      are_bands(study, low, high, edges)
        and runs_downhill(study, edges, 0, edges.size - 1, transfers)
        and has_pairs_of(matches, transfers)
    }
  }
}

// No flow starts or ends inside a band. So every flow's heat is spread evenly over it, and what
// runs downhill at both of its edges does so at each temperature in between.
pub spec fn are_bands(study: Study, low: Degrees, high: Degrees, edges: [Degrees]) -> Bool {
  are_rising(edges)
    and edges[0] == low
    and edges[edges.size - 1] == high
    and every i in 1..edges.size {
      has_no_end_between(study.cold.flows, edges[i - 1].units, edges[i].units)
        and has_no_end_between(
          study.hot.flows,
          edges[i - 1].units + study.gap.units,
          edges[i].units + study.gap.units,
        )
    }
}

// The lines and the transfers have the same heat from each hot flow to each cold one.
pub spec fn has_pairs_of(matches: [Match], transfers: [Transfer]) -> Bool {
  every giver: Size {
    every taker: Size {
      listed_between(matches, giver, taker)
        == transfers.sum(each => if each.giver == giver and each.taker == taker {
          each.heat.units
        } else {
          0
        })
    }
  }
}

pub spec fn listed_between(matches: [Match], giver: Size, taker: Size) -> Int {
  matches.sum(line => if line.giver == giver and line.taker == taker { line.heat.units } else { 0 })
}

// Returns the parts that have any heat, from the hottest down.
pub fn find_matches(study: Study) -> List<Part> {
  claim never panics
  claim terminates
  claim every part in result { is_listed(study, part) }

  // Each flow's lines add up to its heat, and the lines between flows to the heat recovered.
  claim every row, flow in study.hot.flows {
    result.sum(part => listed(part.matches, :hot, row))
      == flow.rate.units * (flow.high.units - flow.low.units)
  }

  claim every row, flow in study.cold.flows {
    result.sum(part => listed(part.matches, :cold, row))
      == flow.rate.units * (flow.high.units - flow.low.units)
  }

  claim result.sum(part => between_flows(part.matches)) == study.balance.recovered.units

  // Each part's matches can be made at once, and no two parts count on the same heat.
  claim every part in result {
    is_workable(study, part.low else coldest, part.high else hottest, part.matches)
  }

  claim every i in 0..result.size {
    every j in i + 1..result.size {
      (result[j].high else hottest) <= (result[i].low else coldest)
    }
  }

  temperatures = bends(study.hot, study.cold, study.gap)
  cuts = cuts_at_pinches(study)
  var parts = List<Part>()
  proof beyond_every_flow(study)
  for at in reverse 1..cuts.size {
    // The parts so far hold all of the heat above the last cut, and recover all that they can.
    invariant are_done(study, if at == 1 { coldest } else { cuts[at - 1] else hottest }, parts)
    invariant parts.sum(part => between_flows(part.matches))
      == if at == cuts.size {
        0
      } else {
        side_below(study, :hot, hottest)
          - side_below(study, :cold, cuts[at - 1] else coldest)
          - study.balance.cooling.units
      }

    (low, high) = (cuts[at - 1], cuts[at])
    choosing: Side = if low is none and study.balance.cooling > 0 { :cold } else { :hot }
    edges = band_edges(study, temperatures, low else coldest, high else hottest)
    proof has_a_tight_edge(study, temperatures, low, high, edges)
    matches = match_part(study, edges, choosing)
    proof adds_a_part(study, parts, low, high, matches)
    if not matches.is_empty() { parts.push(Part { low, high, matches }) }
  }

  parts
}

// A part has some lines, which name the plant's flows, and it ends only at pinches.
pub spec fn is_listed(study: Study, part: Part) -> Bool {
  part.matches.size > 0
    and (every line in part.matches { names_flows(study, line) })
    and (if part.low is some(t) { is_pinch(study, t) })
    and (if part.high is some(t) { is_pinch(study, t) })
}

pub spec fn is_pinch(study: Study, t: Degrees) -> Bool {
  pinches.is_pinched(study.hot, study.cold, study.gap, study.balance.cooling, t)
}

// Both ends of each pinch, from the coldest, with none for each end of the plant. A pinch that's a
// single point is there twice, around a part with no heat.
fn cuts_at_pinches(study: Study) -> List<Temperature?> {
  claim result.size >= 2 and result[0] is none and result[result.size - 1] is none
  claim every i in 1..result.size - 1 { result[i] is some(t) and is_pinch(study, t) }
  claim every i in 1..result.size { (result[i - 1] else coldest) <= (result[i] else hottest) }

  var cuts: List<Temperature?> = [none]
  for at, pinch in study.pinches {
    invariant if at > 0 { cuts[2 * at] == study.pinches[at - 1].high }

    cuts.push(pinch.low)
    cuts.push(pinch.high)
  }

  cuts.push(none)
  cuts
}

fn band_edges(study: Study, temperatures: [Degrees], low: Degrees, high: Degrees) -> List<Degrees> {
  proved require are_bends(temperatures, study.hot.flows, study.cold.flows, study.gap)
  proved require is_in_reach(low) and is_in_reach(high) and low <= high
  claim are_bands(study, low, high, result)
  claim every t in temperatures {
    if low <= t <= high { result.has(t) }
  }

  var edges: List<Degrees> = [low]
  edges.extend(temperatures.filter(t => low < t < high))
  edges.push(high)
  proof bends_make_bands(study, temperatures, edges)
  edges
}

// The lines of one part, by the giver's row and then the taker's.
fn match_part(study: Study, edges: [Degrees], choosing: Side) -> List<Match> {
  proved require edges.size > 0 and are_bands(study, edges[0], edges[edges.size - 1], edges)
  proved require any t in edges { is_tight_at(study, t) }
  claim are_lines(study, edges[0], edges[edges.size - 1], result)
  claim between_flows(result)
    == side_below(study, :hot, edges[edges.size - 1])
      - side_below(study, :cold, edges[0])
      - study.balance.cooling.units

  (low, high) = (edges[0], edges[edges.size - 1])
  transfers = sweep.sweep(study, edges, choosing)
  (hot, cold) = (heats(study, :hot, low, high), heats(study, :cold, low, high))
  proof fits_the_part(study, edges, transfers, hot, cold)
  var matches = totals_by_pair(transfers)
  matches.append(unmatched(:hot, hot, transfers))
  matches.append(unmatched(:cold, cold, transfers))
  spec unsorted = matches

  outside = Int.max_value()
  matches.sort_by(each => (each.giver else outside, each.taker else outside))
  proof {
    prove every row in 0..hot.size { listed(unsorted, :hot, row) == hot[row].units }
    prove every row in 0..cold.size { listed(unsorted, :cold, row) == cold[row].units }
    prove between_flows(unsorted) == moved(transfers)
    prove has_pairs_of(unsorted, transfers)
    prove every line in unsorted { names_flows(study, line) }
    prove has_pairs_of(matches, transfers)
    shows_workable(study, low, high, matches, edges, transfers)
  }

  matches
}

fn totals_by_pair(transfers: [Transfer]) -> List<Match> {
  proved require moved(transfers) <= max_total_heat.units
  claim are_totals(result, transfers)

  var matches = List<Match>()
  for done, transfer in transfers {
    invariant are_totals(matches, transfers[..done])

    Transfer { giver, taker, heat, .. } = transfer
    prove moved(transfers[..done + 1]) <= moved(transfers)
    if matches.find_where(each => each.giver == giver and each.taker == taker) is some(at) {
      matches[at].heat += heat
    } else {
      matches.push(Match { giver, taker, heat })
    }
  }

  matches
}

// Matches the outside with whatever the transfers leave of one side's heat.
fn unmatched(side: Side, own: [Heat], transfers: [Transfer]) -> List<Match> {
  proved require fits(transfers, side, own)
  claim every line in result { is_outside(line, side, own.size) }
  claim every row in 0..own.size {
    listed(result, side, row) == own[row].units - moved_by(transfers, side, row)
  }

  claim every row: Size { listed(result, side.other(), row) == 0 }
  claim between_flows(result) == 0
  claim has_pairs_of(result, [])

  var left = copy own
  for done, transfer in transfers {
    invariant every row in 0..own.size {
      left[row].units == own[row].units - moved_by(transfers[..done], side, row)
    }

    left[transfer.row(side)] -= transfer.heat
  }

  var matches = List<Match>()
  for row, heat in left {
    invariant every i in 0..own.size {
      listed(matches, side, i) == if i < row { left[i].units } else { 0 }
    }

    if heat == 0 { continue }
    matches.push(match side {
      :hot => Match { giver: row, taker: none, heat }
      :cold => Match { giver: none, taker: row, heat }
    })
  }

  matches
}
