// Says which flow should warm which. The plant is cut at its pinches, and each part is matched on
// its own.
import ./flows { Side }
import ./pinches { Pinch }
import ./slide { bends }
import ./study { Study }
import ./sweep { Transfer, heats }
import ./units { Degrees, Heat }

// The giver is a row among the hot flows, and the taker among the cold ones. None is the outside.
pub data Match { giver: Size?, taker: Size?, heat: Heat } where heat > 0

// `low` and `high` are the cold temperatures of the pinches that a part ends at, if it does.
pub data Part { low: Degrees?, high: Degrees?, matches: List<Match> }

// These are beyond every flow, even one that's been lowered by the gap.
const coldest: Degrees = -2_000_000
const hottest: Degrees = 2_000_000

// Returns the parts that have any heat, from the hottest down.
pub fn find_matches(study: Study) -> List<Part> {
  temperatures = bends(study.hot, study.cold, study.gap)
  cuts = cuts_at_pinches(study.pinches)
  var parts = List<Part>()
  for at in reverse 1..cuts.size {
    (low, high) = (cuts[at - 1], cuts[at])
    choosing: Side = if low is none and study.balance.cooling > 0 { :cold } else { :hot }
    edges = band_edges(temperatures, low else coldest, high else hottest)
    matches = match_part(study, edges, choosing)
    if not matches.is_empty() { parts.push(Part { low, high, matches }) }
  }

  parts
}

// Both ends of each pinch, from the coldest, with none for each end of the plant. A pinch that's a
// single point is there twice, around a part with no heat.
fn cuts_at_pinches(pinches: [Pinch]) -> List<Degrees?> {
  var cuts: List<Degrees?> = [none]
  for pinch in pinches {
    cuts.push(pinch.low)
    cuts.push(pinch.high)
  }

  cuts.push(none)
  cuts
}

fn band_edges(temperatures: [Degrees], low: Degrees, high: Degrees) -> List<Degrees> {
  var edges: List<Degrees> = [low]
  edges.extend(temperatures.filter(t => low < t < high))
  edges.push(high)
  edges
}

// The lines of one part, by the giver's row and then the taker's.
fn match_part(study: Study, edges: [Degrees], choosing: Side) -> List<Match> {
  (low, high) = (edges[0], edges[edges.size - 1])
  transfers = sweep.sweep(study, edges, choosing)
  var matches = totals_by_pair(transfers)
  matches.append(unmatched(:hot, heats(study, :hot, low, high), transfers))
  matches.append(unmatched(:cold, heats(study, :cold, low, high), transfers))

  outside = Int.max_value()
  matches.sort_by(each => (each.giver else outside, each.taker else outside))
  matches
}

fn totals_by_pair(transfers: [Transfer]) -> List<Match> {
  var matches = List<Match>()
  for transfer in transfers {
    Transfer { giver, taker, heat, .. } = transfer
    if matches.find_where(each => each.giver == giver and each.taker == taker) is some(at) {
      matches[at].heat += heat
    } else {
      matches.push(Match { giver, taker, heat })
    }
  }

  matches
}

// Matches the outside with whatever the transfers leave of one side's heat.
fn unmatched(side: Side, take left: List<Heat>, transfers: [Transfer]) -> List<Match> {
  for transfer in transfers { left[transfer.row(side)] -= transfer.heat }

  var matches = List<Match>()
  for row, heat in left {
    if heat == 0 { continue }
    matches.push(match side {
      :hot => Match { giver: row, taker: none, heat }
      :cold => Match { giver: none, taker: row, heat }
    })
  }

  matches
}
