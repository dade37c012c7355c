// Says which flow should warm which. The plant is cut at its pinches, and each part is matched on
// its own.
import ./flows { Side }
import ./slide { bends }
import ./study { Study }
import ./sweep { Transfer, heats }
import ./units { Degrees, Heat }

// The giver is a row among the hot flows, and the taker among the cold ones. None is the outside.
pub data Match { giver: Size?, taker: Size?, heat: Heat } where heat > 0

// `low` and `high` are the cold temperatures of the pinches that a part ends at, if it does.
pub data Part { low: Degrees?, high: Degrees?, matches: List<Match> }

// Returns the parts that have any heat, from the hottest down.
pub fn find_matches(study: Study) -> List<Part> {
  temperatures = bends(study.hot, study.cold, study.gap)
  cuts = cuts_at_pinches(study, temperatures)
  var parts = List<Part>()
  for at in reverse 1..cuts.size {
    (low, high) = (cuts[at - 1], cuts[at])
    (is_coldest, is_hottest) = (at == 1, at == cuts.size - 1)
    choosing: Side = if is_coldest and study.balance.cooling > 0 { :cold } else { :hot }
    transfers = sweep.sweep(study, band_edges(temperatures, low, high), choosing)
    matches = list_matches(study, low, high, transfers)
    if matches.is_empty() { continue }

    parts.push(Part {
      low: if is_coldest { none } else { low },
      high: if is_hottest { none } else { high },
      matches,
    })
  }

  parts
}

// Both ends of the plant and of each pinch, from the coldest. A pinch that's a single point is
// there twice, around a part with no heat.
fn cuts_at_pinches(study: Study, temperatures: [Degrees]) -> List<Degrees> {
  var cuts: List<Degrees> = [temperatures[0]]
  for pinch in study.pinches {
    cuts.push(pinch.low)
    cuts.push(pinch.high)
  }

  cuts.push(temperatures[temperatures.size - 1])
  cuts
}

fn band_edges(temperatures: [Degrees], low: Degrees, high: Degrees) -> List<Degrees> {
  var edges: List<Degrees> = [low]
  edges.extend(temperatures.filter(t => low < t < high))
  edges.push(high)
  edges
}

// The lines of the part from `low` to `high`, by the giver's row and then the taker's.
fn list_matches(study: Study, low: Degrees, high: Degrees, transfers: [Transfer]) -> List<Match> {
  var matches = totals_by_pair(transfers)
  matches.append(unmatched(:hot, heats(study, :hot, low, high), transfers))
  matches.append(unmatched(:cold, heats(study, :cold, low, high), transfers))

  outside = Int.max_value()
  matches.sort_by(each => (each.giver else outside, each.taker else outside))
  matches
}

fn totals_by_pair(transfers: [Transfer]) -> List<Match> {
  var matches = List<Match>()
  for transfer in transfers {
    Transfer { giver, taker, heat, .. } = transfer
    if matches.find_where(each => each.giver == giver and each.taker == taker) is some(at) {
      matches[at].heat += heat
    } else {
      matches.push(Match { giver, taker, heat })
    }
  }

  matches
}

// Matches the outside with whatever the transfers leave of one side's heat.
fn unmatched(side: Side, take left: List<Heat>, transfers: [Transfer]) -> List<Match> {
  for transfer in transfers { left[transfer.row(side)] -= transfer.heat }

  var matches = List<Match>()
  for row, heat in left {
    if heat == 0 { continue }
    matches.push(match side {
      :hot => Match { giver: row, taker: none, heat }
      :cold => Match { giver: none, taker: row, heat }
    })
  }

  matches
}
