// Matches the flows in one part of a plant, a band at a time. As in the slide, its temperatures are
// the cold flows', and the hot flows are lowered by the gap to meet them.
import ./flows { Flow, Side }
import ./study { Study }
import ./units { Degrees, Heat, heat_over }

// Heat that's matched in one band. The giver is a row among the hot flows, and the taker among the
// cold ones. Band 0 is between the first two edges.
pub data Transfer { band: Size, giver: Size, taker: Size, heat: Heat } where heat > 0

pub fn Transfer.row(self, side: Side) -> Size {
  if side is :hot { @giver } else { @taker }
}

// `edges` go from the coldest to the hottest. Hot flows choose from the coldest band up, and cold
// flows from the hottest down, so whatever is open is at a temperature that suits the chooser.
pub fn sweep(study: Study, edges: [Degrees], choosing: Side) -> List<Transfer> {
  require edges.size > 0

  choosers = flows_on(study, choosing)
  var open = List.filled(flows_on(study, choosing.other()).size, Heat(0))
  var partners = List.filled(choosers.size, List<Size>())
  var transfers = List<Transfer>()
  count = edges.size - 1
  for step in 0..count {
    band = if choosing is :hot { step } else { count - 1 - step }
    (low, high) = (edges[band], edges[band + 1])
    add_to(edit open, heats(study, choosing.other(), low, high))
    var left = heats(study, choosing, low, high)
    transfers.append(match_band(band, choosing, choosers, edit left, edit open, edit partners))
  }

  transfers
}

fn add_to(edit open: List<Heat>, added: [Heat]) {
  for row, heat in added { open[row] += heat }
}

// Matches what the choosers have `left` in one band with what's `open`, until either runs out.
fn match_band(
  band: Size,
  choosing: Side,
  choosers: [Flow],
  edit left: List<Heat>,
  edit open: List<Heat>,
  edit partners: List<List<Size>>,
) -> List<Transfer> {
  var transfers = List<Transfer>()
  loop {
    chooser = next_chooser(choosers, left) else break
    partner = next_partner(partners[chooser], open) else break
    heat = min(left[chooser], open[partner])
    left[chooser] -= heat
    open[partner] -= heat
    partners[chooser].push_unique(partner)
    (giver, taker) = if choosing is :hot { (chooser, partner) } else { (partner, chooser) }
    transfers.push(Transfer { band, giver, taker, heat })
  }

  transfers
}

// The flow with the largest heat per degree that has any heat left, or the first of those that tie.
fn next_chooser(choosers: [Flow], left: [Heat]) -> Size? {
  var best: Size? = none
  for row, flow in choosers {
    if left[row] > 0 and not (best is some(rival) and choosers[rival].rate >= flow.rate) {
      best = row
    }
  }

  best
}

// `partners` are the rows that the chooser is matched with, in the order that it first chose them.
fn next_partner(partners: [Size], open: [Heat]) -> Size? {
  if partners.first_where(row => open[row] > 0) is some(row) { return row }

  most = try open.find_max_by(heat => heat)
  if open[most] > 0 { most } else { none }
}

pub fn flows_on(study: Study, side: Side) -> [Flow] {
  if side is :hot { study.hot.flows } else { study.cold.flows }
}

// The heat that each of one side's flows has between two temperatures.
pub fn heats(study: Study, side: Side, low: Degrees, high: Degrees) -> List<Heat> {
  lowered: Degrees = if side is :hot { study.gap } else { 0 }
  flows_on(study, side).map(flow => {
    heat_over(flow.rate, max(min(flow.high - lowered, high) - max(flow.low - lowered, low), 0))
  })
}
