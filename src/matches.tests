import ./flows { Flow }
import ./samples { ScaledPlant, Shape, SmallFlow, SmallFlows, Step, small_study }

fn line(giver: Size?, taker: Size?, heat: Heat) -> Match { Match { giver, taker, heat } }

test "the textbook's flows are matched on each side of its pinch" {
  expect find_matches(Shape.textbook.study()) == [
    Part { low: 80, high: none, matches: [line(0, 1, 240), line(1, 0, 90), line(none, 0, 20)] },
    Part { low: none, high: 80, matches: [line(0, 0, 90), line(1, 0, 30), line(1, none, 60)] },
  ]
}

test "a stretch of pinch with no flow in it is left out" {
  expect find_matches(Shape.skipped_pinch.study()).map(part => (part.low, part.high))
    == [(some(150), none), (none, some(50))]
}

test "flows that only just miss each other are left to the outside" {
  expect find_matches(Shape.end_to_end.study()) == [
    Part { low: 50, high: none, matches: [line(none, 0, 30)] },
    Part { low: none, high: 50, matches: [line(0, none, 80)] },
  ]
  expect find_matches(Shape.too_cool.study())
    == [Part { low: none, high: none, matches: [line(0, none, 35), line(none, 0, 30)] }]
}

test "at any size, the lines add up to each flow's heat and to the heat recovered" (
  plant: ScaledPlant,
) {
  study = plant.study()
  lines = find_matches(study).flat_map(part => part.matches)
  for row, hot in study.hot.flows {
    expect total(lines.filter(each => each.giver == row)) == heat_of(hot)
  }

  for row, cold in study.cold.flows {
    expect total(lines.filter(each => each.taker == row)) == heat_of(cold)
  }

  expect total(lines.filter(each => each.giver is not none and each.taker is not none))
    == study.balance.recovered.units
}

fn total(lines: [Match]) -> Int { lines.sum(each => each.heat.units) }
fn heat_of(flow: Flow) -> Int { flow.rate.units * (flow.high - flow.low).units }

// The model follows the rules in NOTES.md word for word, in whole degrees and kW. Unlike the code,
// it raises the cold flows, and keeps a table of every pair.
test "the matches agree with a plain model" (hot: SmallFlows, cold: SmallFlows, gap: Step) {
  study = small_study(hot, cold, gap)
  raised = cold.map(each => ModelFlow { ..model_flow(each), low: each.low + gap })
  var cuts: List<Temperature?> = [none]
  for pinch in study.pinches {
    cuts.push_unique(pinch.low)
    cuts.push_unique(pinch.high)
  }

  cuts.push(none)
  var parts = List<Part>()
  for at in 1..cuts.size {
    (low, high) = (cuts[at - 1], cuts[at])
    matches = model_matches(
      hot.map(each => model_flow(each)),
      raised,
      from: (low else -99).to_int(:down) + gap,
      to: (high else 99).to_int(:down) + gap,
      cold_chooses: at == 1 and study.balance.cooling > 0,
    )
    if matches.size > 0 { parts.insert(0, Part { low, high, matches }) }
  }

  expect find_matches(study) == parts
}

data ModelFlow { low: Int, span: Int, rate: Int }

fn model_flow(small: SmallFlow) -> ModelFlow {
  ModelFlow { low: small.low, span: small.span, rate: small.rate }
}

fn ModelFlow.heat(self, from: Int, to: Int) -> Int {
  var heat = 0
  for degree in from..to {
    if @low <= degree < @low + @span { heat += @rate }
  }

  heat
}

fn model_matches(
  hot: [ModelFlow],
  cold: [ModelFlow],
  from: Int,
  to: Int,
  cold_chooses: Bool,
) -> List<Match> {
  var bands = List<(Int, Int)>(), start = from
  for t in from + 1..=to {
    if t == to or (hot + cold).any(each => t == each.low or t == each.low + each.span) {
      bands.insert(if cold_chooses { 0 } else { bands.size }, (start, t))
      start = t
    }
  }

  (choosers, others) = if cold_chooses { (cold, hot) } else { (hot, cold) }
  var open = List.filled(others.size, 0), unmet = List.filled(choosers.size, 0)
  var pairs = Map<(Int, Int), Int>()  // in the order that they were first chosen
  for (low, high) in bands {
    for row, other in others { open[row] += other.heat(low, high) }
    for chooser in List
        .filled_by(choosers.size, row => (-choosers[row].rate, row))
        .sorted()
        .map(key => key.1) {
      var left = choosers[chooser].heat(low, high)
      known = pairs.keys().filter(pair => pair.0 == chooser).map(pair => pair.1)
      by_open = List.filled_by(others.size, row => (-open[row], row)).sorted().map(key => key.1)
      for other in known + by_open {
        heat = min(left, open[other])
        if heat > 0 { pairs.get_or_insert((chooser, other), 0) += heat }
        left -= heat
        open[other] -= heat
      }

      unmet[chooser] += left
    }
  }

  (cooling, heating) = if cold_chooses { (open, unmet) } else { (unmet, open) }
  var lines = List<Match>()
  for giver in 0..hot.size {
    for taker in 0..cold.size {
      if pairs.get(if cold_chooses { (taker, giver) } else { (giver, taker) }) is some(heat) {
        lines.push(line(giver, taker, Heat(heat)))
      }
    }

    if cooling[giver] > 0 { lines.push(line(giver, none, Heat(cooling[giver]))) }
  }

  for taker, heat in heating {
    if heat > 0 { lines.push(line(none, taker, Heat(heat))) }
  }

  lines
}
