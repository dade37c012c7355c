import ./flows { Flow }
import ./samples { SmallFlows, Step, flow, flows_of, heat_in_degree, textbook_plant }

fn pinches_of(hot_flows: [Flow], cold_flows: [Flow], gap: Gap) -> List<Pinch> {
  hot = Curve(hot_flows)
  cold = Curve(cold_flows)
  find_pinches(hot, cold, gap, slide.slide(hot, cold, gap).cooling)
}

fn point(t: Degrees) -> Pinch { Pinch { low: t, high: t } }

test "the textbook's problem is pinched at 80 °C on the cold side" {
  plant = textbook_plant()
  expect pinches_of(plant.hot, plant.cold, 10) == [point(80)]
}

test "tied points are all found, and one that misses by a millionth of a kW isn't" {
  cold = [flow(40, 80, 3), flow(80, 120, 1), flow(120, 160, 3)]
  hot = [flow(30, 170, 2)]
  expect pinches_of(hot, cold, 10) == [point(40), point(120)]
  expect pinches_of(hot, [cold[0], cold[1], cold[2], flow(60, 60.01, 0.0001)], 10) == [point(40)]
}

test "curves that run side by side make one long pinch" {
  expect pinches_of([flow(30, 100, 2), flow(100, 150, 2)], [flow(50, 200, 2)], 10)
    == [Pinch { low: 50, high: 140 }]
}

test "a range that both curves skip is pinched from end to end" {
  hot = [flow(20, 60, 2), flow(160, 200, 1)]
  cold = [flow(30, 50, 1), flow(150, 180, 3)]
  expect pinches_of(hot, cold, 10) == [Pinch { low: 50, high: 150 }]
}

test "there's no pinch if one side runs out first, or the flows are too cool" {
  expect pinches_of([flow(200, 300, 1)], [flow(20, 100, 5)], 10) == []
  expect pinches_of([flow(200, 300, 5)], [flow(20, 100, 1)], 10) == []
  expect pinches_of([flow(20, 59.99, 1)], [flow(50, 80, 1)], 10) == []
}

test "curves that only touch at their ends are pinched there" {
  expect pinches_of([flow(20, 60, 1)], [flow(50, 80, 1)], 10) == [point(50)]
}

// The model hands heat down half a degree at a time, so that it also looks between the bends. A
// pinch is where both curves reach, and no heat passes down, once just enough heating is added.
test "pinches are where no heat passes down" (hot: SmallFlows, cold: SmallFlows, gap: Step) {
  var passing = List<(Int, Int)>(), heat = 0
  for half in reverse -40..40 {
    heat += heat_in_degree(hot, half.floor_div(2) + gap) - heat_in_degree(cold, half.floor_div(2))
    passing.push((half, heat))
  }

  least = passing.map(each => each.1).min() else panic("there are 80 steps")
  pinches = pinches_of(flows_of(hot), flows_of(cold), Degrees(gap))
  for (half, passed) in passing {
    t = Degrees.units(half * 50)
    is_pinch = passed == least and reaches(cold, half) and reaches(hot, half + 2 * gap)
    expect pinches.count(pinch => pinch.low <= t <= pinch.high) == if is_pinch { 1 } else { 0 }
  }

  // One pinch is never split in two.
  for at in 1..pinches.size { expect pinches[at].low - pinches[at - 1].high >= 2 }
}

fn reaches(flows: SmallFlows, half: Int) -> Bool {
  flows.any(each => 2 * each.low <= half) and flows.any(each => half <= 2 * (each.low + each.span))
}
