import ./units { Degrees, Heat, Temperature }

fn axis<D: Decimal>(low: D, high: D) -> Axis<D> { Axis { title: "", low, high } }

test "ticks are round numbers inside the axis" {
  expect axis<Degrees>(-12, 130).ticks() == [0, 20, 40, 60, 80, 100, 120]
  expect axis<Degrees>(-0.01, 0.01).ticks() == [-0.01, 0, 0.01]
  expect axis<Heat>(0, 1_000_000_000_000).ticks().size == 6
}

test "an axis never has too few ticks or too many" (a: Temperature, b: Temperature) {
  if a == b { return }
  ticks = axis<Degrees>(min(a, b), max(a, b)).ticks()
  expect 2 <= ticks.size <= 9
  expect ticks.all(tick => min(a, b) <= tick <= max(a, b))
}

test "values grow to the right and upward" {
  area = Rect { left: 10, top: 20, width: 200, height: 100 }
  plot = Plot { area, x_axis: axis<Heat>(0, 50), y_axis: axis<Degrees>(-10, 30) }
  expect plot.at(0, -10) == point(10, 120)
  expect plot.at(25, 30) == point(110, 20)
  expect plot.frame().text().contains("x='210' y='140' text-anchor='middle'>50<")
}
