import ./samples { SmallFlows, flow, flows_of, heat_in_degree }

test "overlapping flows add up, and a range with no flow adds nothing" {
  curve = Curve([flow(200, 250, 0.5), flow(60, 170, 3), flow(30, 150, 1.5)])
  expect curve.corners == [
    Corner { temperature: 30, heat: 0, rate: 1.5 },
    Corner { temperature: 60, heat: 45, rate: 4.5 },
    Corner { temperature: 150, heat: 450, rate: 3 },
    Corner { temperature: 170, heat: 510, rate: 0 },
    Corner { temperature: 200, heat: 510, rate: 0.5 },
    Corner { temperature: 250, heat: 535, rate: 0 },
  ]
  expect (curve.lowest(), curve.highest(), curve.total()) == (30, 250, 535)
  expect curve.heat_at(60.01) == 45.045
}

test "a curve agrees with adding up its flows a degree at a time" (small: SmallFlows) {
  curve = Curve(flows_of(small))
  var heat = 0
  for degree in -2..20 {
    expect curve.heat_at(Degrees(degree)) == Heat(heat)
    heat += heat_in_degree(small, degree)
  }

  expect curve.total() == Heat(heat)
}
