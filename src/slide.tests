import ./samples { SmallFlows, Step, flow, flows_of, heat_in_degree, textbook_plant }

fn balance_of(hot: [Flow], cold: [Flow], gap: Gap) -> Balance {
  slide(Curve(hot), Curve(cold), gap)
}

test "the textbook's problem needs 20 kW of heating and 60 kW of cooling" {
  plant = textbook_plant()
  expect balance_of(plant.hot, plant.cold, 10)
    == Balance { recovered: 450, heating: 20, cooling: 60 }
}

test "nothing is recovered from flows that are too cool" {
  expect balance_of([flow(20, 60, 1)], [flow(50, 80, 2)], each(10, 10.01, 1_000_000))
    == Balance { recovered: 0, heating: 60, cooling: 40 }
}

test "a hundredth of a degree counts" {
  expect balance_of([flow(20, 60, 0.0001)], [flow(50, 80, 2)], 9.99)
    == Balance { recovered: 0.000001, heating: 59.999999, cooling: 0.003999 }
}

test "the largest flows fit" {
  wide = flow(-273.15, 1_000_000, 499_000)
  expect balance_of([wide], [wide], 1_000_000)
    == Balance { recovered: 136_301_850, heating: 499_000_000_000, cooling: 499_000_000_000 }

  steep = flow(0, 0.01, 50_000_000_000_000)
  expect balance_of([steep], [steep], 0)
    == Balance { recovered: 500_000_000_000, heating: 0, cooling: 0 }
}

// The model has no curves. It goes down a degree at a time, and lets the cold flows take what they
// can of the heat that's hot enough for them and hasn't been used yet.
test "sliding agrees with handing heat down a degree at a time" (
  hot: SmallFlows,
  cold: SmallFlows,
  gap: Step,
) {
  var spare = 0, recovered = 0, heating = 0
  for degree in reverse -20..20 {
    spare += heat_in_degree(hot, degree + gap)
    need = heat_in_degree(cold, degree)
    taken = min(need, spare)
    spare -= taken
    recovered += taken
    heating += need - taken
  }

  expect balance_of(flows_of(hot), flows_of(cold), Degrees(gap))
    == Balance { recovered: Heat(recovered), heating: Heat(heating), cooling: Heat(spare) }
}
