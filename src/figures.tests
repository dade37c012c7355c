import ./flows { Plant }
import ./samples { ScaledPlant, flow }
import ./units { Rate, max_total_heat }

test "heat is rounded to the nearest kW, with a half going up" {
  expect nearest_kilowatt(163.5) == 164 and nearest_kilowatt(1232.5) == 1233
  expect nearest_kilowatt(999.6) == 1000 and nearest_kilowatt(0.4) == 0
  expect nearest_kilowatt(0.499999) == 0 and nearest_kilowatt(0.5) == 1
  expect nearest_kilowatt(max_total_heat - 0.500001) == max_total_heat - 1
  expect nearest_kilowatt(max_total_heat) == max_total_heat
}

// The figures of a plant that has these amounts, in kW.
fn whole_figures(recovered: Rate, heating: Rate, cooling: Rate) -> Figures {
  hot = [flow(0, 1, cooling), flow(100, 101, recovered)]
  cold = [flow(50, 51, recovered), flow(200, 201, heating)]
  heat_figures(Study(Plant { hot, cold }, 10), whole: true)
}

test "the heating or the cooling is rounded the other way only if its own balance needs that" {
  expect whole_figures(recovered: 10.5, heating: 20.5, cooling: 30.4)
    == Figures { given: 41, needed: 31, recovered: 11, heating: 20, cooling: 30 }
  expect whole_figures(recovered: 10.4, heating: 20.6, cooling: 30.4)
    == Figures { given: 41, needed: 31, recovered: 10, heating: 21, cooling: 31 }
  expect whole_figures(recovered: 0.4, heating: 0.4, cooling: 0.4)
    == Figures { given: 1, needed: 1, recovered: 0, heating: 1, cooling: 1 }
  expect whole_figures(recovered: 0.5, heating: 0.5, cooling: 0.5)
    == Figures { given: 1, needed: 1, recovered: 1, heating: 0, cooling: 0 }
}

// A plain model of the rules, which looks at the digits.
fn rounded(heat: Heat) -> Heat {
  (digits, some(places)) = heat.text().cut('.') else panic("a heat has decimal places")
  below = Heat.read(digits) else panic("that's a number")
  if places[0] >= '5' { below + 1 } else { below }
}

fn rounded_to_fit(heat: Heat, recovered: Heat, total: Heat) -> Heat {
  nearest = rounded(heat)
  if rounded(recovered) + nearest == rounded(total) { return nearest }
  if nearest > heat { nearest - 1 } else { nearest + 1 }
}

test "the whole figures match a plain model, and add up" (plant: ScaledPlant) {
  study = plant.study()
  (given, needed, balance) = (study.hot.total(), study.cold.total(), study.balance)
  whole = heat_figures(study, whole: true)
  expect whole == Figures {
    given: rounded(given),
    needed: rounded(needed),
    recovered: rounded(balance.recovered),
    heating: rounded_to_fit(balance.heating, balance.recovered, needed),
    cooling: rounded_to_fit(balance.cooling, balance.recovered, given),
  }

  expect whole.recovered + whole.heating == whole.needed
  expect whole.recovered + whole.cooling == whole.given
}
