// The five heat figures, as the report and the chart write them. They may be rounded, so the chart
// only uses them for its text, and takes its shapes from the study's exact heat.
import ./flows { total_heat }
import ./study { Study }
import ./units { Heat, is_amount }

// `given` is all of the hot flows' heat, and `needed` is all of the cold flows'.
pub data Figures { given: Heat, needed: Heat, recovered: Heat, heating: Heat, cooling: Heat }

spec fn exact_figures(study: Study) -> Figures {
  Figures {
    given: Heat.units(total_heat(study.hot.flows)),
    needed: Heat.units(total_heat(study.cold.flows)),
    recovered: study.balance.recovered,
    heating: study.balance.heating,
    cooling: study.balance.cooling,
  }
}

// A whole number that's less than 1 kW from the exact heat.
spec fn is_near(written: Heat, exact: Heat) -> Bool {
  written.units % Heat(1).units == 0 and -1 < written - exact < 1
}

// The nearest whole number, with a half going up.
spec fn is_nearest(written: Heat, exact: Heat) -> Bool {
  is_near(written, exact) and -0.5 < written - exact <= 0.5
}

pub fn heat_figures(study: Study, whole: Bool) -> Figures {
  // Rounded or not, a reader who checks the sums finds no heat lost or made up.
  claim result.recovered + result.heating == result.needed
  claim result.recovered + result.cooling == result.given
  claim result.recovered >= 0 and result.heating >= 0 and result.cooling >= 0

  claim if not whole { result == exact_figures(study) }
  claim if whole {
    is_nearest(result.given, exact_figures(study).given)
      and is_nearest(result.needed, exact_figures(study).needed)
      and is_nearest(result.recovered, study.balance.recovered)
      and is_near(result.heating, study.balance.heating)
      and is_near(result.cooling, study.balance.cooling)
  }

  exact = Figures {
    given: study.hot.total(),
    needed: study.cold.total(),
    recovered: study.balance.recovered,
    heating: study.balance.heating,
    cooling: study.balance.cooling,
  }

  if whole { in_whole_kilowatts(exact) } else { exact }
}

// Rounding all five on their own could write 10.5 + 10.5 = 21 as 11 + 11 = 21. So the heating and
// the cooling are what's left of their balances, which is their nearest kW whenever that adds up.
fn in_whole_kilowatts(exact: Figures) -> Figures {
  proved require is_amount(exact.given) and is_amount(exact.needed) and is_amount(exact.recovered)

  given = nearest_kilowatt(exact.given)
  needed = nearest_kilowatt(exact.needed)
  recovered = nearest_kilowatt(exact.recovered)
  Figures { given, needed, recovered, heating: needed - recovered, cooling: given - recovered }
}

fn nearest_kilowatt(heat: Heat) -> Heat {
  proved require is_amount(heat)

  Heat(heat.to_int(:half_up))
}
