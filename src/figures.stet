// The five heat figures, as the report and the chart write them. Nothing is drawn to these.
import ./study { Study }
import ./units { Heat, is_amount }

// `given` is all of the hot flows' heat, and `needed` is all of the cold flows'.
pub data Figures { given: Heat, needed: Heat, recovered: Heat, heating: Heat, cooling: Heat }

pub fn heat_figures(study: Study, whole: Bool) -> Figures {
  exact = Figures {
    given: study.hot.total(),
    needed: study.cold.total(),
    recovered: study.balance.recovered,
    heating: study.balance.heating,
    cooling: study.balance.cooling,
  }

  if whole { in_whole_kilowatts(exact) } else { exact }
}

// Rounding all five on their own could write 10.5 + 10.5 = 21 as 11 + 11 = 21. So the heating and
// the cooling are what's left of their balances, which is their nearest kW whenever that adds up.
fn in_whole_kilowatts(exact: Figures) -> Figures {
  given = nearest_kilowatt(exact.given)
  needed = nearest_kilowatt(exact.needed)
  recovered = nearest_kilowatt(exact.recovered)
  Figures { given, needed, recovered, heating: needed - recovered, cooling: given - recovered }
}

fn nearest_kilowatt(heat: Heat) -> Heat {
  proved require is_amount(heat)

  Heat(heat.to_int(:half_up))
}
