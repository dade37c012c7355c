// A study in words. The chart uses the same words for its pinches.
import ./pinches { Pinch }
import ./study { Study }
import ./units { Degrees, Gap, celsius, figure, kilowatts }

pub fn report(study: Study) -> Text {
  balance = study.balance
  lines = [
    "Smallest gap:     {celsius(study.gap)}",
    "Hot flows give:   {kilowatts(study.hot.total())}",
    "Cold flows need:  {kilowatts(study.cold.total())}",
    "Heat recovered:   {kilowatts(balance.recovered)}",
    "Outside heating:  {kilowatts(balance.heating)}",
    "Outside cooling:  {kilowatts(balance.cooling)}",
  ]
  (lines.join("\n") + "\n") + pinch_lines(study).join("\n") + "\n"
}

// A line for each pinch, or else one that says why there's none.
pub fn pinch_lines(study: Study) -> List<Text> {
  if study.why_unpinched() is some(reason) {
    gap = celsius(study.gap)
    return [
      match reason {
        :too_cool => "No pinch: no hot flow starts as much as {gap} above a cold one."
        :hot_used_up =>
          "No pinch: all of the hot flows' heat is reused before the gap closes to {gap}."
        :cold_satisfied =>
          "No pinch: the cold flows get all that they need before the gap closes to {gap}."
      },
    ]
  }

  var lines = List<Text>()
  for at, pinch in study.pinches {
    lines.push("{pinch_name(study, at)}: {hot_side(pinch, study.gap)}, {cold_side(pinch)}")
  }

  lines
}

pub fn pinch_name(study: Study, at: Size) -> Text {
  if study.pinches.size == 1 { "Pinch" } else { "Pinch {at + 1}" }
}

pub fn hot_side(pinch: Pinch, gap: Gap) -> Text { "{range(pinch.low + gap, pinch.high + gap)} hot" }
pub fn cold_side(pinch: Pinch) -> Text { "{range(pinch.low, pinch.high)} cold" }

fn range(low: Degrees, high: Degrees) -> Text {
  if low == high { celsius(low) } else { "{figure(low)} to {celsius(high)}" }
}
