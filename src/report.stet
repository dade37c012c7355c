// A study in words. The chart uses the same words for its pinches and its matches.
import ./figures { heat_figures }
import ./matches { Match, Part, find_matches }
import ./names { outside_cooling, outside_heating }
import ./pinches { Pinch }
import ./study { Study }
import ./units { Degrees, Gap, celsius, figure, kilowatts }

pub fn report(study: Study, with_matches: Bool = false, whole: Bool = false) -> Text {
  heat = heat_figures(study, whole)
  lines = [
    "Smallest gap:     {celsius(study.gap)}",
    "Hot flows give:   {kilowatts(heat.given)}",
    "Cold flows need:  {kilowatts(heat.needed)}",
    "Heat recovered:   {kilowatts(heat.recovered)}",
    "Outside heating:  {kilowatts(heat.heating)}",
    "Outside cooling:  {kilowatts(heat.cooling)}",
  ]
  figures = (lines.join("\n") + "\n") + pinch_lines(study).join("\n") + "\n"
  if with_matches { "{figures}\n{matches_report(study)}" } else { figures }
}

fn matches_report(study: Study) -> Text {
  var text = ""
  for part in find_matches(study) {
    text.add("{part_heading(part, study.gap)}\n")
    for each in part.matches { text.add("  {match_line(study, each, name => name)}\n") }
  }

  text
}

pub fn part_heading(part: Part, gap: Gap) -> Text {
  match (part.low, part.high) {
    (none, none) => "Matches:"
    (some(low), none) => "Matches above {celsius(low + gap)} hot:"
    (none, some(high)) => "Matches below {celsius(high + gap)} hot:"
    (some(low), some(high)) => "Matches between {figure(low + gap)} and {celsius(high + gap)} hot:"
  }
}

// `show` says how a flow's name is written.
pub fn match_line(study: Study, line: Match, show: fn(Str) -> Text) -> Text {
  proved require matches.names_flows(study, line)

  giver: Text = if line.giver is some(row) {
    show(study.hot.flows[row].name)
  } else {
    outside_heating
  }

  taker: Text = if line.taker is some(row) {
    show(study.cold.flows[row].name)
  } else {
    outside_cooling
  }

  "{kilowatts(line.heat)} from {giver} to {taker}"
}

// A line for each pinch, or else one that says why there's none.
pub fn pinch_lines(study: Study) -> List<Text> {
  if study.why_unpinched() is some(reason) {
    gap = celsius(study.gap)
    return [
      match reason {
        :too_cool => "No pinch: no hot flow starts as much as {gap} above a cold one."
        :hot_used_up =>
          "No pinch: all of the hot flows' heat is reused before the gap closes to {gap}."
        :cold_satisfied =>
          "No pinch: the cold flows get all that they need before the gap closes to {gap}."
      },
    ]
  }

  var lines = List<Text>()
  for at, pinch in study.pinches {
    lines.push("{pinch_name(study, at)}: {hot_side(pinch, study.gap)}, {cold_side(pinch)}")
  }

  lines
}

pub fn pinch_name(study: Study, at: Size) -> Text {
  if study.pinches.size == 1 { "Pinch" } else { "Pinch {at + 1}" }
}

pub fn hot_side(pinch: Pinch, gap: Gap) -> Text { "{range(pinch.low + gap, pinch.high + gap)} hot" }
pub fn cold_side(pinch: Pinch) -> Text { "{range(pinch.low, pinch.high)} cold" }

fn range(low: Degrees, high: Degrees) -> Text {
  if low == high { celsius(low) } else { "{figure(low)} to {celsius(high)}" }
}
