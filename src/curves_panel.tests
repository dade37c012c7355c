import ./chart { chart }
import ./flows { Plant }
import ./picture {
  Panel, boxes, elements, follows, is_close, read_curves_panel, shapes, writings, y_at,
}
import ./samples { ScaledPlant, Shape, SmallFlows, Step, flow, small_study }
import ./slide { Balance }

test "by the numbers on its axes, the main panel is right for each shape of plant" {
  expect_true_panel(each(Shape.all).study())
}

test "by the numbers on its axes, the main panel is right for any plant" (plant: ScaledPlant) {
  expect_true_panel(plant.study())
}

test "the textbook's amounts are over their zones" {
  drawn = chart(Shape.textbook.study(), "Works")
  expect elements(drawn, "heading cooling")[0].contains(">60 kW<")
  expect elements(drawn, "heading recovered")[0].contains(">450 kW<")
  expect elements(drawn, "heading heating")[0].contains(">20 kW<")
}

test "a range with no flow is dotted" {
  plant = Plant { hot: [flow(20, 60, 2), flow(160, 200, 1)], cold: [flow(30, 180, 1)] }
  drawn = chart(Study(plant, 10), "")
  expect shapes(drawn, "curve hot").size == 2 and shapes(drawn, "skipped cold").size == 0
  expect shapes(drawn, "skipped hot") is [[a, b]] and a.x == b.x and a.y > b.y
}

// Positions are rounded to 0.01 px, and a steep line magnifies that.
const tolerance = 0.5

// The tests above trust the study's corners. This one measures only the lines that are drawn.
test "as drawn, the curves keep the gap, and the shading is just what's between them" (
  hot: SmallFlows,
  cold: SmallFlows,
  gap: Step,
) {
  study = small_study(hot, cold, gap)
  drawn = chart(study, "")
  panel = read_curves_panel(drawn)
  (hot_lines, cold_lines) = (shapes(drawn, "curve hot"), shapes(drawn, "curve cold"))
  shading = shapes(drawn, "shading")

  // Every corner is at a whole kW, so this looks halfway between them.
  var overlap: Heat = 0
  for kilowatt in 0..(study.balance.cooling + study.cold.total()).to_int(:down) {
    x = panel.x.pixel(F64(kilowatt) + 0.5)
    (some(hot_y), some(cold_y)) = (y_at(hot_lines, x), y_at(cold_lines, x)) else {
      expect y_at(shading, x) is none
      continue
    }

    overlap += 1
    expect cold_y - hot_y >= panel.y.pixel(0) - panel.y.pixel(F64(gap)) - tolerance
    expect y_at(shading, x) is some(top) and (top - hot_y).abs() < tolerance
    expect y_at([shading[0].reversed()], x) is some(bottom) and (bottom - cold_y).abs() < tolerance
  }

  expect overlap == study.balance.recovered
}

fn expect_true_panel(study: Study) {
  drawn = chart(study, "")
  panel = read_curves_panel(drawn)
  Balance { recovered, heating, cooling } = study.balance
  expect_curve(drawn, panel, "hot", study.hot, 0)
  expect_curve(drawn, panel, "cold", study.cold, cooling)
  expect_shading(drawn, panel, study)
  expect_zone(drawn, panel, "cooling", "Outside cooling", 0, cooling)
  expect_zone(drawn, panel, "recovered", "Heat recovered", cooling, recovered)
  expect_zone(drawn, panel, "heating", "Outside heating", cooling + recovered, heating)
}

// Each pair of neighboring corners is joined, by a dotted line if there's no heat between them.
fn expect_curve(drawn: Str, panel: Panel, side: Str, curve: Curve, offset: Heat) {
  var solid = List<Point>(), dotted = List<Point>()
  for at in 1..curve.corners.size {
    (a, b) = (curve.corners[at - 1], curve.corners[at])
    edit ends = if a.heat == b.heat { dotted } else { solid }
    ends.push(panel.at(offset + a.heat, a.temperature))
    ends.push(panel.at(offset + b.heat, b.temperature))
  }

  expect follows(segment_ends(shapes(drawn, "curve {side}")), solid)
  expect follows(segment_ends(shapes(drawn, "skipped {side}")), dotted)
}

fn segment_ends(lines: [List<Point>]) -> List<Point> {
  var ends = List<Point>()
  for line in lines {
    for at in 1..line.size { ends.extend(line[at - 1..at + 1]) }
  }

  ends
}

// The outline goes along the hot curve where they overlap, and comes back along the cold one.
fn expect_shading(drawn: Str, panel: Panel, study: Study) {
  Balance { recovered, cooling, .. } = study.balance
  if recovered == 0 {
    expect shapes(drawn, "shading").is_empty()
    return
  }

  above = curve_between(panel, study.hot, 0, cooling, cooling + recovered)
  below = curve_between(panel, study.cold, cooling, 0, recovered)
  expect shapes(drawn, "shading") is [outline] and follows(outline, above + below.reversed())
}

// `from` and `to` are in the curve's own heat, before it's slid along by `offset`.
fn curve_between(panel: Panel, curve: Curve, offset: Heat, from: Heat, to: Heat) -> List<Point> {
  first = curve.corners.last_where(corner => corner.heat <= from) else panic("a curve starts at 0")
  last = curve.corners.last_where(corner => corner.heat < to) else panic("a curve starts at 0")
  var points: List<Point> = [point_after(panel, first, offset, from)]
  for corner in curve.corners {
    if from < corner.heat < to {
      points.push(panel.at(offset + corner.heat, corner.temperature))
    }
  }

  points + [point_after(panel, last, offset, to)]
}

fn point_after(panel: Panel, corner: Corner, offset: Heat, heat: Heat) -> Point {
  temperature = F64(corner.temperature) + F64(heat - corner.heat) / F64(corner.rate)
  point(panel.x.pixel(F64(offset + heat)), panel.y.pixel(temperature))
}

// The tint and the bar above it span the zone's heat, and its amount is written under its name.
fn expect_zone(drawn: Str, panel: Panel, class: Str, name: Str, start: Heat, heat: Heat) {
  parts = boxes(drawn, "zone {class}") + boxes(drawn, class)
  expect parts.size == 2
  for part in parts {
    expect is_close(part.left, panel.x.pixel(F64(start)))
    expect is_close(part.right(), panel.x.pixel(F64(start + heat)))
  }

  (title, amount) = (writings(drawn, class)[0], writings(drawn, "heading {class}")[0])
  expect title.words == name and amount.words == kilowatts(heat)
  expect title.at.x == amount.at.x and title.at.y < amount.at.y < panel.area.top
}
