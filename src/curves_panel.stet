// The main panel: both curves after the slide, with the heat between them shaded.
import markup
import ./curve { Corner, Curve }
import ./figures { Figures }
import ./plot { Axis, Plot }
import ./study { Study }
import ./svg { Point, Rect, Segment, point }
import ./units { Degrees, Heat, is_amount, kilowatts }

pub type CurvesPlot = Plot<Heat, Degrees>

pub fn curves_plot(study: Study, area: Rect) -> CurvesPlot {
  low = min(study.hot.lowest(), study.cold.lowest())
  high = max(study.hot.highest(), study.cold.highest())
  margin = (high - low).div(14, :up)
  Plot {
    area,
    x_axis: Axis<Heat> {
      title: "Heat (kW)",
      low: 0,
      high: study.balance.cooling + study.cold.total(),
    },
    y_axis: Axis<Degrees> { title: "Temperature (°C)", low: low - margin, high: high + margin },
  }
}

// Draws all that goes behind the curves.
pub fn draw_backdrop(study: Study, written: Figures, plot: CurvesPlot) -> Html {
  cooling = study.balance.cooling
  var out = zones(study, written, plot)
  out.add(plot.frame())
  if study.balance.recovered > 0 {
    above = section(plot, study.hot, 0, from: cooling, to: study.hot.total())
    below = section(plot, study.cold, cooling, from: cooling, to: study.hot.total())
    out.add(svg.polygon("shading", above + below.reversed()))
  }

  out
}

pub fn draw_curves(study: Study, plot: CurvesPlot) -> Html {
  var out = curve_lines(plot, study.hot, 0, "hot")
  out.add(curve_lines(plot, study.cold, study.balance.cooling, "cold"))
  out
}

// Every straight piece of both curves, whether it's solid or dotted.
pub fn curve_segments(study: Study, plot: CurvesPlot) -> List<Segment> {
  segments(plot, study.hot, 0) + segments(plot, study.cold, study.balance.cooling)
}

fn segments(plot: CurvesPlot, curve: Curve, offset: Heat) -> List<Segment> {
  proved require is_amount(offset)

  var pieces = List<Segment>()
  for at in 1..curve.corners.size {
    pieces.push([
      place(plot, curve.corners[at - 1], offset),
      place(plot, curve.corners[at], offset),
    ])
  }

  pieces
}

// Tints the three parts of the heat axis, and gives their amounts above the plot. The labels have
// fixed places, since a part may be too narrow for its own.
fn zones(study: Study, written: Figures, plot: CurvesPlot) -> Html {
  area = plot.area
  balance = study.balance
  var out: Html = "", start: Heat = 0
  for (class, name, heat, amount, x, anchor) in [
    ("cooling", "Outside cooling", balance.cooling, written.cooling, area.left, svg.Anchor.start),
    (
      "recovered",
      "Heat recovered",
      balance.recovered,
      written.recovered,
      area.left + area.width / 2,
      svg.Anchor.middle,
    ),
    ("heating", "Outside heating", balance.heating, written.heating, area.right(), svg.Anchor.end),
  ] {
    zone = Rect { ..area, left: plot.x(start), width: plot.x(start + heat) - plot.x(start) }
    out.add(svg.rect("zone {class}", zone))
    out.add(svg.rect(class, Rect { ..zone, top: area.top - 6, height: 6 }))
    out.add(svg.text(class, point(x, area.top - 34), name, anchor))
    out.add(svg.text("heading {class}", point(x, area.top - 15), kilowatts(amount), anchor))
    start += heat
  }

  out
}

// `offset` is where the curve starts on the heat axis. A range with no flow in it is dotted.
fn curve_lines(plot: CurvesPlot, curve: Curve, offset: Heat, side: Str) -> Html {
  proved require is_amount(offset)

  var out: Html = "", run = List<Point>()
  for at, corner in curve.corners {
    here = place(plot, corner, offset)
    run.push(here)
    if corner.rate > 0 { continue }

    out.add(svg.line("curve {side}", run))
    run.clear()
    if curve.corners.get(at + 1) is some(next) {
      out.add(svg.line("skipped {side}", [here, place(plot, next, offset)]))
    }
  }

  out
}

// Returns the part of a curve that's between two places on the heat axis.
fn section(plot: CurvesPlot, curve: Curve, offset: Heat, from: Heat, to: Heat) -> List<Point> {
  proved require is_amount(offset) and is_amount(from) and is_amount(to)

  var points = List<Point>()
  for at in 1..curve.corners.size {
    (a, b) = (curve.corners[at - 1], curve.corners[at])
    (first, last) = (max(a.heat, from - offset), min(b.heat, to - offset))
    if first >= last { continue }

    for heat in [first, last] {
      part = F64(heat - a.heat) / F64(b.heat - a.heat)
      y = plot.y(a.temperature) * (1 - part) + plot.y(b.temperature) * part
      points.push(point(plot.x(offset + heat), y))
    }
  }

  points.dedup()
  points
}

fn place(plot: CurvesPlot, corner: Corner, offset: Heat) -> Point {
  proved require is_amount(offset) and is_amount(corner.heat)

  plot.at(offset + corner.heat, corner.temperature)
}
