// Marks each pinch on the main panel, and labels those that there's room for.
import markup
import ./curves_panel { CurvesPlot }
import ./pinches { Pinch }
import ./report { cold_side, hot_side, pinch_name }
import ./study { Study }
import ./svg { Point, Rect, point }
import ./units { Temperature }

// The two ends of the gap, at one place on the heat axis.
data Span { hot: Point, cold: Point }

// Fills the gap along each pinch that's longer than a point.
pub fn draw_pinch_bands(study: Study, plot: CurvesPlot) -> Html {
  var out: Html = ""
  for pinch in study.pinches {
    if pinch.low == pinch.high { continue }
    spans = temperatures_along(study, pinch).map(t => span_at(study, plot, t))
    outline = spans.map(span => span.hot) + spans.reversed().map(span => span.cold)
    out.add(svg.polygon("pinch-band", outline))
  }

  out
}

pub fn draw_pinches(study: Study, plot: CurvesPlot) -> Html {
  var marks: Html = "", labels: Html = "", taken = List<Rect>()
  for at, pinch in study.pinches {
    (first, last) = (span_at(study, plot, pinch.low), span_at(study, plot, pinch.high))
    marks.add(mark(first))
    if pinch.high > pinch.low { marks.add(mark(last)) }

    lines = [pinch_name(study, at), hot_side(pinch, study.gap), cold_side(pinch)]
    widest = lines.map(line => svg.text_width(line, 13)).max() else panic("a label has lines")
    width = widest + 2 * label_padding
    var places = clear_placements(width, first, last)
    if at == 0 or at == study.pinches.size - 1 { places += edge_placements(width, first, last) }
    if places.first_where(place => is_free(place.box, plot.area, taken)) is some(place) {
      taken.push(place.box)
      labels.add(label(lines, place))
    }
  }

  // The marks go on top, so that no label can hide one.
  labels.add(marks)
  labels
}

fn is_free(box: Rect, area: Rect, taken: [Rect]) -> Bool {
  area.contains(box) and not taken.any(other => other.overlaps(box))
}

// The ends of a long pinch, and the cold curve's corners between them.
fn temperatures_along(study: Study, pinch: Pinch) -> List<Temperature> {
  corners = study.cold.corners
  first = corners.partition_point(corner => corner.temperature <= pinch.low)
  var temperatures: List<Temperature> = [pinch.low]
  for corner in corners[first..] {
    if corner.temperature >= pinch.high { break }
    temperatures.push(corner.temperature)
  }

  temperatures.push(pinch.high)
  temperatures
}

fn span_at(study: Study, plot: CurvesPlot, t: Temperature) -> Span {
  heat = study.balance.cooling + study.cold.heat_at(t)
  Span { hot: plot.at(heat, t + study.gap), cold: plot.at(heat, t) }
}

fn mark(span: Span) -> Html {
  var out = svg.line("pinch", [span.cold, span.hot])
  for at in [span.cold, span.hot] { out.add(svg.dot("pinch-dot", at, 4)) }
  out
}

const label_height = 60.0
const label_padding = 9.0

// A label's box, and the line from the pinch to one of its corners.
data Placement { box: Rect, leader: [Point; 2] }

// Returns the places where a label of this width could go, best first. Both curves only rise, so
// neither passes below and to the right of a point on the cold one, or above and to the left of a
// point on the hot one.
fn clear_placements(width: F64, first: Span, last: Span) -> List<Placement> {
  var places = List<Placement>()
  for (dx, dy) in [(22.0, 22.0), (130.0, 6.0), (6.0, 6.0)] {
    for span in [first, last] {
      places.push(placement(width, span.cold, dx, dy, to_right: true))
      places.push(placement(width, span.hot, -dx, -dy, to_right: false))
    }
  }

  places
}

// The first and last pinches may be in a corner of the plot, where a label has to risk covering
// part of a curve. One of these places is always inside the plot.
fn edge_placements(width: F64, first: Span, last: Span) -> List<Placement> {
  var places = List<Placement>()
  for dy in [110.0, 22.0] {
    places.push(placement(width, first.hot, 6, -dy, to_right: true))
    places.push(placement(width, last.cold, -6, dy, to_right: false))
  }

  places.push(placement(width, first.hot, 22, 6, to_right: true))
  places.push(placement(width, last.cold, -22, -6, to_right: false))
  places
}

fn placement(width: F64, from: Point, dx: F64, dy: F64, to_right: Bool) -> Placement {
  corner = point(from.x + dx, from.y + dy)
  left = if to_right { corner.x } else { corner.x - width }
  top = if dy > 0 { corner.y } else { corner.y - label_height }
  Placement { box: Rect { left, top, width, height: label_height }, leader: [from, corner] }
}

fn label(lines: [Text; 3], place: Placement) -> Html {
  box = place.box
  var out = svg.line("leader", place.leader)
  out.add(svg.rect("label", box))
  for at, class in ["pinch-name", "hot", "cold"] {
    out.add(
      svg.text(class, point(box.left + label_padding, box.top + 19 + 16 * F64(at)), lines[at])
    )
  }

  out
}
