// Marks each pinch on the main panel, and labels those that there's room for.
import markup
import ./curves_panel { CurvesPlot, curve_segments }
import ./lettering
import ./pinches { Pinch }
import ./report { cold_side, hot_side, pinch_name }
import ./study { Study }
import ./svg { Point, Rect, Segment, point }
import ./units { Temperature }

// The two ends of the gap, at one place on the heat axis.
data Span { hot: Point, cold: Point }

// Fills the gap along each pinch that's longer than a point.
pub fn draw_pinch_bands(study: Study, plot: CurvesPlot) -> Html {
  var out: Html = ""
  for pinch in study.pinches {
    if pinch.low == pinch.high { continue }
    spans = temperatures_along(study, pinch).map(t => span_at(study, plot, t))
    outline = spans.map(span => span.hot) + spans.reversed().map(span => span.cold)
    out.add(svg.polygon("pinch-band", outline))
  }

  out
}

// More pinches than this are a crowd, where only the first and last get a label that's far away.
const few_pinches = 6

pub fn draw_pinches(study: Study, plot: CurvesPlot) -> Html {
  var marks: Html = "", drawn = curve_segments(study, plot)
  for pinch in study.pinches {
    for span in marked_spans(study, plot, pinch) {
      marks.add(mark(span))
      drawn.push([span.cold, span.hot])
    }
  }

  var labels: Html = "", taken = List<Placement>()
  for at, pinch in study.pinches {
    lines = [pinch_name(study, at), hot_side(pinch, study.gap), cold_side(pinch)]
    widest = lines.map(line => lettering.text_width(line, 13)).max() else panic("a label has lines")
    width = widest + 2 * label_padding
    spans = marked_spans(study, plot, pinch)
    is_last = at == study.pinches.size - 1
    var places = near_placements(width, spans).filter(place => is_free(place, plot.area, taken))
    if places.is_empty() and (study.pinches.size <= few_pinches or at == 0 or is_last) {
      places =
        all_placements(width, spans, plot.area).filter(place => is_free(place, plot.area, taken))
    }

    // A label that hides part of a line is better than a chart with no label at all.
    is_needed = is_last and taken.is_empty()
    last_resort = if is_needed { places.first() } else { none }
    if (places.first_where(place => is_clear(place.box, drawn)) else last_resort) is some(place) {
      taken.push(place)
      labels.add(label(lines, place))
    }
  }

  // The marks go on top, so that no label can hide one.
  labels.add(marks)
  labels
}

// The ends of a long pinch, and the cold curve's corners between them.
fn temperatures_along(study: Study, pinch: Pinch) -> List<Temperature> {
  corners = study.cold.corners
  first = corners.partition_point(corner => corner.temperature <= pinch.low)
  var temperatures: List<Temperature> = [pinch.low]
  for corner in corners[first..] {
    if corner.temperature >= pinch.high { break }
    temperatures.push(corner.temperature)
  }

  temperatures.push(pinch.high)
  temperatures
}

// A long pinch is marked at both ends.
fn marked_spans(study: Study, plot: CurvesPlot, pinch: Pinch) -> List<Span> {
  var spans: List<Span> = [span_at(study, plot, pinch.low)]
  if pinch.high > pinch.low { spans.push(span_at(study, plot, pinch.high)) }
  spans
}

fn span_at(study: Study, plot: CurvesPlot, t: Temperature) -> Span {
  heat = study.balance.cooling + study.cold.heat_at(t)
  Span { hot: plot.at(heat, t + study.gap), cold: plot.at(heat, t) }
}

fn mark(span: Span) -> Html {
  var out = svg.line("pinch", [span.cold, span.hot])
  for at in [span.cold, span.hot] { out.add(svg.dot("pinch-dot", at, 4)) }
  out
}

const label_height = 60.0
const label_padding = 9.0

// A label's box, and the line from the pinch to one of its corners.
data Placement { box: Rect, leader: Segment }

// Returns the places where a label of this width could go, best first. Both curves only rise, so
// neither passes below and to the right of a point on the cold one, or above and to the left of a
// point on the hot one.
fn near_placements(width: F64, spans: [Span]) -> List<Placement> {
  var places = List<Placement>()
  for (dx, dy) in [(22.0, 22.0), (130.0, 6.0), (6.0, 6.0)] {
    for span in spans {
      places.push(placement(width, span.cold, dx, dy, to_right: true))
      places.push(placement(width, span.hot, -dx, -dy, to_right: false))
    }
  }

  places
}

const search_step = 10.0

// Returns places all over the plot that leave the pinch's own dots in view, nearest first.
fn all_placements(width: F64, spans: [Span], area: Rect) -> List<Placement> {
  ends = spans.flat_map(span => [span.cold, span.hot])
  var places = List<Placement>()
  for across in 0..(area.width / search_step).to_int_clamped(0, 1000) {
    for down in 0..(area.height / search_step).to_int_clamped(0, 1000) {
      left = area.left + search_step * (F64(across) + 0.5)
      top = area.top + search_step * (F64(down) + 0.5)
      box = Rect { left, top, width, height: label_height }
      if not is_clear(box, ends.map(end => [end, end])) { continue }
      for end in ends {
        places.push(Placement { box, leader: [end, box.nearest_corner(end)] })
      }
    }
  }

  places.sorted_by(place => {
    [from, to] = place.leader
    (to.x - from.x).hypot(to.y - from.y)
  })
}

// The box is in the plot, and neither it nor its leader meets another label.
fn is_free(place: Placement, area: Rect, taken: [Placement]) -> Bool {
  area.contains(place.box) and not taken.any(other => {
    other.box.overlaps(place.box) or other.box.meets(place.leader) or place.box.meets(other.leader)
  })
}

// The margin is for a mark's dots, and the thickness of a curve.
fn is_clear(box: Rect, drawn: [Segment]) -> Bool {
  with_margin = box.grown(5)
  not drawn.any(segment => with_margin.meets(segment))
}

fn placement(width: F64, from: Point, dx: F64, dy: F64, to_right: Bool) -> Placement {
  corner = point(from.x + dx, from.y + dy)
  left = if to_right { corner.x } else { corner.x - width }
  top = if dy > 0 { corner.y } else { corner.y - label_height }
  Placement { box: Rect { left, top, width, height: label_height }, leader: [from, corner] }
}

fn label(lines: [Text; 3], place: Placement) -> Html {
  box = place.box
  var out = svg.line("leader", place.leader)
  out.add(svg.rect("label", box))
  for at, class in ["pinch-name", "hot", "cold"] {
    out.add(
      svg.text(class, point(box.left + label_padding, box.top + 19 + 16 * F64(at)), lines[at])
    )
  }

  out
}
