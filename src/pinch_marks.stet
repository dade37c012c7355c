// Marks each pinch on the main panel, and labels those that there's room for.
import markup
import ./curves_panel { CurvesPlot, curve_segments }
import ./label_places { Effort, Layout, Placement, Span }
import ./lettering
import ./pinches { Pinch }
import ./report { cold_side, hot_side, pinch_name }
import ./study { Study }
import ./svg { Segment, point }
import ./units { Temperature }

// Fills the gap along each pinch that's longer than a point.
pub fn draw_pinch_bands(study: Study, plot: CurvesPlot) -> Html {
  var out: Html = ""
  for pinch in study.pinches {
    if pinch.low == pinch.high { continue }
    spans = temperatures_along(study, pinch).map(t => span_at(study, plot, t))
    outline = spans.map(span => span.hot) + spans.reversed().map(span => span.cold)
    out.add(svg.polygon("pinch-band", outline))
  }

  out
}

pub fn draw_pinches(study: Study, plot: CurvesPlot) -> Html {
  spans = study.pinches.flat_map(pinch => marked_spans(study, plot, pinch))
  var drawn = curve_segments(study, plot)
  for span in spans { drawn.push([span.cold, span.hot]) }
  var out = draw_labels(study, plot, drawn)

  // The marks go on top, so that no label can hide one.
  for span in spans { out.add(mark(span)) }
  out
}

// The ends of a long pinch, and the cold curve's corners between them.
fn temperatures_along(study: Study, pinch: Pinch) -> List<Temperature> {
  corners = study.cold.corners
  first = corners.partition_point(corner => corner.temperature <= pinch.low)
  var temperatures: List<Temperature> = [pinch.low]
  for corner in corners[first..] {
    if corner.temperature >= pinch.high { break }
    temperatures.push(corner.temperature)
  }

  temperatures.push(pinch.high)
  temperatures
}

// A long pinch is marked at both ends.
fn marked_spans(study: Study, plot: CurvesPlot, pinch: Pinch) -> List<Span> {
  var spans: List<Span> = [span_at(study, plot, pinch.low)]
  if pinch.high > pinch.low { spans.push(span_at(study, plot, pinch.high)) }
  spans
}

fn span_at(study: Study, plot: CurvesPlot, t: Temperature) -> Span {
  heat = study.balance.cooling + study.cold.heat_at(t)
  Span { hot: plot.at(heat, t + study.gap), cold: plot.at(heat, t) }
}

fn mark(span: Span) -> Html {
  var out = svg.line("pinch", [span.cold, span.hot])
  for at in [span.cold, span.hot] { out.add(svg.dot("pinch-dot", at, 4)) }
  out
}

// `drawn` has the lines that a label shouldn't hide.
fn draw_labels(study: Study, plot: CurvesPlot, take drawn: List<Segment>) -> Html {
  var out: Html = "", layout = Layout { area: plot.area, drawn }
  for at, pinch in study.pinches {
    lines = [pinch_name(study, at), hot_side(pinch, study.gap), cold_side(pinch)]
    effort = effort_for(at, study.pinches.size, has_label: not layout.taken.is_empty())
    if layout.place(label_width(lines), marked_spans(study, plot, pinch), effort) is some(place) {
      out.add(label(lines, place))
    }
  }

  out
}

// More pinches than this are a crowd, where only the first and last get a label that's far away.
const few_pinches = 6

fn effort_for(at: Size, pinch_count: Size, has_label: Bool) -> Effort {
  is_last = at == pinch_count - 1

  // A label that hides part of a line is better than a chart with no label at all.
  if is_last and not has_label { return :over_lines }
  if pinch_count <= few_pinches or at == 0 or is_last { :anywhere } else { :nearby }
}

const label_padding = 9.0

fn label_width(lines: [Text; 3]) -> F64 {
  widest = lines.map(line => lettering.text_width(line, 13)).max() else panic("a label has lines")
  widest + 2 * label_padding
}

fn label(lines: [Text; 3], place: Placement) -> Html {
  box = place.box
  var out = svg.line("leader", place.leader)
  out.add(svg.rect("label", box))
  for at, class in ["pinch-name", "hot", "cold"] {
    out.add(
      svg.text(class, point(box.left + label_padding, box.top + 19 + 16 * F64(at)), lines[at])
    )
  }

  out
}
