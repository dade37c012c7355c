import ./chart { chart }
import ./flows { Plant }
import ./picture {
  Panel, boxes, dots, follows, is_at, is_close, read_curves_panel, shapes, traces, writings,
}
import ./samples { ScaledPlant, Shape, SmallFlows, Step, flow, saw_toothed_study, small_study }
import ./svg { Point, Rect }
import ./units { Degrees, figure }
import ./slide

test "the pinches' marks, bands and labels are right for each shape of plant" {
  expect_true_pinches(each(Shape.all).study())
}

test "the pinches' marks, bands and labels are right for any plant" (plant: ScaledPlant) {
  expect_true_pinches(plant.study())
}

// The axes' numbers only place a point to 0.05 px. Just this test asks the drawing for its scale,
// so that it can hold the marks to the 0.01 px that they're written in.
test "each mark is exactly where the main panel's own scale puts it" (
  hot: SmallFlows,
  cold: SmallFlows,
  gap: Step,
) {
  study = small_study(hot, cold, gap)
  drawn = chart(study, "")
  plot = curves_panel.curves_plot(study, read_curves_panel(drawn).area)
  var ends = study.pinches.flat_map(pinch => List.filled(1, pinch.low) + [pinch.high])
  ends.dedup()

  bars = shapes(drawn, "pinch")
  expect bars.size == ends.size
  for at, t in ends {
    heat = study.hot.heat_at(t + study.gap)
    expect is_at(bars[at][0], plot.at(heat, t), within: 0.01)
    expect is_at(bars[at][1], plot.at(heat, t + study.gap), within: 0.01)
  }
}

test "in a crowd, every pinch is marked, and each label is beside the pinch that it names" {
  study = saw_toothed_study(61, 5)
  expect study.pinches.size == 61
  expect 5 < boxes(chart(study, ""), "label").size < study.pinches.size
  expect_true_pinches(study)
}

test "a label gives the pinch's temperature on each curve" {
  drawn = chart(Shape.textbook.study(), "")
  expect ["pinch-name", "hot", "cold"].map(class => writings(drawn, class)[0].words)
    == ["Pinch", "90 °C hot", "80 °C cold"]
}

test "a long pinch's band follows the curves around their corners" {
  drawn = chart(Shape.bent_pinch.study(), "")
  panel = read_curves_panel(drawn)
  corners: List<(Degrees, Degrees)> = [(60, 50), (180, 80), (200, 100), (200, 120), (260, 150)]
  above = corners.map(((heat, t)) => panel.at(heat, t + 10))
  below = corners.map(((heat, t)) => panel.at(heat, t))
  expect shapes(drawn, "pinch-band") is [band] and traces(band, above + below.reversed())
}

test "the label of a pinch at the plot's edge doesn't hide the hot curve" {
  drawn = chart(Study(Plant { hot: [flow(90, 100, 1)], cold: [flow(70, 90, 3)] }, 20), "")
  expect boxes(drawn, "label") is [box]
    and not shapes(drawn, "curve hot").any(line => passes_under(line, box))
}

test "one pinch's dot isn't in another's label" {
  hot = [flow(0, 30, 1), flow(110, 160, 2)]
  cold = [flow(10, 20, 2), flow(60, 70, 3), flow(60, 80, 1), flow(80, 120, 3)]
  drawn = chart(Study(Plant { hot, cold }, 0), "")
  labels = boxes(drawn, "label")
  expect labels.size == 2
  expect not labels.any(box => dots(drawn, "pinch-dot").any(dot => is_under(dot, box)))
}

test "two pinches in a corner of the plot both have labels" {
  hot = [flow(130, 170, 2), flow(110, 150, 1), flow(80, 140, 2), flow(90, 150, 1)]
  cold = [flow(50, 60, 1), flow(40, 70, 3), flow(110, 170, 1), flow(130, 150, 2)]
  drawn = chart(Study(Plant { hot, cold }, 10), "")
  expect writings(drawn, "pinch-name").map(name => name.words) == ["Pinch 1", "Pinch 2"]
}

test "a pinch is labeled even if its marks leave no room" {
  hot = flow(500_400.01, 500_420.01, 1)
  cold = flow(500_290.01, 500_310.01, 1)
  expect_true_pinches(Study(Plant { hot: [hot], cold: [cold] }, 120))
}

// A leader ends on its label's edge, so the edge doesn't count.
fn is_under(at: Point, box: Rect) -> Bool {
  box.left + 0.1 < at.x < box.right() - 0.1 and box.top + 0.1 < at.y < box.bottom() - 0.1
}

// Walks along the line, about two pixels at a time.
fn passes_under(line: [Point], box: Rect) -> Bool {
  for at in 1..line.size {
    (a, b) = (line[at - 1], line[at])
    steps = ((b.x - a.x).abs() + (b.y - a.y).abs()).to_int_clamped(0, 2000) / 2 + 1
    for step in 0..=steps {
      part = F64(step) / F64(steps)
      if is_under(point(a.x + (b.x - a.x) * part, a.y + (b.y - a.y) * part), box) { return true }
    }
  }

  false
}

fn expect_true_pinches(study: Study) {
  drawn = chart(study, "")
  panel = read_curves_panel(drawn)
  expect_marks(drawn, panel, study)
  expect_bands(drawn, panel, study)
  expect_labels(drawn, panel, study)
  expect_labels_use_the_room(drawn, panel, study)
}

// The cold end of the gap and then the hot one. They're found from the hot curve, where the drawing
// uses the cold one.
fn gap_ends(panel: Panel, study: Study, t: Degrees) -> List<Point> {
  heat = study.hot.heat_at(t + study.gap)
  [panel.at(heat, t), panel.at(heat, t + study.gap)]
}

fn marked_points(panel: Panel, study: Study, pinch: Pinch) -> List<Point> {
  first = gap_ends(panel, study, pinch.low)
  if pinch.low == pinch.high { first } else { first + gap_ends(panel, study, pinch.high) }
}

fn expect_marks(drawn: Str, panel: Panel, study: Study) {
  expected = study.pinches.flat_map(pinch => marked_points(panel, study, pinch))
  expect follows(shapes(drawn, "pinch").flat_map(bar => bar), expected)
  expect follows(dots(drawn, "pinch-dot"), expected)
}

// A band runs up the hot curve and back down the cold one.
fn expect_bands(drawn: Str, panel: Panel, study: Study) {
  stretches = study.pinches.filter(pinch => pinch.low < pinch.high)
  bands = shapes(drawn, "pinch-band")
  expect bands.size == stretches.size
  for at, pinch in stretches {
    ends = slide.bends(study.hot, study.cold, study.gap)
      .filter(t => pinch.low <= t <= pinch.high)
      .map(t => gap_ends(panel, study, t))
    expect traces(bands[at], ends.map(pair => pair[1]) + ends.reversed().map(pair => pair[0]))
  }
}

// Each label leads to the pinch that it names, and gives that pinch's temperatures.
fn expect_labels(drawn: Str, panel: Panel, study: Study) {
  (labels, leaders) = (boxes(drawn, "label"), shapes(drawn, "leader"))
  (names, hot, cold) =
    (writings(drawn, "pinch-name"), writings(drawn, "hot"), writings(drawn, "cold"))
  expect labels.is_empty() == study.pinches.is_empty()
  expect names.size == labels.size and leaders.size == labels.size
  for at, box in labels {
    position = if study.pinches.size == 1 {
      expect names[at].words == "Pinch"
      1
    } else {
      names[at].words.trim_prefix("Pinch ").to_int() else panic("tied pinches are numbered")
    }

    pinch = study.pinches[position - 1]
    expect hot[at].words == "{in_words(pinch.low + study.gap, pinch.high + study.gap)} hot"
    expect cold[at].words == "{in_words(pinch.low, pinch.high)} cold"
    expect box.top < names[at].at.y < hot[at].at.y < cold[at].at.y < box.bottom()
    for line in [names[at], hot[at], cold[at]] {
      expect box.left < line.at.x and line.at.x + lettering.text_width(line.words, 13) < box.right()
    }

    [from, to] = leaders[at] else panic("a leader is straight")
    expect marked_points(panel, study, pinch).any(mark => is_at(from, mark))
    expect is_close(to.x, box.left) or is_close(to.x, box.right())
    expect is_close(to.y, box.top) or is_close(to.y, box.bottom())
    expect panel.area.contains(box)
  }
}

const widest_label = 280.0

// Nothing is under a label, and a few pinches all have one, unless the plot has no room.
fn expect_labels_use_the_room(drawn: Str, panel: Panel, study: Study) {
  lines = ["curve hot", "curve cold", "skipped hot", "skipped cold", "pinch", "leader"].flat_map(
    class => shapes(drawn, class)
  )
  labels = boxes(drawn, "label")
  if labels.size < study.pinches.size <= 6 {
    expect not has_room(panel.area, widest_label, lines, labels)
  }

  marks = dots(drawn, "pinch-dot")
    .map(dot => Rect { left: dot.x - 4, top: dot.y - 4, width: 8, height: 8 })
  for at, box in labels {
    if not is_bare(box, lines, marks + labels[..at]) {
      expect labels.size == 1 and not has_room(panel.area, box.width, lines, [])
    }
  }
}

fn is_bare(box: Rect, lines: [List<Point>], others: [Rect]) -> Bool {
  not others.any(other => other.overlaps(box)) and not lines.any(line => passes_under(line, box))
}

// Whether a label of this width would fit anywhere, with 15 px to spare on each side.
fn has_room(area: Rect, width: F64, lines: [List<Point>], others: [Rect]) -> Bool {
  for across in 0..75 {
    for down in 0..44 {
      (left, top) = (area.left + 10 * F64(across), area.top + 10 * F64(down))
      box = Rect { left, top, width: width + 30, height: 90 }
      if area.contains(box) and is_bare(box, lines, others) { return true }
    }
  }

  false
}

fn in_words(low: Degrees, high: Degrees) -> Text {
  if low < high { "{figure(low)} to {figure(high)} °C" } else { "{figure(low)} °C" }
}
