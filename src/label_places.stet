// Finds a place on the main panel for each pinch's label.
import ./svg { Point, Rect, Segment, point }

// The two ends of the gap, at one place on the heat axis.
pub data Span { hot: Point, cold: Point }

// A label's box, and the line from the pinch to one of its corners.
pub data Placement { box: Rect, leader: Segment }

// How hard to try before leaving a label out. Each also tries what the one before it does.
pub type Effort = nearby | anywhere | over_lines

// The plot, the lines that are drawn in it, and the labels that have a place so far.
pub data Layout { area: Rect, drawn: List<Segment>, taken: List<Placement> = [] }

const label_height = 60.0

// Takes the best place for a label of this width, which leads to one of the spans.
pub fn Layout.place(edit self, width: F64, spans: [Span], effort: Effort) -> Placement? {
  places = @free_places(width, spans, effort)
  clear = places.first_where(place => is_clear(place.box, @drawn))
  best = try if effort is :over_lines { clear else places.first() } else { clear }
  @taken.push(best)
  best
}

// Best first. The whole plot is slow to search, so that's only done if no near place is free.
fn Layout.free_places(self, width: F64, spans: [Span], effort: Effort) -> List<Placement> {
  near = near_placements(width, spans).filter(place => @is_free(place))
  if not near.is_empty() or effort is :nearby { return near }
  all_placements(width, spans, @area).filter(place => @is_free(place))
}

// The box is in the plot, and neither it nor its leader meets another label.
fn Layout.is_free(self, place: Placement) -> Bool {
  @area.contains(place.box) and not @taken.any(other => {
    other.box.overlaps(place.box) or other.box.meets(place.leader) or place.box.meets(other.leader)
  })
}

// The margin is for a mark's dots, and the thickness of a curve.
fn is_clear(box: Rect, drawn: [Segment]) -> Bool {
  with_margin = box.grown(5)
  not drawn.any(segment => with_margin.meets(segment))
}

// How far a label's nearest corner is from its pinch, in pixels, from the best offset to the worst.
table Offset | across: F64 | down: F64 {
  diagonal   | 22          | 22  // leaves room to see the leader
  sideways   | 130         | 6   // gets past a neighbor's label, which is about this wide
  snug       | 6           | 6   // just outside is_clear's margin, for a pinch near the plot's edge
}

// Both curves only rise, so neither passes below and to the right of a point on the cold one, or
// above and to the left of a point on the hot one.
fn near_placements(width: F64, spans: [Span]) -> List<Placement> {
  var places = List<Placement>()
  for offset in Offset.all {
    for span in spans {
      places.push(placement(width, span.cold, offset.across, offset.down))
      places.push(placement(width, span.hot, -offset.across, -offset.down))
    }
  }

  places
}

// The box lies beyond the corner that the leader goes to.
fn placement(width: F64, from: Point, dx: F64, dy: F64) -> Placement {
  corner = point(from.x + dx, from.y + dy)
  left = if dx > 0 { corner.x } else { corner.x - width }
  top = if dy > 0 { corner.y } else { corner.y - label_height }
  Placement { box: Rect { left, top, width, height: label_height }, leader: [from, corner] }
}

const search_step = 10.0

// Returns places all over the plot that leave the pinch's own dots in view, nearest first.
fn all_placements(width: F64, spans: [Span], area: Rect) -> List<Placement> {
  ends = spans.flat_map(span => [span.cold, span.hot])
  var places = List<Placement>()
  for across in 0..(area.width / search_step).to_int_clamped(0, 1000) {
    for down in 0..(area.height / search_step).to_int_clamped(0, 1000) {
      left = area.left + search_step * (F64(across) + 0.5)
      top = area.top + search_step * (F64(down) + 0.5)
      box = Rect { left, top, width, height: label_height }
      if not is_clear(box, ends.map(end => [end, end])) { continue }
      for end in ends {
        places.push(Placement { box, leader: [end, box.nearest_corner(end)] })
      }
    }
  }

  places.sorted_by(place => {
    [from, to] = place.leader
    (to.x - from.x).hypot(to.y - from.y)
  })
}
