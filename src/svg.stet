// The few SVG shapes that the chart is made of. Their looks come from the classes in style.html.
import markup

// Positions are in pixels, from the top left.
pub data Point { x: F64, y: F64 }
pub data Rect { left: F64, top: F64, width: F64, height: F64 }
pub type Segment = [Point; 2]

pub fn point(x: F64, y: F64) -> Point { Point { x, y } }

pub fn Rect.right(self) -> F64 { @left + @width }
pub fn Rect.bottom(self) -> F64 { @top + @height }

pub fn Rect.contains(self, other: Rect) -> Bool {
  @left <= other.left
    and other.right() <= @right()
    and @top <= other.top
    and other.bottom() <= @bottom()
}

pub fn Rect.overlaps(self, other: Rect) -> Bool {
  @left < other.right()
    and other.left < @right()
    and @top < other.bottom()
    and other.top < @bottom()
}

pub fn Rect.grown(self, margin: F64) -> Rect {
  Rect {
    left: @left - margin,
    top: @top - margin,
    width: @width + 2 * margin,
    height: @height + 2 * margin,
  }
}

pub fn Rect.nearest_corner(self, to: Point) -> Point {
  x = if to.x < @left + @width / 2 { @left } else { @right() }
  y = if to.y < @top + @height / 2 { @top } else { @bottom() }
  point(x, y)
}

// A segment goes through a rectangle if their bounds overlap, and it has corners on both sides.
pub fn Rect.meets(self, segment: Segment) -> Bool {
  [a, b] = segment
  (dx, dy) = (b.x - a.x, b.y - a.y)
  bounds = Rect { left: min(a.x, b.x), top: min(a.y, b.y), width: dx.abs(), height: dy.abs() }
  if not @overlaps(bounds) { return false }

  corners = [
    point(@left, @top),
    point(@right(), @top),
    point(@left, @bottom()),
    point(@right(), @bottom()),
  ]
  sides = corners.map(corner => dx * (corner.y - a.y) - dy * (corner.x - a.x))
  sides.any(side => side <= 0) and sides.any(side => side >= 0)
}

pub type Anchor = start | middle | end

pub fn text(class: Str, at: Point, words: Str, anchor: Anchor = :start) -> Html {
  "<text class='{class}' x='{pixels(at.x)}' y='{pixels(at.y)}' text-anchor='{anchor}'>{words}</text>\n"
}

pub fn sized_text(class: Str, at: Point, words: Str, font_size: F64) -> Html {
  "<text class='{class}' x='{pixels(at.x)}' y='{pixels(at.y)}' text-anchor='start' style='font-size: {font_pixels(font_size)}px'>{words}</text>\n"
}

// Text that reads upward, centered on `at`.
pub fn upright_text(class: Str, at: Point, words: Str, font_size: F64) -> Html {
  "<text class='{class}' transform='translate({pixels(at.x)} {pixels(at.y)}) rotate(-90)' text-anchor='middle' style='font-size: {font_pixels(font_size)}px'>{words}</text>\n"
}

pub fn line(class: Str, points: [Point]) -> Html {
  "<polyline class='{class}' points='{point_list(points)}'/>\n"
}

pub fn polygon(class: Str, points: [Point]) -> Html {
  "<polygon class='{class}' points='{point_list(points)}'/>\n"
}

pub fn rect(class: Str, area: Rect) -> Html {
  "<rect class='{class}' x='{pixels(area.left)}' y='{pixels(area.top)}' width='{pixels(area.width)}' height='{pixels(area.height)}'/>\n"
}

pub fn dot(class: Str, at: Point, radius: F64) -> Html {
  "<circle class='{class}' cx='{pixels(at.x)}' cy='{pixels(at.y)}' r='{pixels(radius)}'/>\n"
}

fn point_list(points: [Point]) -> Text {
  points.map(at => "{pixels(at.x)},{pixels(at.y)}").join(" ")
}

fn pixels(length: F64) -> F64 { length.round_to(2) }

// Rounding a tiny size would make its words much too long, or make them vanish.
fn font_pixels(font_size: F64) -> F64 {
  if font_size < 1 { font_size } else { pixels(font_size) }
}

expect line("a", [point(1, 2.5), point(1.0 / 3, 4)]).text()
  == "<polyline class='a' points='1,2.5 0.33,4'/>\n"

expect text("a", point(1, 2), "<R&D>", :end).text()
  == "<text class='a' x='1' y='2' text-anchor='end'>&lt;R&amp;D&gt;</text>\n"
