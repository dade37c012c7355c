// Reads a chart back from its SVG, for the tests of several modules. It takes its scales from the
// numbers along the axes, as a person would, and shares no arithmetic with the drawing.
import ./svg { Point, Rect, point }

pub fn elements(picture: Str, class: Str) -> List<Text> {
  marker = "class='{class}'"
  picture.lines().filter(line => line.contains(marker)).map(line => Text(line))
}

pub fn attribute(element: Str, name: Str) -> Text {
  (_, some(rest)) = element.cut_text(" {name}='") else panic("the element has that attribute")
  rest.cut('\'').0
}

pub fn number(text: Str) -> F64 { text.to_float() else panic("that's a number") }

// The points of each line or polygon of a class.
pub fn shapes(picture: Str, class: Str) -> List<List<Point>> {
  elements(picture, class).map(element => attribute(element, "points").words().map(pair => {
    (x, some(y)) = pair.cut(',') else panic("a point has two numbers")
    point(number(x), number(y))
  }))
}

// The height of some lines at `x`, or none if they don't get there.
pub fn y_at(lines: [List<Point>], x: F64) -> F64? {
  for line in lines {
    for at in 1..line.size {
      (a, b) = (line[at - 1], line[at])
      if min(a.x, b.x) < x <= max(a.x, b.x) { return a.y + (b.y - a.y) * (x - a.x) / (b.x - a.x) }
    }
  }

  none
}

pub fn dots(picture: Str, class: Str) -> List<Point> {
  elements(picture, class)
    .map(dot => point(number(attribute(dot, "cx")), number(attribute(dot, "cy"))))
}

pub fn boxes(picture: Str, class: Str) -> List<Rect> {
  elements(picture, class).filter(element => element.starts_with("<rect")).map(element => Rect {
    left: number(attribute(element, "x")),
    top: number(attribute(element, "y")),
    width: number(attribute(element, "width")),
    height: number(attribute(element, "height")),
  })
}

// `anchor` is :upright for text that reads upward.
pub data Writing { words: Text, at: Point, anchor: Anchor }
pub type Anchor = start | middle | end | upright

pub fn writings(picture: Str, class: Str) -> List<Writing> {
  elements(picture, class).filter(element => element.starts_with("<text")).map(element => {
    (_, some(rest)) = element.cut('>') else panic("the tag is closed")
    words = rest.trim_suffix("</text>").replace("&#39;", "'")
    if element.contains(" transform='") {
      [x, y, "rotate(-90"] = attribute(element, "transform")
          .trim_prefix("translate(")
          .replace(")", "")
          .words()
          .list()
        else panic("upright text is moved and then turned")
      return Writing { words, at: point(number(x), number(y)), anchor: :upright }
    }

    Writing {
      words,
      at: point(number(attribute(element, "x")), number(attribute(element, "y"))),
      anchor: Anchor.from_name(attribute(element, "text-anchor")) else panic("that's an anchor"),
    }
  })
}

// The size that each text of a class is drawn at. Its own style comes before its class's rule.
pub fn font_sizes(picture: Str, class: Str) -> List<F64> {
  elements(picture, class).map(element => {
    rule = picture.lines().first_where(line => line.contains(".{class} \{")) else ""
    (_, some(rest)) = "{element}{rule}".cut_text("font-size: ") else panic("text has a size")
    number(rest.cut('p').0)
  })
}

// The widths of Helvetica Bold in hundredths of an em, rounded up, as a browser measures them.
const glyph_widths: List<(Text, Int)> = [
  (" ,./Iijl", 28),
  ("!()-:;ft", 34),
  ("r", 39),
  ("z", 50),
  ("#0123456789J_aceksvxyé", 56),
  ("?FLTZbdghnopquß", 62),
  ("EPSVXY", 67),
  ("ABCDHKNRU", 73),
  ("GOQwÖ", 78),
  ("M", 84),
  ("%m", 89),
  ("WЖ", 95),
  ("@", 98),
  ("Æ—…窯", 100),
]

// Characters that take more room than their columns suggest, as Chromium draws them.
const odd_widths: List<(Text, Int)> = [
  ("\u{200b}\u{200f}", 0),
  ("\u{301}", 6),
  ("\t\n\r\u{2028}", 28),
  ("\u{7f}\u{85}\u{5a0}\u{600}\u{1161}\u{20dd}", 37),
  ("\u{7eb}", 88),
  ("\u{1}\u{fffd}Щ", 103),
  ("Љ", 110),
  ("\u{633}\u{20e3}🔥", 125),
  ("Ǆ⟶", 144),
  ("ﬗ𝕸", 153),
  ("ᙱ‱", 174),
]

// Odd words may have some plain letters too.
pub type Alphabet = plain | odd

// Repeats a few measured characters, so that a text can be all wide ones or all narrow. Odd words
// have at most three different ones, or the widest would seldom fill a text.
pub fn words_in(alphabet: Alphabet, choices: [u8], count: Int) -> Text {
  (glyphs, chosen) = match alphabet {
    :plain => (characters(glyph_widths), choices)
    :odd => ("Wi".char_list() + characters(odd_widths), choices.first_items(3))
  }

  var words = ""
  for choice in chosen { words.push_char(glyphs[Int(choice) % glyphs.size]) }
  words.repeat(count)
}

fn characters(widths: [(Text, Int)]) -> List<Char> { widths.flat_map(row => row.0.char_list()) }

// How long some words are in the widest font that the chart asks for.
pub fn real_width(words: Str, font_size: F64) -> F64 {
  widths = glyph_widths + odd_widths
  hundredths = words.char_list().sum(char => {
    (widths.first_where(row => row.0.contains("{char}")) else panic("it was measured")).1
  })

  F64(hundredths) / 100 * font_size
}

// Positions are rounded to 0.01 px, and a scale magnifies that beyond its first and last numbers.
const scale_error = 0.05

pub fn is_close(a: F64, b: F64, within: F64 = scale_error) -> Bool { (a - b).abs() < within }

pub fn is_at(drawn: Point, expected: Point, within: F64 = scale_error) -> Bool {
  is_close(drawn.x, expected.x, within) and is_close(drawn.y, expected.y, within)
}

pub fn follows(drawn: [Point], expected: [Point]) -> Bool {
  drawn.size == expected.size and every at in 0..drawn.size { is_at(drawn[at], expected[at]) }
}

// Like `follows`, but a point may be left out if the line goes straight through it.
pub fn traces(drawn: [Point], expected: [Point]) -> Bool {
  var next = 0
  for place in expected {
    if next == drawn.size { return false }
    if is_at(drawn[next], place) {
      next += 1
    } else if next == 0 or not is_on_segment(place, drawn[next - 1], drawn[next]) {
      return false
    }
  }

  next == drawn.size
}

fn is_on_segment(place: Point, a: Point, b: Point) -> Bool {
  (dx, dy) = (b.x - a.x, b.y - a.y)
  part = (((place.x - a.x) * dx + (place.y - a.y) * dy) / (dx * dx + dy * dy)).clamp(0, 1)
  is_at(place, point(a.x + part * dx, a.y + part * dy))
}

// A number on an axis, and the position of the line that it's beside.
data Tick { value: F64, pixel: F64 }
pub type Scale { ticks: List<Tick> }

pub fn Scale.pixel(self, value: F64) -> F64 {
  (first, last) = (@ticks[0], @ticks[@ticks.size - 1])
  first.pixel + (last.pixel - first.pixel) * (value - first.value) / (last.value - first.value)
}

pub data Panel { area: Rect, x: Scale, y: Scale }

pub fn Panel.at<X: Decimal, Y: Decimal>(self, x: X, y: Y) -> Point {
  point(@x.pixel(F64(x)), @y.pixel(F64(y)))
}

pub fn read_curves_panel(picture: Str) -> Panel {
  read_panel(picture, 0, "Heat (kW)", "Temperature (°C)")
}

pub fn read_savings_panel(picture: Str) -> Panel {
  read_panel(picture, 1, "Smallest gap (°C)", "Heat recovered (kW)")
}

// The middle of a digit is about this far above its baseline.
const half_digit = 4.0

// Fails the test unless the axes have these titles, every number is beside its own line, and the
// numbers are evenly spaced.
fn read_panel(picture: Str, position: Int, x_title: Str, y_title: Str) -> Panel {
  axis_lines = shapes(picture, "axis")
  [top, origin, right] =
    axis_lines.filter(line => line.size == 3)[position] else panic("the two axes are one line")
  area = Rect { left: top.x, top: top.y, width: right.x - origin.x, height: origin.y - top.y }
  numbers = writings(picture, "tick")

  left = numbers.filter(each => each.anchor is :end and is_level_with(area, each.at.y - half_digit))
  grid = shapes(picture, "grid")
    .filter(line => line[0].x == area.left and is_level_with(area, line[0].y))
  expect left.size == grid.size
  var y_ticks = List<Tick>()
  for at, each in left {
    y = grid[at][0].y
    expect grid[at][1] == point(area.right(), y)
    expect (each.at.y - half_digit - y).abs() <= 2 and area.left - 20 < each.at.x < area.left
    y_ticks.push(Tick { value: number(each.words.replace(",", "")), pixel: y })
  }

  below = numbers.filter(each => each.anchor is :middle and origin.y < each.at.y < origin.y + 30)
  notches = axis_lines.filter(line => line.size == 2 and line[0].y == origin.y)
  expect below.size == notches.size
  var x_ticks = List<Tick>()
  for at, each in below {
    expect notches[at].all(end => end.x == each.at.x)
    x_ticks.push(Tick { value: number(each.words.replace(",", "")), pixel: each.at.x })
  }

  titles = writings(picture, "note")
  expect titles.filter(each => origin.y < each.at.y < origin.y + 60).map(each => each.words)
    == [Text(x_title)]
  expect titles.filter(each => is_level_with(area, each.at.y)).map(each => each.words)
    == [Text(y_title)]

  Panel { area, x: even_scale(x_ticks), y: even_scale(y_ticks) }
}

fn is_level_with(area: Rect, y: F64) -> Bool { area.top - 2 <= y <= area.bottom() + 2 }

fn even_scale(take ticks: List<Tick>) -> Scale {
  scale = Scale { ticks }
  expect scale.ticks.size >= 2
  expect scale.ticks.all(tick => is_close(scale.pixel(tick.value), tick.pixel))
  scale
}
