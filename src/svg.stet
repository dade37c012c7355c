// The few SVG shapes that the chart is made of. Their looks come from the classes in style.html.
import markup
import unicode

// Positions are in pixels, from the top left.
pub data Point { x: F64, y: F64 }
pub data Rect { left: F64, top: F64, width: F64, height: F64 }
pub type Segment = [Point; 2]

pub fn point(x: F64, y: F64) -> Point { Point { x, y } }

pub fn Rect.right(self) -> F64 { @left + @width }
pub fn Rect.bottom(self) -> F64 { @top + @height }

pub fn Rect.contains(self, other: Rect) -> Bool {
  @left <= other.left
    and other.right() <= @right()
    and @top <= other.top
    and other.bottom() <= @bottom()
}

pub fn Rect.overlaps(self, other: Rect) -> Bool {
  @left < other.right()
    and other.left < @right()
    and @top < other.bottom()
    and other.top < @bottom()
}

pub fn Rect.grown(self, margin: F64) -> Rect {
  Rect {
    left: @left - margin,
    top: @top - margin,
    width: @width + 2 * margin,
    height: @height + 2 * margin,
  }
}

pub fn Rect.nearest_corner(self, to: Point) -> Point {
  x = if to.x < @left + @width / 2 { @left } else { @right() }
  y = if to.y < @top + @height / 2 { @top } else { @bottom() }
  point(x, y)
}

// A segment goes through a rectangle if their bounds overlap, and it has corners on both sides.
pub fn Rect.meets(self, segment: Segment) -> Bool {
  [a, b] = segment
  (dx, dy) = (b.x - a.x, b.y - a.y)
  bounds = Rect { left: min(a.x, b.x), top: min(a.y, b.y), width: dx.abs(), height: dy.abs() }
  if not @overlaps(bounds) { return false }

  corners = [
    point(@left, @top),
    point(@right(), @top),
    point(@left, @bottom()),
    point(@right(), @bottom()),
  ]
  sides = corners.map(corner => dx * (corner.y - a.y) - dy * (corner.x - a.x))
  sides.any(side => side <= 0) and sides.any(side => side >= 0)
}

pub type Anchor = start | middle | end

pub fn text(class: Str, at: Point, words: Str, anchor: Anchor = :start) -> Html {
  "<text class='{class}' x='{pixels(at.x)}' y='{pixels(at.y)}' text-anchor='{anchor}'>{words}</text>\n"
}

pub fn sized_text(class: Str, at: Point, words: Str, font_size: F64) -> Html {
  "<text class='{class}' x='{pixels(at.x)}' y='{pixels(at.y)}' text-anchor='start' style='font-size: {font_pixels(font_size)}px'>{words}</text>\n"
}

// Text that reads upward, centered on `at`.
pub fn upright_text(class: Str, at: Point, words: Str, font_size: F64) -> Html {
  "<text class='{class}' transform='translate({pixels(at.x)} {pixels(at.y)}) rotate(-90)' text-anchor='middle' style='font-size: {font_pixels(font_size)}px'>{words}</text>\n"
}

// An estimate for figures, since the viewer chooses the font. Digits are 0.56 em wide in most
// sans-serifs.
pub fn text_width(words: Str, font_size: F64) -> F64 {
  F64(unicode.display_width(words)) * font_size * 0.56
}

const most_marks = 4

// The user's own words, as one line. Tabs, line ends and other control characters count as no
// columns but take room, and so does a pile of marks on one letter, so each gets a stand-in.
pub fn drawable(words: Str) -> Text {
  var out = "", marks = 0
  for char in words.chars {
    is_space = char is '\t' | '\n' | '\r' | '\u{2028}' | '\u{2029}'
    if is_space or unicode.char_width(char) > 0 {
      marks = 0
    } else if not unicode.is_default_ignorable(char) {
      marks += 1
    }

    is_replaced = unicode.category(char) is :control or marks > most_marks
    out.push_char(if is_space { ' ' } else if is_replaced { '\u{fffd}' } else { char })
  }

  out
}

pub fn cut(words: Str, columns: Int) -> Text { unicode.truncate(drawable(words), columns) }

expect cut("a\tb\r\nc\u{1}\u{85}d", 8) == "a b  c\u{fffd}…"
expect cut("e\u{301}\u{200f}👩\u{200d}🔧", 3) == "e\u{301}\u{200f}👩\u{200d}🔧"
expect cut("e" + "\u{301}".repeat(99), 4) == "e" + "\u{301}".repeat(4) + "\u{fffd}\u{fffd}…"

// A font size, and the most that some words could take at that size.
pub data Fit { font_size: F64, width: F64 }

// Fits the user's own words, which may all be much wider than digits, by shrinking them if need be.
pub fn fit(words: Str, font_size: F64, room: F64) -> Fit {
  var ems = 0.0
  for char in words.chars { ems += most_ems(char) }
  if ems * font_size <= room { return Fit { font_size, width: ems * font_size } }
  Fit { font_size: room / ems, width: room }
}

// These are enough for Helvetica, even in bold, and for the fonts that fill in for it.
// slow/widths.py checks them in a browser.
fn most_ems(char: Char) -> F64 {
  match char {
    ' ' | '.' | ',' | 'I' | 'f' | 'i' | 'j' | 'l' | 't' => 0.34
    'M' | 'W' | 'm' | '%' => 1.0
    '@' => 1.02
    'A'..='Z' | 'w' | '&' => 0.78
    '!'..='~' => 0.62
    else => match unicode.char_width(char) {
      0 => most_ems_of_mark(char)
      1 => most_ems_in_one_column(char)
      else => 1.3
    }
  }
}

// A mark that the font lacks is drawn as a box.
fn most_ems_of_mark(char: Char) -> F64 {
  match char {
    '\u{7eb}'..='\u{7f3}' | '\u{20e3}' => 1.3
    '\u{1160}' | '\u{180f}' | '\u{1bca0}'..='\u{1bca3}' => 0.6
    else => if unicode.is_default_ignorable(char) { 0 } else { 0.6 }
  }
}

table most_ems_in_one_column(char: Char) -> F64 {
  'Љ' or 'Њ' or 'Щ' or 'Ю' or '\u{fffd}' => 1.1
  '\u{460}'..='\u{52f}'                  => 1.2             // more Cyrillic
  '\u{633}'..='\u{641}' or '\u{69a}'..='\u{6aa}' => 1.3     // Arabic
  '\u{edc}' or '\u{edd}' or '\u{10da}'   => 1.1             // Lao and Georgian
  '\u{1c4}'..='\u{1cc}' or '\u{1f1}'..='\u{1f6}' => 1.5     // two letters in one
  '\u{2a3}'..='\u{2a5}' or '\u{1d14}'    => 1.2             // phonetic letters
  '\u{1f00}'..='\u{1fff}'                => 1.2             // Greek with breathings
  '\u{fdfd}'                             => 12              // a whole phrase
  '\u{2e3a}' or '\u{2e3b}' or '\u{a9c1}'..='\u{a9c5}' => 5  // long dashes and ornaments
  '\u{12000}'..='\u{1254f}'              => 5               // cuneiform
  '\u{1400}'..='\u{169f}' or '\u{2031}'  => 1.8             // syllabics, Ogham and ‱
  '\u{20a0}'..='\u{10ffff}'              => 1.6             // signs, ligatures and rarer scripts
  else                                   => 1
}

pub fn line(class: Str, points: [Point]) -> Html {
  "<polyline class='{class}' points='{point_list(points)}'/>\n"
}

pub fn polygon(class: Str, points: [Point]) -> Html {
  "<polygon class='{class}' points='{point_list(points)}'/>\n"
}

pub fn rect(class: Str, area: Rect) -> Html {
  "<rect class='{class}' x='{pixels(area.left)}' y='{pixels(area.top)}' width='{pixels(area.width)}' height='{pixels(area.height)}'/>\n"
}

pub fn dot(class: Str, at: Point, radius: F64) -> Html {
  "<circle class='{class}' cx='{pixels(at.x)}' cy='{pixels(at.y)}' r='{pixels(radius)}'/>\n"
}

fn point_list(points: [Point]) -> Text {
  points.map(at => "{pixels(at.x)},{pixels(at.y)}").join(" ")
}

fn pixels(length: F64) -> F64 { length.round_to(2) }

// Rounding a tiny size would make its words much too long, or make them vanish.
fn font_pixels(font_size: F64) -> F64 {
  if font_size < 1 { font_size } else { pixels(font_size) }
}

expect line("a", [point(1, 2.5), point(1.0 / 3, 4)]).text()
  == "<polyline class='a' points='1,2.5 0.33,4'/>\n"

expect text("a", point(1, 2), "<R&D>", :end).text()
  == "<text class='a' x='1' y='2' text-anchor='end'>&lt;R&amp;D&gt;</text>\n"
