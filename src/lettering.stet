// Cleans, cuts and measures the text that the chart draws.
import unicode

// An estimate for figures, since the viewer chooses the font. Digits are 0.56 em wide in most
// sans-serifs.
pub fn text_width(words: Str, font_size: F64) -> F64 {
  F64(unicode.display_width(words)) * font_size * 0.56
}

// Everything that Unicode says ends a line.
pub fn is_line_break(char: Char) -> Bool {
  is_usual_line_break(char) or char is '\u{b}' | '\u{c}' | '\u{85}'
}

// These are drawn as spaces. The other three are control characters that are seldom typed on
// purpose, so they're shown up like any other control character.
fn is_usual_line_break(char: Char) -> Bool { char is '\n' | '\r' | '\u{2028}' | '\u{2029}' }

const most_marks = 4

// The user's own words, as one line. Tabs, line ends and other control characters count as no
// columns but take room, and so does a pile of marks on one letter, so each gets a stand-in.
pub fn drawable(words: Str) -> Text {
  var out = "", marks = 0
  for char in words.chars {
    is_space = char == '\t' or is_usual_line_break(char)
    if is_space or unicode.char_width(char) > 0 {
      marks = 0
    } else if not unicode.is_default_ignorable(char) {
      marks += 1
    }

    is_replaced = unicode.category(char) is :control or marks > most_marks
    out.push_char(if is_space { ' ' } else if is_replaced { '\u{fffd}' } else { char })
  }

  out
}

pub fn cut(words: Str, columns: Int) -> Text { unicode.truncate(drawable(words), columns) }

expect cut("a\tb\r\nc\u{1}\u{85}d", 8) == "a b  c\u{fffd}…"
expect cut("e\u{301}\u{200f}👩\u{200d}🔧", 3) == "e\u{301}\u{200f}👩\u{200d}🔧"
expect cut("e" + "\u{301}".repeat(99), 4) == "e" + "\u{301}".repeat(4) + "\u{fffd}\u{fffd}…"

// A font size, and the most that some words could take at that size.
pub data Fit { font_size: F64, width: F64 }

// Fits the user's own words, which may all be much wider than digits, by shrinking them if need be.
pub fn fit(words: Str, font_size: F64, room: F64) -> Fit {
  var ems = 0.0
  for char in words.chars { ems += most_ems(char) }
  if ems * font_size <= room { return Fit { font_size, width: ems * font_size } }
  Fit { font_size: room / ems, width: room }
}

// These are enough for Helvetica, even in bold, and for the fonts that fill in for it.
// slow/widths.py checks them in a browser.
fn most_ems(char: Char) -> F64 {
  match char {
    ' ' | '.' | ',' | 'I' | 'f' | 'i' | 'j' | 'l' | 't' => 0.34
    'M' | 'W' | 'm' | '%' => 1.0
    '@' => 1.02
    'A'..='Z' | 'w' | '&' => 0.78
    '!'..='~' => 0.62
    else => match unicode.char_width(char) {
      0 => most_ems_of_mark(char)
      1 => most_ems_in_one_column(char)
      else => 1.3
    }
  }
}

// A mark that the font lacks is drawn as a box.
fn most_ems_of_mark(char: Char) -> F64 {
  match char {
    '\u{7eb}'..='\u{7f3}' | '\u{20e3}' => 1.3
    '\u{1160}' | '\u{180f}' | '\u{1bca0}'..='\u{1bca3}' => 0.6
    else => if unicode.is_default_ignorable(char) { 0 } else { 0.6 }
  }
}

table most_ems_in_one_column(char: Char) -> F64 {
  'Љ' or 'Њ' or 'Щ' or 'Ю' or '\u{fffd}' => 1.1
  '\u{460}'..='\u{52f}'                  => 1.2             // more Cyrillic
  '\u{633}'..='\u{641}' or '\u{69a}'..='\u{6aa}' => 1.3     // Arabic
  '\u{edc}' or '\u{edd}' or '\u{10da}'   => 1.1             // Lao and Georgian
  '\u{1c4}'..='\u{1cc}' or '\u{1f1}'..='\u{1f6}' => 1.5     // two letters in one
  '\u{2a3}'..='\u{2a5}' or '\u{1d14}'    => 1.2             // phonetic letters
  '\u{1f00}'..='\u{1fff}'                => 1.2             // Greek with breathings
  '\u{fdfd}'                             => 12              // a whole phrase
  '\u{2e3a}' or '\u{2e3b}' or '\u{a9c1}'..='\u{a9c5}' => 5  // long dashes and ornaments
  '\u{12000}'..='\u{1254f}'              => 5               // cuneiform
  '\u{1400}'..='\u{169f}' or '\u{2031}'  => 1.8             // syllabics, Ogham and ‱
  '\u{20a0}'..='\u{10ffff}'              => 1.6             // signs, ligatures and rarer scripts
  else                                   => 1
}
