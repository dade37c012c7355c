// The rules for a flow's name: which names --matches takes, and how the chart writes them.
import printf
import unicode
import ./lettering { drawable, is_line_break }
import ./problems { Problem }

// What the matches call the outside, and so what they let no flow be called. These have to be in
// small letters and single spaced, as a name is when it's compared with them.
pub const outside_heating = "outside heating"
pub const outside_cooling = "outside cooling"

const max_matched_flows = 200

// The names of the flows that --matches has taken so far.
pub type TakenNames { single_spaced: Set<Text> }

pub fn TakenNames.new() -> TakenNames { TakenNames { single_spaced: Set() } }

// A match is one line, and tells the flows apart by their names alone.
pub fn TakenNames.add(edit self, name: Str) {
  if @single_spaced.size >= max_matched_flows { fail Problem.too_many_flows }
  if name.is_blank() { fail Problem.blank_name }
  if name.chars.any(char => is_line_break(char)) { fail Problem.broken_name }

  spaced = single_spaced(name)
  lower = spaced.lower_ascii()
  if lower == outside_heating or lower == outside_cooling { fail Problem.outside_name }
  if @single_spaced.has(spaced) { fail Problem.repeated_name }
  @single_spaced.add(spaced)
}

// Names are compared in this form, since the chart draws any run of spaces and tabs as one space.
fn single_spaced(name: Str) -> Text { name.words().list().join(" ") }

const max_name_columns = 40

fn cut_name(drawn: Str) -> Text { unicode.truncate(drawn, max_name_columns) }

pub fn name_beside_curves(name: Str) -> Text { cut_name(drawable(name)) }

// `kept_whole` comes from `names_alike_when_cut`.
pub fn name_in_match(name: Str, kept_whole: Set<Text>) -> Text {
  if kept_whole.has(name) { whole_in_match(name) } else { cut_in_match(name) }
}

// Here a name shares its line with other words, which a mark that changes the direction of text
// could move. So that's replaced too.
fn whole_in_match(name: Str) -> Text { printf.replace_control_chars(drawable(name)) }

fn cut_in_match(name: Str) -> Text { cut_name(whole_in_match(name)) }

pub fn names_alike_when_cut(names: [Text]) -> Set<Text> {
  var counts = Map<Text, Int>()
  for name in names {
    for reading in readings(name) { counts.increment(reading) }
  }

  Set.of(names.filter(name => readings(name).any(reading => counts.get(reading) != 1)))
}

// How a name reads whole, and how it reads cut. A doubled space moves the cut, but that doesn't
// tell two flows apart, so it's also cut without one.
fn readings(name: Str) -> Set<Text> {
  spaced = single_spaced(name)
  Set.of([whole_in_match(spaced), single_spaced(cut_in_match(name)), cut_in_match(spaced)])
}
