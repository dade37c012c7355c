// Reads a plant from the CSV that lists its flows.
import csv
import ./flows { Flow, Plant, is_within_limit, total_heat }
import ./problems { InvalidFlows, Problem }
import ./stray_quotes { refuse_joined_rows }
import ./units { Rate, Temperature, max_total_heat }

pub fn parse_plant(text: Str, for_matches: Bool = false) -> Plant {
  claim if succeeds { is_within_limit(result) }

  var rows = csv.reader(text, ',')
  columns = read_header(edit rows)
  var hot = List<Flow>(), cold = List<Flow>(), names = Set<Text>(), total: i128 = 0
  while next_filled_row(edit rows) {
    invariant 0 <= total <= max_total_heat.units and total == total_heat(hot) + total_heat(cold)

    refuse_joined_rows(rows, header_size: columns.count)
    if rows.row.size != columns.count {
      fail csv.ParseError { line: rows.line, kind: :wrong_cell_count }
    }

    (flow, is_hot) = parse_flow(rows.row, columns) catch problem {
      fail InvalidFlows { line: rows.line, problem }
    }

    if for_matches {
      if problem_for_matches(flow.name, earlier: names) is some(problem) {
        fail InvalidFlows { line: rows.line, problem }
      }

      names.add(single_spaced(flow.name))
    }

    total += i128(flow.rate.units) * (flow.high - flow.low).units
    if total > max_total_heat.units {
      fail InvalidFlows { line: rows.line, problem: :too_much_heat }
    }

    if is_hot { hot.push(flow) } else { cold.push(flow) }
  }

  if hot.is_empty() { fail InvalidFlows { line: none, problem: :no_hot_flow } }
  if cold.is_empty() { fail InvalidFlows { line: none, problem: :no_cold_flow } }
  Plant { hot, cold }
}

const max_matched_flows = 200

// A match is one line, and tells the flows apart by their names alone.
fn problem_for_matches(name: Str, earlier: Set<Text>) -> Problem? {
  if earlier.size >= max_matched_flows { return :too_many_flows }
  if name.is_blank() { return :blank_name }
  if name.chars.any(char => is_line_break(char)) { return :broken_name }

  spaced = single_spaced(name)
  if spaced.lower_ascii() is "outside heating" | "outside cooling" { return :outside_name }
  if earlier.has(spaced) { return :repeated_name }
  none
}

// Names are compared in this form, since the chart draws any run of spaces and tabs as one space.
pub fn single_spaced(name: Str) -> Text { name.words().list().join(" ") }

fn is_line_break(char: Char) -> Bool {
  char is '\n' | '\u{b}' | '\u{c}' | '\r' | '\u{85}' | '\u{2028}' | '\u{2029}'
}

// A spreadsheet writes an empty row as a line of commas.
pub fn is_blank_row(row: [Text]) -> Bool { row.all(cell => cell.is_blank()) }

fn next_filled_row(edit rows: csv.Reader) -> Bool {
  while rows.next() {
    if not is_blank_row(rows.row) { return true }
  }

  false
}

// How many cells a row has, and where the four that are needed are.
data Columns { count: Size, name: Size, start: Size, target: Size, rate: Size }
  where name < count and start < count and target < count and rate < count

// csv's own header reader won't do, since it refuses a blank row of the wrong length, and two
// ignored columns with one name.
fn read_header(edit rows: csv.Reader) -> Columns {
  if not next_filled_row(edit rows) { fail InvalidFlows { line: none, problem: :missing_column } }
  refuse_joined_rows(rows, header_size: rows.row.size)
  names = column_names(rows.row)
  Columns {
    count: names.size,
    name: find_column(names, "name", rows.line),
    start: find_column(names, "start", rows.line),
    target: find_column(names, "target", rows.line),
    rate: find_column(names, "heat_per_degree", rows.line),
  }
}

fn column_names(row: [Text]) -> List<Text> { row.map(name => name.trim().lower_ascii()) }

// This is what makes a file a list of flows, even one that has mistakes in it.
pub fn names_every_column(row: [Text]) -> Bool {
  names = column_names(row)
  ["name", "start", "target", "heat_per_degree"].all(wanted => names.has(wanted))
}

fn find_column(names: [Text], wanted: Str, line: Size) -> Size {
  if names.count(name => name == wanted) > 1 {
    fail csv.ParseError { line, kind: :duplicate_column }
  }

  names.find_where(name => name == wanted)
    else fail InvalidFlows { line: none, problem: :missing_column }
}

// Returns a row's flow, and whether it's a hot one.
fn parse_flow(row: [Text], columns: Columns) -> (Flow, Bool) {
  require row.size == columns.count

  start = parse_temperature(row[columns.start].trim()) else fail Problem.bad_start
  target = parse_temperature(row[columns.target].trim()) else fail Problem.bad_target
  rate_text = row[columns.rate].trim()
  rate = Rate.read(rate_text) else {
    if not is_huge_rate(rate_text) { fail Problem.bad_rate }
    fail if start == target { Problem.no_change } else { Problem.too_much_heat }
  }

  if rate <= 0 { fail Problem.bad_rate }
  if start == target { fail Problem.no_change }

  name = row[columns.name].trim()
  (Flow { name, low: min(start, target), high: max(start, target), rate }, start > target)
}

fn parse_temperature(text: Str) -> Temperature? { Temperature.of(try units.Degrees.read(text)) }

// A rate that's too large for a Rate has at least this many digits before its point. It's over the
// limit on heat even across 0.01 °C.
const huge_rate_digits = 15

// Whether this is a number above 0, with no more decimal places than a Rate, that's that large.
fn is_huge_rate(text: Str) -> Bool {
  lower = text.trim_prefix("+").lower_ascii()
  (number, exponent) = lower.cut('e')
  (whole, fraction) = number.cut('.')
  digits = concat([whole, fraction else ""])
  if not digits.all(digit => digit.is_digit()) { return false }

  first = digits.find_where(digit => digit != '0') else return false
  last = digits.find_last_where(digit => digit != '0') else return false
  point = whole.size + (parse_exponent(exponent else "0") else return false)
  point - first >= huge_rate_digits and last < point + Rate.places
}

fn parse_exponent(text: Str) -> Int? {
  if text.strip_prefix("-") is some(digits) { return -(try digits.bytes.parse_size_clamped()) }
  try text.trim_prefix("+").bytes.parse_size_clamped()
}
