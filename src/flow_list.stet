// Reads a plant from the CSV that lists its flows.
import csv
import ./flows { Flow, Plant, Side, is_within_limit, total_heat }
import ./problems { InvalidFlows, Problem }
import ./rates { parse_rate }
import ./stray_quotes { refuse_joined_rows }
import ./units { Temperature, max_total_heat }

pub fn parse_plant(text: Str, for_matches: Bool = false) -> Plant {
  claim if succeeds { is_within_limit(result) }

  var rows = csv.reader(text, ',')
  columns = read_header(edit rows)
  var hot = List<Flow>(), cold = List<Flow>(), names = Set<Text>(), total: i128 = 0
  while next_filled_row(edit rows) {
    invariant 0 <= total <= max_total_heat.units and total == total_heat(hot) + total_heat(cold)

    refuse_joined_rows(rows, header_size: columns.count)
    if rows.row.size != columns.count {
      fail csv.ParseError { line: rows.line, kind: :wrong_cell_count }
    }

    (flow, side) = parse_flow(rows.row, columns) catch problem {
      fail InvalidFlows { line: rows.line, problem }
    }

    if for_matches {
      if problem_for_matches(flow.name, earlier: names) is some(problem) {
        fail InvalidFlows { line: rows.line, problem }
      }

      names.add(single_spaced(flow.name))
    }

    total += i128(flow.rate.units) * (flow.high - flow.low).units
    if total > max_total_heat.units {
      fail InvalidFlows { line: rows.line, problem: :too_much_heat }
    }

    match side {
      :hot => hot.push(flow)
      :cold => cold.push(flow)
    }
  }

  if hot.is_empty() { fail InvalidFlows { line: none, problem: :no_hot_flow } }
  if cold.is_empty() { fail InvalidFlows { line: none, problem: :no_cold_flow } }
  Plant { hot, cold }
}

const max_matched_flows = 200

// A match is one line, and tells the flows apart by their names alone.
fn problem_for_matches(name: Str, earlier: Set<Text>) -> Problem? {
  if earlier.size >= max_matched_flows { return :too_many_flows }
  if name.is_blank() { return :blank_name }
  if name.chars.any(char => is_line_break(char)) { return :broken_name }

  spaced = single_spaced(name)
  if spaced.lower_ascii() is "outside heating" | "outside cooling" { return :outside_name }
  if earlier.has(spaced) { return :repeated_name }
  none
}

// Names are compared in this form, since the chart draws any run of spaces and tabs as one space.
pub fn single_spaced(name: Str) -> Text { name.words().list().join(" ") }

fn is_line_break(char: Char) -> Bool {
  char is '\n' | '\u{b}' | '\u{c}' | '\r' | '\u{85}' | '\u{2028}' | '\u{2029}'
}

// A spreadsheet writes an empty row as a line of commas.
pub fn is_blank_row(row: [Text]) -> Bool { row.all(cell => cell.is_blank()) }

fn next_filled_row(edit rows: csv.Reader) -> Bool {
  while rows.next() {
    if not is_blank_row(rows.row) { return true }
  }

  false
}

// How many cells a row has, and where the four that are needed are.
data Columns { count: Size, name: Size, start: Size, target: Size, rate: Size }
  where name < count and start < count and target < count and rate < count

// csv's own header reader won't do, since it refuses a blank row of the wrong length, and two
// ignored columns with one name.
fn read_header(edit rows: csv.Reader) -> Columns {
  if not next_filled_row(edit rows) { fail InvalidFlows { line: none, problem: :missing_column } }
  refuse_joined_rows(rows, header_size: rows.row.size)
  names = column_names(rows.row)
  Columns {
    count: names.size,
    name: find_column(names, "name", rows.line),
    start: find_column(names, "start", rows.line),
    target: find_column(names, "target", rows.line),
    rate: find_column(names, "heat_per_degree", rows.line),
  }
}

fn column_names(row: [Text]) -> List<Text> { row.map(name => name.trim().lower_ascii()) }

// This is what makes a file a list of flows, even one that has mistakes in it.
pub fn names_every_column(row: [Text]) -> Bool {
  names = column_names(row)
  ["name", "start", "target", "heat_per_degree"].all(wanted => names.has(wanted))
}

fn find_column(names: [Text], wanted: Str, line: Size) -> Size {
  if names.count(name => name == wanted) > 1 {
    fail csv.ParseError { line, kind: :duplicate_column }
  }

  names.find_where(name => name == wanted)
    else fail InvalidFlows { line: none, problem: :missing_column }
}

fn parse_flow(row: [Text], columns: Columns) -> (Flow, Side) {
  require row.size == columns.count

  start = parse_temperature(row[columns.start].trim()) else fail Problem.bad_start
  target = parse_temperature(row[columns.target].trim()) else fail Problem.bad_target
  written_rate = parse_rate(row[columns.rate].trim()) else fail Problem.bad_rate

  // A flow that doesn't change carries no heat, however huge its rate, so this comes first.
  if start == target { fail Problem.no_change }
  :exact(rate) = written_rate else fail Problem.too_much_heat

  name = row[columns.name].trim()
  side: Side = if start > target { :hot } else { :cold }
  (Flow { name, low: min(start, target), high: max(start, target), rate }, side)
}

fn parse_temperature(text: Str) -> Temperature? { Temperature.of(try units.Degrees.read(text)) }
