// Reads a plant from the CSV that lists its flows.
import csv
import ./columns { Columns, find_columns }
import ./flows { Flow, Plant, Side, is_within_limit, total_heat }
import ./names { TakenNames }
import ./problems { InvalidFlows, Problem }
import ./rates { parse_rate }
import ./stray_quotes { refuse_joined_rows }
import ./units { Temperature, max_total_heat }

pub fn parse_plant(text: Str, for_matches: Bool = false) -> Plant {
  claim if succeeds { is_within_limit(result) }

  var rows = csv.reader(text, ',')
  columns = read_header(edit rows)
  var hot = List<Flow>(), cold = List<Flow>(), names = TakenNames(), total: i128 = 0
  while next_filled_row(edit rows) {
    invariant 0 <= total <= max_total_heat.units and total == total_heat(hot) + total_heat(cold)

    refuse_joined_rows(rows, header_size: columns.count)
    if rows.row.size != columns.count {
      fail csv.ParseError { line: rows.line, kind: :wrong_cell_count }
    }

    {
      (flow, side) = parse_flow(rows.row, columns)
      if for_matches { names.add(flow.name) }

      total += i128(flow.rate.units) * (flow.high - flow.low).units
      if total > max_total_heat.units { fail Problem.too_much_heat }

      match side {
        :hot => hot.push(flow)
        :cold => cold.push(flow)
      }
    } catch problem {
      fail InvalidFlows { line: rows.line, problem }
    }
  }

  if hot.is_empty() { fail InvalidFlows { line: none, problem: :no_hot_flow } }
  if cold.is_empty() { fail InvalidFlows { line: none, problem: :no_cold_flow } }
  Plant { hot, cold }
}

// A spreadsheet writes an empty row as a line of commas.
pub fn is_blank_row(row: [Text]) -> Bool { row.all(cell => cell.is_blank()) }

fn next_filled_row(edit rows: csv.Reader) -> Bool {
  while rows.next() {
    if not is_blank_row(rows.row) { return true }
  }

  false
}

// csv's own header reader won't do, since it refuses a blank row of the wrong length, and two
// ignored columns with one name.
fn read_header(edit rows: csv.Reader) -> Columns {
  if not next_filled_row(edit rows) { fail InvalidFlows { line: none, problem: :missing_column } }
  refuse_joined_rows(rows, header_size: rows.row.size)
  find_columns(rows.row, rows.line)
}

fn parse_flow(row: [Text], columns: Columns) -> (Flow, Side) {
  require row.size == columns.count

  start = parse_temperature(columns.cell(row, :start)) else fail Problem.bad_start
  target = parse_temperature(columns.cell(row, :target)) else fail Problem.bad_target
  written_rate = parse_rate(columns.cell(row, :heat_per_degree)) else fail Problem.bad_rate

  // A flow that doesn't change carries no heat, however huge its rate, so this comes first.
  if start == target { fail Problem.no_change }
  :exact(rate) = written_rate else fail Problem.too_much_heat

  name = columns.cell(row, :name)
  side: Side = if start > target { :hot } else { :cold }
  (Flow { name, low: min(start, target), high: max(start, target), rate }, side)
}

fn parse_temperature(text: Str) -> Temperature? { Temperature.of(try units.Degrees.read(text)) }
