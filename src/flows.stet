// A plant's flows, and the CSV file that lists them.
import csv
import ./units { Heat, Rate, Temperature, max_total_heat }

// A hot flow cools from `high` to `low`, and a cold flow warms from `low` to `high`.
pub data Flow { name: Text, low: Temperature, high: Temperature, rate: Rate }
  where low < high and rate > 0

pub data Plant { hot: List<Flow>, cold: List<Flow> } where hot.size > 0 and cold.size > 0

// There is no line if the problem is with the file as a whole.
pub data InvalidFlows { line: Int?, problem: Problem }

pub table Problem | message: Str {
  missing_column  | "the first row has to name the columns name, start, target and heat_per_degree"
  bad_start       | "start has to be from -273.15 to 1,000,000, with at most 2 decimal places"
  bad_target      | "target has to be from -273.15 to 1,000,000, with at most 2 decimal places"
  bad_rate        | "heat_per_degree has to be a number above 0, with at most 4 decimal places"
  no_change       | "start and target are the same, so the flow is neither hot nor cold"
  too_much_heat   | "the flows carry more than 1,000,000,000,000 kW in all"
  no_hot_flow     | "there's no hot flow, which is one that starts above its target"
  no_cold_flow    | "there's no cold flow, which is one that starts below its target"
}

InvalidFlows is Shown {
  fn text(self) -> Text {
    if @line is some(line) { "line {line}: {@problem.message}" } else { @problem.message }
  }
}

const columns: List<Text> = ["name", "start", "target", "heat_per_degree"]

pub fn parse_plant(text: Str) -> Plant {
  var rows = csv.named_reader(text, ',')
  rows.rename_columns(name => name.trim().lower_ascii())
  if not columns.all(column => rows.names.has(column)) {
    fail InvalidFlows { line: none, problem: :missing_column }
  }

  var hot = List<Flow>(), cold = List<Flow>(), total: i128 = 0
  while rows.next() {
    // A spreadsheet writes an empty row as a line of commas.
    if rows.row.all(cell => cell.is_blank()) { continue }
    (flow, is_hot) = parse_flow(rows) catch problem {
      fail InvalidFlows { line: rows.line, problem }
    }

    total += i128(flow.rate.units) * (flow.high - flow.low).units
    if total > max_total_heat.units {
      fail InvalidFlows { line: rows.line, problem: :too_much_heat }
    }

    if is_hot { hot.push(flow) } else { cold.push(flow) }
  }

  if hot.is_empty() { fail InvalidFlows { line: none, problem: :no_hot_flow } }
  if cold.is_empty() { fail InvalidFlows { line: none, problem: :no_cold_flow } }
  Plant { hot, cold }
}

// Returns the current row's flow, and whether it's a hot one.
fn parse_flow(rows: csv.Reader) -> (Flow, Bool) {
  start = parse_temperature(cell(rows, "start")) else fail Problem.bad_start
  target = parse_temperature(cell(rows, "target")) else fail Problem.bad_target
  rate = Rate.read(cell(rows, "heat_per_degree")) else fail Problem.bad_rate
  if rate <= 0 { fail Problem.bad_rate }
  if start == target { fail Problem.no_change }

  flow = Flow { name: cell(rows, "name"), low: min(start, target), high: max(start, target), rate }
  (flow, start > target)
}

fn parse_temperature(text: Str) -> Temperature? { Temperature.of(try units.Degrees.read(text)) }

fn cell(rows: csv.Reader, column: Str) -> Text {
  (rows.get(column) else panic("the header was checked for every column")).trim()
}
