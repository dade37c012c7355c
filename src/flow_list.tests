import ./samples { header, two_flows }
import ./units { Rate }

test "a flow that starts above its target is hot, and one that starts below it is cold" {
  expect parse_plant("{header}Exhaust,320.5,120,2.25\nAir,-5,90,0.0001\n") == Plant {
    hot: [Flow { name: "Exhaust", low: 120, high: 320.5, rate: 2.25 }],
    cold: [Flow { name: "Air", low: -5, high: 90, rate: 0.0001 }],
  }
}

test "a spreadsheet's export is read" {
  text = "\u{feff}Target, Name ,Notes,START,heat_per_degree\r\n"
    + "120,\"Kiln, east\",,320, 2\r\n,,,,\r\n\r\n90,Air,new,10,1\r\n"
  expect parse_plant(text) == Plant {
    hot: [Flow { name: "Kiln, east", low: 120, high: 320, rate: 2 }],
    cold: [Flow { name: "Air", low: 10, high: 90, rate: 1 }],
  }
}

test "a bad row is refused by its line, and nothing is rounded" {
  (row, problem) = each(
    ("x,hot,10,1", Problem.bad_start),
    ("x,,10,1", Problem.bad_start),
    ("x,20.001,10,1", Problem.bad_start),
    ("x,1000000.01,10,1", Problem.bad_start),
    ("x,20,-273.16,1", Problem.bad_target),
    ("x,20,10,0", Problem.bad_rate),
    ("x,20,10,-1", Problem.bad_rate),
    ("x,20,10,1.00001", Problem.bad_rate),
    ("x,20,10,nan", Problem.bad_rate),
    ("x,20,20.00,1", Problem.no_change),
    ("x,1000000,-273.15,900000000000000", Problem.too_much_heat),
    ("x,20,10,922337203685477.5808", Problem.too_much_heat),
    ("x,20,10,1e+99999999999999999999", Problem.too_much_heat),
    ("x,20,10,1e-99999999999999999999", Problem.bad_rate),
    ("x,20,10,1000000000000000.00001", Problem.bad_rate),
    ("x,20,10,0e30", Problem.bad_rate),
    ("x,20,10,++1e30", Problem.bad_rate),
    ("x,20,10,1e30 kW", Problem.bad_rate),
    ("x,20,10,1.2.3e30", Problem.bad_rate),
    ("x,20,20,1e30", Problem.no_change),
  )
  expect parse_plant("{header}a,1,2,1\n{row}\n") fails InvalidFlows { line: 3, problem }
}

test "the limit on heat is on the total" {
  half = "500000000000"
  expect parse_plant("{header}a,1,0,{half}\nb,0,1,{half}\n").hot.size == 1
  expect parse_plant("{header}a,1,0,{half}\nb,0,1,{half}.0001\n") fails InvalidFlows {
    line: 3,
    problem: :too_much_heat,
  }
}

test "a plant needs its columns, and a flow of each kind" {
  (text, problem) = each(
    ("", Problem.missing_column),
    ("a,20,10,1\nb,10,20,1\n", Problem.missing_column),
    (header, Problem.no_hot_flow),
    ("{header}a,10,20,1\n", Problem.no_hot_flow),
    ("{header}a,20,10,1\n", Problem.no_cold_flow),
  )
  expect parse_plant(text) fails InvalidFlows { line: none, problem }
}

test "a decimal comma is refused, and isn't taken for another column" {
  expect parse_plant("{header}a,20,10,1,5\n") fails csv.ParseError {
    line: 2,
    kind: :wrong_cell_count,
  }
}

test "a blank row is ignored wherever it is, and however many cells it has" {
  var lines: List<Text> = [header.trim(), "a,100,20,1", "b,10,50,2"]
  lines.insert(each(0..4), each("", "  ", "\t", ",,", ",,,", " , ,,,,,"))
  expect parse_plant(lines.join("\n")) == two_flows
}

test "other columns are ignored, even if they share a name" {
  expect parse_plant("Notes,{header.trim()},notes,,\nx,a,100,20,1,y,,\n,b,10,50,2,,,z\n")
    == two_flows
}

test "a column that's needed can't be named twice" {
  expect parse_plant(
    "\n{header.trim()}, Start\na,100,20,1,90\nb,10,50,2,5\n"
  ) fails csv.ParseError { line: 2, kind: :duplicate_column }
}

test "a row that's short of a cell is refused" {
  expect parse_plant("{header.trim()},notes\na,100,20,1\n") fails csv.ParseError {
    line: 2,
    kind: :wrong_cell_count,
  }
}

// Few enough flows of this size are always within the limit on heat.
type ModestRate = Rate where 0 < it <= 10_000
data Row { name: Text, start: Temperature, target: Temperature, rate: ModestRate }
type Rows = List<Row> where it.size <= 40

test "every flow is read back exactly, even one that's listed twice" (rows: Rows, turn: u8) {
  var text = "", expected = two_flows
  add_line(edit text, ["name", "start", "target", "heat_per_degree"], turn)
  add_line(edit text, ["a", "100", "20", "1"], turn)
  add_line(edit text, ["b", "10", "50", "2"], turn)
  for row in rows + rows.last_items(1) {
    if row.start == row.target { continue }

    // A name with a line end and three commas may be refused as joined rows.
    is_like_rows = (row.name.has('\n') or row.name.has('\r')) and row.name.count(",") >= 3
    written: Text = if is_like_rows { row.name.replace(",", ";") } else { row.name }
    add_line(edit text, [written, "{row.start}", "{row.target}", "{row.rate}"], turn)
    name = written.trim()
    if row.start > row.target {
      expected.hot.push(Flow { name, low: row.target, high: row.start, rate: row.rate })
    } else {
      expected.cold.push(Flow { name, low: row.start, high: row.target, rate: row.rate })
    }
  }

  expect parse_plant(text) == expected
}

// `turn` chooses the column that comes first.
fn add_line(edit text: Text, cells: [Text; 4], turn: u8) {
  quoted = cells.map(cell => "\"" + cell.replace("\"", "\"\"") + "\"")
  first = Int(turn) % 4
  text.add((quoted[first..] + quoted[..first]).join(",") + "\n")
}
