import ./flow_list { parse_plant }
import ./samples { header, two_flows }

fn list_with_note(note: Str) -> Text {
  "{header.trim()},notes\n\na,100,20,1,\"{note}\"\nb,10,50,2,\n"
}

test "a cell with a line end and the header's four commas is refused, by its row's first line" {
  note = each("a,b,c,d,e\nf", "a,b\r\nc,d,e,f", "\ra,b,c,d,e", "a,b,\nc,\nd,e,f")
  expect parse_plant(list_with_note(note)) fails InvalidFlows { line: 3, problem: :joined_rows }
}

test "a cell with fewer commas or no line end is read, and one comma that ends a line is free" {
  note = each("a,b,c,d\ne", "a\n\n", "a,b,c,d,e,f", "a,b,c,\nd,e", "a,b,c,\r\nd,e")
  expect parse_plant(list_with_note(note)) == two_flows
}

test "stray quotes are named as the cause, even in the header or a row of the wrong length" {
  (text, line) = each(
    ("{header.trim()},\"\nc,90,30,1,\"\na,100,20,1,\nb,10,50,2,\n", 1),
    ("{header}\",90,30,1\nc,90,30,1\"\na,100,20,1\nb,10,50,2\n", 2),
    ("{header},,\",a\n,,,b\"\n", 2),
  )
  expect parse_plant(text) fails InvalidFlows { line, problem: :joined_rows }
}

test "rows are refused as joined even if no one cell has enough commas" {
  rows = "a,100,20,1,\",\",\"\nc,90,30,1,x,\",y\nb,10,50,2,,,\n"
  expect parse_plant("{header.trim()},p,q,r\n{rows}") fails InvalidFlows {
    line: 2,
    problem: :joined_rows,
  }
}

// What she might type for a name or a note, with no thought for the rules of CSV.
table Typed   | words: Str | is_stray: Bool {
  plain       | "x"        | false
  empty       | ""         | false
  quoted      | "\"x, y\"" | false
  ditto       | "\""       | true
  opens_quote | "\"x"      | true
  inches      | "6\""      | true
}

// Each line is a hot flow with a name and two notes. `turn` chooses the column that comes first.
fn expect_no_flow_lost(lines: [[Typed; 3]], turn: Int, line_end: Str) {
  var rows: List<List<Text>> = [["name", "start", "target", "heat_per_degree", "a", "b"]]
  for at, [name, a, b] in lines {
    rows.push([name.words, "90", "40", "{at + 2}", a.words, b.words])
  }

  rows += [["hot", "90", "40", "1", "", ""], ["cold", "20", "70", "1", "", ""]]
  text = rows.map(cells => (cells[turn..] + cells[..turn]).join(",")).join(line_end)
  plant = parse_plant(text) catch _ {
    expect lines.any(line => line.any(cell => cell.is_stray))
    return
  }

  expect plant.hot.size == lines.size + 1 and plant.cold.size == 1
}

test "whatever is typed in two lines, each is read as a flow or the list is refused" {
  turn = each(0..6)
  var lines = List<[Typed; 3]>()
  for name in Typed.all {
    for a in Typed.all {
      for b in Typed.all { lines.push([name, a, b]) }
    }
  }

  for first in lines {
    for second in lines { expect_no_flow_lost([first, second], turn, "\n") }
  }
}

test "however many lines are typed, each is read as a flow or the list is refused" (
  lines: List<[Typed; 3]>,
  turn: u8,
) {
  expect_no_flow_lost(lines, Int(turn) % 6, each("\n", "\r\n", "\n\n"))
}
