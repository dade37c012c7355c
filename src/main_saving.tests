// Which files --out replaces, and which it keeps.
import file_details
import server/scenarios {
  CommandResult, check_all_or_nothing, main_host, read_file, read_file_bytes, run_command,
  write_file,
}
import ./main { refusal, textbook, textbook_report, with_tool }
import ./samples { header }

// Expects the command to refuse to save over `list`, which is in the file `out`.
fn expect_kept(list: [u8], out: Str, arguments: Str, input: Str = "") {
  write_file(out, list)
  expect run_command(arguments, input: input) == refusal(2, "--out would overwrite a list of flows")
  expect read_file_bytes(out) == list
}

test "the list of flows is never overwritten" with scenarios {
  with_tool(() => expect_kept(textbook, "in.csv", "in.csv -o ./in.csv"))
}

test "the list of flows isn't overwritten when it comes by standard input" with scenarios {
  with_tool(() => expect_kept(textbook, "in.csv", "-o in.csv", input: textbook))
}

test "a list of flows isn't overwritten when it's filtered on its way in" with scenarios {
  filtered = textbook.replace("Feed,20,135,2\n", "")
  with_tool(() => expect_kept(textbook, "in.csv", "-o in.csv", input: filtered))
}

test "another plant's list of flows isn't overwritten" with scenarios {
  other = "\nTarget,Name,Notes,START,heat_per_degree\n"
    + "120,Kiln exhaust,measured,260,3\n170,Dryer air,,20,2\n"
  stdout = """
    Smallest gap:     10 °C
    Hot flows give:   420 kW
    Cold flows need:  300 kW
    Heat recovered:   300 kW
    Outside heating:  0 kW
    Outside cooling:  120 kW
    No pinch: the cold flows get all that they need before the gap closes to 10 °C.

    """
  with_tool(() => {
    write_file("a.csv", "{header}Flue,200,100,1\nWash water,20,60,1\n")
    expect_kept(other, "b.csv", "a.csv -o b.csv")
    expect run_command("b.csv --report") == CommandResult { stdout }
  })
}

test "a mistake in the flows is reported before --out is looked at" with scenarios {
  input = "{header}Flue,200,100,1\nSteam,120,120,1e30\nDryer air,20,150,3\n"
  with_tool(() => {
    expect run_command("-o in.csv", input: input)
      == refusal(1, "line 3: start and target are the same, so the flow is neither hot nor cold")
    expect read_file("in.csv") == textbook
  })
}

type Spelling = plain | capitals | padded | quoted

table Extra | cell: Str {
  notes     | "notes"
  empty     | ""
  two_lines | "\"a, \"\"b\"\"\nc\""
}

table Blank | row: Str {
  empty     | ""
  spaces    | " \t\u{a0}"
  commas    | ",, ,"
  quoted    | "\"\n\",\"\""
}

// The top of a file, in the forms that are accepted as input.
data Top {
  has_byte_order_mark: Bool,
  blanks: List<Blank>,
  spellings: [Spelling; 4],
  extras: List<Extra>,
  turn: u8,
  has_returns: Bool,
}

fn Top.text(self, columns: [Str; 4]) -> Text {
  var cells = @extras.map(extra => Text(extra.cell))
  for at, column in columns {
    cells.push(match @spellings[at] {
      :plain => Text(column)
      :capitals => column.upper_ascii()
      :padded => " {column}\t"
      :quoted => "\"{column}\""
    })
  }

  first = Int(@turn) % cells.size
  rows = @blanks.map(blank => Text(blank.row)) + [(cells[first..] + cells[..first]).join(",")]
  mark = if @has_byte_order_mark { "\u{feff}" } else { "" }
  mark + rows.map(row => row + (if @has_returns { "\r\n" } else { "\n" })).join("")
}

const needed_columns: [Str; 4] = ["name", "start", "target", "heat_per_degree"]

test "a file that starts with the four columns is kept, whatever follows" (top: Top, rest: List<u8>)
    with scenarios {
  list = concat([top.text(needed_columns), rest])
  with_tool(() => expect_kept(list, "out", "in.csv --report -o out"))
}

test "a file whose first row lacks a column is replaced" (top: Top, missing: u8) with scenarios {
  var others = needed_columns
  others[Int(missing) % 4] = "other"
  with_tool(() => {
    write_file("out", top.text(others) + textbook)
    expect run_command("in.csv --report -o out") == CommandResult {}
    expect read_file("out") == textbook_report
  })
}

test "a list is kept however far off its header ends, and even if the header has a mistake"
    with scenarios {
  columns = header.trim()
  with_tool(() => {
    for list in [
      concat([columns]),
      concat([",,,\n".repeat(50_000), columns]),
      concat(["x".repeat(2_000_000), ",", columns]),
      concat([columns, ",start\n"]),
      concat([columns, ",in ", [u8(0xb0)], "C\n"]),
    ] {
      expect_kept(list, "out", "in.csv -o out")
    }
  })
}

test "an empty file, an earlier chart and an earlier report are replaced" with scenarios {
  with_tool(() => {
    write_file("out", "")
    for options in ["", "--report", ""] {
      expect run_command("in.csv {options} -o out") == CommandResult {}
      expect read_file("out") == run_command("in.csv {options}").stdout
    }
  })
}

// The file can still be written, so only the failed read can have stopped the save.
test "a file that can't be read is kept, since it might be a list" with scenarios {
  with_tool(() => {
    write_file("out", textbook)
    main_host().run_function(() => file_details.chmod("out", 0o200))
    expect run_command("in.csv -o out") == refusal(3, "\"out\": access is denied")
    expect read_file("out") == textbook
  })
}

test "whatever fails, a saved file is the old one or the new one" with scenarios {
  with_tool(() => {
    write_file("out", "old")
    check_all_or_nothing("in.csv -o out")
  })
}
