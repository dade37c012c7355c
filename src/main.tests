// These tests run the real main on a simulated machine.
import file_details
import server/scenarios {
  CommandResult, check_all_or_nothing, main_host, read_file, read_file_bytes, run_command,
  start_command, write_file,
}
import ./samples { header }

const brickworks: Str = embed "../examples/brickworks.csv"
const tied: Str = embed "../examples/tied.csv"

// Its figures have decimals that any rounding would lose.
const uneven = header + """
  Oil,100,50.25,1.0001
  "Wash water, line 2",0,30.01,0.9999
  Mould dryer,140,150,1

  """

const textbook = header + """
  Feed,20,135,2
  Product,170,60,3
  Reflux,80,140,4
  Bottoms,150,30,1.5
  """

const textbook_report = """
  Smallest gap:     10 °C
  Hot flows give:   510 kW
  Cold flows need:  470 kW
  Heat recovered:   450 kW
  Outside heating:  20 kW
  Outside cooling:  60 kW
  Pinch: 90 °C hot, 80 °C cold

  """

fn with_tool(scene: fn()) {
  scenarios.run(main, autostart: false, files: [("in.csv", textbook)], scene)
}

fn refusal(exit_code: u8, message: Str) -> CommandResult {
  CommandResult { exit_code, stderr: "heatmatch: {message}\n" }
}

// The report that the tool prints for a list, which it has to accept without a word.
fn report_of(list: Str, options: Str = "") -> Text {
  var result = CommandResult {}
  with_tool(() => { result = run_command("--report {options}", input: list) })
  expect result.exit_code == 0 and result.stderr == ""
  result.stdout
}

test "the flows come from a file or standard input, and the report is printed or saved"
    with scenarios {
  with_tool(() => {
    expect run_command("in.csv --report") == CommandResult { stdout: textbook_report }
    expect run_command("--report", input: textbook) == CommandResult { stdout: textbook_report }
    expect run_command("in.csv --report -o out") == CommandResult {}
    expect read_file("out") == textbook_report
  })
}

test "without --report, the output is the chart" with scenarios {
  with_tool(() => {
    picture = run_command("in.csv --title Brickworks").stdout
    expect picture.starts_with("<svg ") and picture.ends_with("</svg>\n")
    expect picture.contains("<title>Brickworks</title>") and picture.contains(">450 kW<")
    expect run_command("in.csv --title Brickworks -o out.svg") == CommandResult {}
    expect read_file("out.svg") == picture
  })
}

test "the gap is chosen by --gap" with scenarios {
  with_tool(() => {
    expect run_command("in.csv --report --gap 20.5").stdout.contains("Outside heating:  67.25 kW")
    expect run_command("in.csv --gap 20.5").stdout.contains(">402.75 kW at 20.5 °C<")
    for gap in ["-1", "0.001", "wide", "1000000.01"] {
      result = run_command("in.csv --gap {gap}")
      expect result.exit_code == 2 and result.stdout == "" and result.stderr.contains("--gap")
    }
  })
}

test "each failure has its message and its exit code" with scenarios {
  with_tool(() => {
    expect run_command("", input: "{textbook}\nIdle,20,20,1")
      == refusal(1, "line 6: start and target are the same, so the flow is neither hot nor cold")
    expect run_command("", input: "{textbook}\n\"Idle")
      == refusal(1, "line 6: a quote isn't closed")
    write_file("latin1.csv", concat([textbook, [u8(0xe9)]]))
    expect run_command("latin1.csv") == refusal(1, "the flows aren't UTF-8 text")
    expect run_command("x") == refusal(2, "\"x\": no such file or folder")
    expect run_command("in.csv -o x/out") == refusal(3, "\"x/out\": no such file or folder")
  })
}

test "a spreadsheet's export is read, with its blank rows, exponents and a gap of 0"
    with scenarios {
  input = "\u{feff}Notes,Heat_Per_Degree,Target, name ,START\r\n,,,,\r\n"
    + "measured,1.5e1,-20,\"Brine, return\",-5\r\n\r\n,2.5,1e1,Thaw air,-30\r\n"
  stdout = """
    Smallest gap:     0 °C
    Hot flows give:   225 kW
    Cold flows need:  100 kW
    Heat recovered:   62.5 kW
    Outside heating:  37.5 kW
    Outside cooling:  162.5 kW
    Pinch: -5 °C hot, -5 °C cold

    """
  expect report_of(input, "-g 0") == stdout
}

test "a huge rate is refused for its heat" with scenarios {
  with_tool(() => {
    for rate in ["99999999999999", "1000000000000000", "1e30"] {
      input = "{header}A,200,100,{rate}\nB,20,150,1\n"
      expect run_command("--report", input: input)
        == refusal(1, "line 2: the flows carry more than 1,000,000,000,000 kW in all")
    }
  })
}

test "a huge gap is refused for its size" with scenarios {
  with_tool(() => {
    for option in ["--gap 1000001", "--gap 1e30", "--gap=-1e30", "-g 100000000000000000000"] {
      result = run_command("in.csv {option}")
      expect result.exit_code == 2 and result.stderr.contains("has to be from 0 to 1,000,000")
    }
  })
}

test "ditto marks that would join two rows are refused" with scenarios {
  notes = "{header.trim()},notes\n" + """
    Flue,200,100,1,measured
    Kiln,300,100,2,"
    Oil,250,100,4,"
    Dryer,20,150,8,guess

    """
  names = "{header.trim()}\r\nFlue,200,100,1\r\n\",300,100,2\r\n\",250,100,4\r\nDryer,20,150,8\r\n"
  refused = refusal(1, "line 3: a stray quote may have joined rows, so check any \" in this one")
  with_tool(() => {
    expect run_command("--report", input: notes) == refused
    expect run_command("", input: names) == refused
    expect run_command("--report", input: notes.replace("\"", "")).stdout
      .contains("Heat recovered:   1,040 kW")
  })
}

test "only one comma that ends a line is free, and commas count across cells too" with scenarios {
  input = each(
    "{header.trim()},notes\n"
      + "Flue,200,100,1,\"May, June,\nJuly,\nAugust, by meter, twice\"\nDryer air,20,150,3,\n",
    "{header.trim()},meter,by,when\n"
      + "Flue,200,100,1,\",\",\"\nKiln,300,100,2,x,\",y\nDryer air,20,150,3,,,\n",
  )
  with_tool(() => {
    expect run_command("--report", input: input)
      == refusal(1, "line 2: a stray quote may have joined rows, so check any \" in this one")
  })
}

test "notes may have commas, quotes and line ends, and names are free without --matches"
    with scenarios {
  input = "{header.trim()},notes\n" + """
    Flue,200,100,1,"May, June, July,
    and August, by meter"
    Outside heating,300,100,2,"a, b, c, d, e, f"
    Dryer air,20,150,3,"6"" duct"
    Dryer  air,20,150,5,

    """
  stdout = """
    Smallest gap:     10 °C
    Hot flows give:   500 kW
    Cold flows need:  1,040 kW
    Heat recovered:   500 kW
    Outside heating:  540 kW
    Outside cooling:  0 kW
    No pinch: all of the hot flows' heat is reused before the gap closes to 10 °C.

    """
  expect report_of(input) == stdout
}

// Expects the command to refuse to save over `list`, which is in the file `out`.
fn expect_kept(list: [u8], out: Str, arguments: Str, input: Str = "") {
  write_file(out, list)
  expect run_command(arguments, input: input) == refusal(2, "--out would overwrite a list of flows")
  expect read_file_bytes(out) == list
}

test "the list of flows is never overwritten" with scenarios {
  with_tool(() => expect_kept(textbook, "in.csv", "in.csv -o ./in.csv"))
}

test "the list of flows isn't overwritten when it comes by standard input" with scenarios {
  with_tool(() => expect_kept(textbook, "in.csv", "-o in.csv", input: textbook))
}

test "a list of flows isn't overwritten when it's filtered on its way in" with scenarios {
  filtered = textbook.replace("Feed,20,135,2\n", "")
  with_tool(() => expect_kept(textbook, "in.csv", "-o in.csv", input: filtered))
}

test "another plant's list of flows isn't overwritten" with scenarios {
  other = "\nTarget,Name,Notes,START,heat_per_degree\n"
    + "120,Kiln exhaust,measured,260,3\n170,Dryer air,,20,2\n"
  stdout = """
    Smallest gap:     10 °C
    Hot flows give:   420 kW
    Cold flows need:  300 kW
    Heat recovered:   300 kW
    Outside heating:  0 kW
    Outside cooling:  120 kW
    No pinch: the cold flows get all that they need before the gap closes to 10 °C.

    """
  with_tool(() => {
    write_file("a.csv", "{header}Flue,200,100,1\nWash water,20,60,1\n")
    expect_kept(other, "b.csv", "a.csv -o b.csv")
    expect run_command("b.csv --report") == CommandResult { stdout }
  })
}

test "a mistake in the flows is reported before --out is looked at" with scenarios {
  input = "{header}Flue,200,100,1\nSteam,120,120,1e30\nDryer air,20,150,3\n"
  with_tool(() => {
    expect run_command("-o in.csv", input: input)
      == refusal(1, "line 3: start and target are the same, so the flow is neither hot nor cold")
    expect read_file("in.csv") == textbook
  })
}

type Spelling = plain | capitals | padded | quoted

table Extra | cell: Str {
  notes     | "notes"
  empty     | ""
  two_lines | "\"a, \"\"b\"\"\nc\""
}

table Blank | row: Str {
  empty     | ""
  spaces    | " \t\u{a0}"
  commas    | ",, ,"
  quoted    | "\"\n\",\"\""
}

// The top of a file, in the forms that are accepted as input.
data Top {
  has_byte_order_mark: Bool,
  blanks: List<Blank>,
  spellings: [Spelling; 4],
  extras: List<Extra>,
  turn: u8,
  has_returns: Bool,
}

fn Top.text(self, columns: [Str; 4]) -> Text {
  var cells = @extras.map(extra => Text(extra.cell))
  for at, column in columns {
    cells.push(match @spellings[at] {
      :plain => Text(column)
      :capitals => column.upper_ascii()
      :padded => " {column}\t"
      :quoted => "\"{column}\""
    })
  }

  first = Int(@turn) % cells.size
  rows = @blanks.map(blank => Text(blank.row)) + [(cells[first..] + cells[..first]).join(",")]
  mark = if @has_byte_order_mark { "\u{feff}" } else { "" }
  mark + rows.map(row => row + (if @has_returns { "\r\n" } else { "\n" })).join("")
}

const needed_columns: [Str; 4] = ["name", "start", "target", "heat_per_degree"]

test "a file that starts with the four columns is kept, whatever follows" (top: Top, rest: List<u8>)
    with scenarios {
  list = concat([top.text(needed_columns), rest])
  with_tool(() => expect_kept(list, "out", "in.csv --report -o out"))
}

test "a file whose first row lacks a column is replaced" (top: Top, missing: u8) with scenarios {
  var others = needed_columns
  others[Int(missing) % 4] = "other"
  with_tool(() => {
    write_file("out", top.text(others) + textbook)
    expect run_command("in.csv --report -o out") == CommandResult {}
    expect read_file("out") == textbook_report
  })
}

test "a list is kept however far off its header ends, and even if the header has a mistake"
    with scenarios {
  columns = header.trim()
  with_tool(() => {
    for list in [
      concat([columns]),
      concat([",,,\n".repeat(50_000), columns]),
      concat(["x".repeat(2_000_000), ",", columns]),
      concat([columns, ",start\n"]),
      concat([columns, ",in ", [u8(0xb0)], "C\n"]),
    ] {
      expect_kept(list, "out", "in.csv -o out")
    }
  })
}

test "an empty file, an earlier chart and an earlier report are replaced" with scenarios {
  with_tool(() => {
    write_file("out", "")
    for options in ["", "--report", ""] {
      expect run_command("in.csv {options} -o out") == CommandResult {}
      expect read_file("out") == run_command("in.csv {options}").stdout
    }
  })
}

// The file can still be written, so only the failed read can have stopped the save.
test "a file that can't be read is kept, since it might be a list" with scenarios {
  with_tool(() => {
    write_file("out", textbook)
    main_host().run_function(() => file_details.chmod("out", 0o200))
    expect run_command("in.csv -o out") == refusal(3, "\"out\": access is denied")
    expect read_file("out") == textbook
  })
}

test "whatever fails, a saved file is the old one or the new one" with scenarios {
  with_tool(() => {
    write_file("out", "old")
    check_all_or_nothing("in.csv -o out")
  })
}

test "a reader that goes away ends the tool with 141" with scenarios {
  with_tool(() => {
    process = start_command("in.csv")
    process.close_output()
    expect process.wait_for_exit(1m) == 141
  })
}

// Expects `--matches` to add a blank line and `matches` to the report.
fn expect_matches(list: Str, matches: Str, options: Str = "") {
  figures = report_of(list, options)
  expect figures.starts_with("Smallest gap:")
  expect report_of(list, "--matches {options}") == "{figures}\n{matches}\n"
}

test "--matches follows the report with the matches above and below the pinch" with scenarios {
  list = header + """
    Wash water,20,135,2
    Kiln exhaust,170,60,3
    Dryer air,80,140,4
    Flue gas,150,30,1.5

    """
  matches = """
    Matches above 90 °C hot:
      240 kW from Kiln exhaust to Dryer air
      90 kW from Flue gas to Wash water
      20 kW from outside heating to Wash water
    Matches below 90 °C hot:
      90 kW from Kiln exhaust to Wash water
      30 kW from Flue gas to Wash water
      60 kW from Flue gas to outside cooling
    """
  expect_matches(list, matches)
}

test "the brickworks' matches go by the giver's row and then the taker's" with scenarios {
  matches = """
    Matches above 85 °C hot:
      270 kW from Kiln exhaust to Dryer air
      178 kW from Kiln exhaust to Preheater air
      75 kW from Cooling-zone air to Dryer air
      225 kW from Cooling-zone air to Combustion air
      12 kW from Compressor oil to Dryer air
      33.5 kW from outside heating to Combustion air
      130 kW from outside heating to Preheater air
    Matches below 85 °C hot:
      170 kW from Dryer exhaust to Dryer air
      51.25 kW from Dryer exhaust to Combustion air
      78.75 kW from Dryer exhaust to Wash water
      3.75 kW from Compressor oil to Combustion air
      5.25 kW from Compressor oil to Wash water
      51 kW from Compressor oil to outside cooling
    """
  expect_matches(brickworks, matches, "--gap 20")
}

test "tied pinches, and both ends of a stretch, cut the matches into parts" with scenarios {
  matches = """
    Matches above 260 °C hot:
      60 kW from outside heating to Combustion air
    Matches between 210 and 260 °C hot:
      100 kW from Flue gas to Combustion air
    Matches between 130 and 210 °C hot:
      120 kW from Flue gas to Slip heating
      40 kW from Flue gas to Mould dryer
    Matches between 50 and 130 °C hot:
      120 kW from Flue gas to Wash water
      40 kW from Flue gas to Dryer air
    Matches below 50 °C hot:
      40 kW from Flue gas to outside cooling
    """
  expect_matches(tied, matches)
}

test "with no pinch the matches are one part, where the cold flows choose if cooling is needed"
    with scenarios {
  list = header + """
    Kiln exhaust,300,100,2
    Cooling air,300,100,2
    Combustion air,20,150,1
    Dryer air,20,120,3

    """
  matches = """
    Matches:
      130 kW from Kiln exhaust to Combustion air
      270 kW from Kiln exhaust to outside cooling
      300 kW from Cooling air to Dryer air
      100 kW from Cooling air to outside cooling
    """
  expect_matches(list, matches, "--gap 30")
}

test "the matches' figures are exact" with scenarios {
  matches = """
    Matches above 100 °C hot:
      10 kW from outside heating to Mould dryer
    Matches below 100 °C hot:
      30.006999 kW from Oil to Wash water, line 2
      19.747976 kW from Oil to outside cooling
    """
  expect_matches(uneven, matches, "--gap 10.5")
}

test "flows that are too cool are all matched with the outside" with scenarios {
  list = header + """
    Dryer air,80,120,2
    Rinse water,60,30,4

    """
  matches = """
    Matches:
      120 kW from Rinse water to outside cooling
      80 kW from outside heating to Dryer air
    """
  expect_matches(list, matches)
}

test "names that differ only in case are two flows, on each side of a long pinch" with scenarios {
  list = header + """
    Rinse water,60,20,2
    Flue gas,200,160,1
    dryer air,30,50,1
    Dryer air,150,180,3

    """
  stdout = """
    Smallest gap:     10 °C
    Hot flows give:   120 kW
    Cold flows need:  110 kW
    Heat recovered:   60 kW
    Outside heating:  50 kW
    Outside cooling:  60 kW
    Pinch: 60 to 160 °C hot, 50 to 150 °C cold

    Matches above 160 °C hot:
      40 kW from Flue gas to Dryer air
      50 kW from outside heating to Dryer air
    Matches below 60 °C hot:
      20 kW from Rinse water to dryer air
      60 kW from Rinse water to outside cooling

    """
  expect report_of(list, "--matches") == stdout
}

test "--matches adds the matches to the chart" with scenarios {
  with_tool(() => {
    line = ">240 kW from Product to Reflux<"
    expect run_command("in.csv --matches").stdout.contains(line)
    expect not run_command("in.csv").stdout.contains(line)
  })
}

test "the report prints a long name whole" with scenarios {
  name = "Kiln ".repeat(20) + "exhaust"
  list = "{header}{name},2000,1000,2\nAir,0,500,4\n"
  expect_matches(list, "Matches:\n  2,000 kW from {name} to Air")
}

test "--matches refuses a bad name or a 201st flow, and prints and saves nothing" with scenarios {
  var crowd = ""
  for n in 1..=100 { crowd.add("H{n},90,40,1\n") }
  for n in 1..=101 { crowd.add("C{n},20,70,1\n") }
  with_tool(() => {
    for (rows, message) in [
      (
        "Kiln exhaust,260,120,3.2\nDryer air,15,100,3.4\nDryer air,100,170,3.5\n",
        "line 4: --matches needs a different name for every flow, and this one is repeated",
      ),
      (
        ",90,40,1\nAir,20,70,1\n",
        "line 2: --matches needs a name for every flow, and this one is blank",
      ),
      (
        "Oil,90,40,1\n\"Dryer\nair\",20,70,1\n",
        "line 3: --matches can't list a name that has a line break in it",
      ),
      (crowd, "line 202: --matches takes at most 200 flows"),
    ] {
      input = "{header}{rows}"
      for options in ["", "--report", "-o out"] {
        expect run_command("--matches {options}", input: input) == refusal(1, message)
      }

      expect read_file("out") is none
      expect run_command("--report", input: input).exit_code == 0
    }
  })
}

test "the chart's matches say which of two long names is meant" with scenarios {
  duct = "Tunnel kiln 2 cooling zone exhaust air duct"
  input = "{header}{duct} north,200,100,1\n{duct} south,300,100,2\nDryer air,20,150,3\n"
  with_tool(() => {
    expect run_command("--matches", input: input).stdout
      .contains(">390 kW from {duct} south to Dryer air<")
  })
}

test "--matches refuses a flow that's named like the outside" with scenarios {
  input = "{header}Outside heating,100,50,1\nB,10,140,1\n"
  with_tool(() => {
    expect run_command("--report --matches", input: input) == refusal(
      1,
      "line 2: --matches keeps the names outside heating and outside cooling for the outside",
    )
  })
}

test "--matches refuses a name that only has more spaces than an earlier one" with scenarios {
  input = "{header}Flue,200,100,3\nDryer air,20,150,1\nDryer  air,20,100,1\n"
  with_tool(() => {
    expect run_command("--matches", input: input) == refusal(
      1,
      "line 4: --matches needs a different name for every flow, and this one is repeated",
    )
  })
}

test "--whole rounds the brickworks' halves up" with scenarios {
  expected = """
    Smallest gap:     20 °C
    Hot flows give:   1,120 kW
    Cold flows need:  1,233 kW
    Heat recovered:   1,069 kW
    Outside heating:  164 kW
    Outside cooling:  51 kW
    Pinch: 85 °C hot, 65 °C cold

    """
  expect report_of(brickworks, "--whole --gap 20") == expected
}

test "--whole leaves the gap and the temperatures their decimals" with scenarios {
  expected = """
    Smallest gap:     10.5 °C
    Hot flows give:   50 kW
    Cold flows need:  40 kW
    Heat recovered:   30 kW
    Outside heating:  10 kW
    Outside cooling:  20 kW
    Pinch: 100 °C hot, 89.5 °C cold

    """
  expect report_of(uneven, "--whole --gap 10.5") == expected
}

test "--whole leaves whole figures and tied pinches as they are" with scenarios {
  expected = """
    Smallest gap:     10 °C
    Hot flows give:   460 kW
    Cold flows need:  480 kW
    Heat recovered:   420 kW
    Outside heating:  60 kW
    Outside cooling:  40 kW
    Pinch 1: 50 °C hot, 40 °C cold
    Pinch 2: 130 °C hot, 120 °C cold
    Pinch 3: 210 to 260 °C hot, 200 to 250 °C cold

    """
  expect report_of(tied, "--whole") == expected
}

test "--whole can round up to a thousand, and keeps the reason for no pinch" with scenarios {
  list = header + """
    Kiln exhaust,400,150,6.0032
    Dryer air,20,120,9.996

    """
  expected = """
    Smallest gap:     10 °C
    Hot flows give:   1,501 kW
    Cold flows need:  1,000 kW
    Heat recovered:   1,000 kW
    Outside heating:  0 kW
    Outside cooling:  501 kW
    No pinch: the cold flows get all that they need before the gap closes to 10 °C.

    """
  expect report_of(list, "--whole") == expected
}

test "a plant whose cooling is written as 0 kW keeps its pinch" with scenarios {
  list = header + """
    Flue gas,150,49.8,2
    Wash water,40,160,2.5

    """
  expected = """
    Smallest gap:     10 °C
    Hot flows give:   200 kW
    Cold flows need:  300 kW
    Heat recovered:   200 kW
    Outside heating:  100 kW
    Outside cooling:  0 kW
    Pinch: 50 °C hot, 40 °C cold

    """
  expect report_of(list, "--whole") == expected
}

test "--whole rounds each side of a plant that recovers nothing" with scenarios {
  list = header + """
    Dryer air,80,120,2.0125
    Rinse water,60,30,4.0166

    """
  expected = """
    Smallest gap:     10 °C
    Hot flows give:   120 kW
    Cold flows need:  81 kW
    Heat recovered:   0 kW
    Outside heating:  81 kW
    Outside cooling:  120 kW
    No pinch: no hot flow starts as much as 10 °C above a cold one.

    """
  expect report_of(list, "--whole") == expected
}

test "--whole doesn't write 10.5 + 10.5 = 21 as 11 + 11 = 21" with scenarios {
  list = header + """
    Oil,110,100,1.05
    Air,20,40,1.05

    """
  expected = """
    Smallest gap:     10 °C
    Hot flows give:   11 kW
    Cold flows need:  21 kW
    Heat recovered:   11 kW
    Outside heating:  10 kW
    Outside cooling:  0 kW
    No pinch: all of the hot flows' heat is reused before the gap closes to 10 °C.

    """
  expect report_of(list, "--whole") == expected
}

test "--whole can round both the heating and the cooling the other way" with scenarios {
  list = header + """
    Flue gas,110,100,1.05
    Rinse water,30,20,3.05
    Wash water,40,50,1.05
    Dryer air,150,160,2.05

    """
  expected = """
    Smallest gap:     10 °C
    Hot flows give:   41 kW
    Cold flows need:  31 kW
    Heat recovered:   11 kW
    Outside heating:  20 kW
    Outside cooling:  30 kW
    Pinch 1: 50 °C hot, 40 °C cold
    Pinch 2: 110 °C hot, 100 °C cold

    """
  expect report_of(list, "--whole") == expected
}

test "--whole rounds the chart's figures too" with scenarios {
  with_tool(() => {
    picture = run_command("in.csv --gap 20.5 --whole").stdout
    expect picture.contains(">403 kW at 20.5 °C<") and not picture.contains("402.75 kW")
  })
}

test "--whole with --matches is a wrong option, which prints and saves nothing" with scenarios {
  input = "{header}Kiln exhaust,260,120,3.2\nDryer air,15,170,3.4\n"
  with_tool(() => {
    for options in [
      "--report --whole --matches",
      "--matches --whole -o out",
      "x --whole --matches",
    ] {
      result = run_command(options, input: input)
      expect result.exit_code == 2 and result.stdout == ""
      expect result.stderr.contains("--whole can't be used with --matches")
    }

    expect read_file("out") is none
  })
}

test "--help lists --whole" with scenarios {
  with_tool(() => {
    expect run_command("--help").stdout.lines().any(line => line.trim().starts_with("--whole "))
  })
}
