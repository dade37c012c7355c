// These tests run the real main on a simulated machine. The files named main_*.tests do too, each
// for one subject, and share the lists and helpers here.
import server/scenarios { CommandResult, read_file, run_command, start_command, write_file }
import ./samples { header }

pub const brickworks: Str = embed "../examples/brickworks.csv"
pub const tied: Str = embed "../examples/tied.csv"

// Its figures have decimals that any rounding would lose.
pub const uneven = header + """
  Oil,100,50.25,1.0001
  "Wash water, line 2",0,30.01,0.9999
  Mould dryer,140,150,1

  """

pub const textbook = header + """
  Feed,20,135,2
  Product,170,60,3
  Reflux,80,140,4
  Bottoms,150,30,1.5
  """

pub const textbook_report = """
  Smallest gap:     10 °C
  Hot flows give:   510 kW
  Cold flows need:  470 kW
  Heat recovered:   450 kW
  Outside heating:  20 kW
  Outside cooling:  60 kW
  Pinch: 90 °C hot, 80 °C cold

  """

pub fn with_tool(scene: fn()) {
  scenarios.run(main, autostart: false, files: [("in.csv", textbook)], scene)
}

pub fn refusal(exit_code: u8, message: Str) -> CommandResult {
  CommandResult { exit_code, stderr: "heatmatch: {message}\n" }
}

// The report that the tool prints for a list, which it has to accept without a word.
pub fn report_of(list: Str, options: Str = "") -> Text {
  var result = CommandResult {}
  with_tool(() => { result = run_command("--report {options}", input: list) })
  expect result.exit_code == 0 and result.stderr == ""
  result.stdout
}

test "the flows come from a file or standard input, and the report is printed or saved"
    with scenarios {
  with_tool(() => {
    expect run_command("in.csv --report") == CommandResult { stdout: textbook_report }
    expect run_command("--report", input: textbook) == CommandResult { stdout: textbook_report }
    expect run_command("in.csv --report -o out") == CommandResult {}
    expect read_file("out") == textbook_report
  })
}

test "without --report, the output is the chart" with scenarios {
  with_tool(() => {
    picture = run_command("in.csv --title Brickworks").stdout
    expect picture.starts_with("<svg ") and picture.ends_with("</svg>\n")
    expect picture.contains("<title>Brickworks</title>") and picture.contains(">450 kW<")
    expect run_command("in.csv --title Brickworks -o out.svg") == CommandResult {}
    expect read_file("out.svg") == picture
  })
}

test "the gap is chosen by --gap" with scenarios {
  with_tool(() => {
    expect run_command("in.csv --report --gap 20.5").stdout.contains("Outside heating:  67.25 kW")
    expect run_command("in.csv --gap 20.5").stdout.contains(">402.75 kW at 20.5 °C<")
    for gap in ["-1", "0.001", "wide", "1000000.01"] {
      result = run_command("in.csv --gap {gap}")
      expect result.exit_code == 2 and result.stdout == "" and result.stderr.contains("--gap")
    }
  })
}

test "a huge gap is refused for its size" with scenarios {
  with_tool(() => {
    for option in ["--gap 1000001", "--gap 1e30", "--gap=-1e30", "-g 100000000000000000000"] {
      result = run_command("in.csv {option}")
      expect result.exit_code == 2 and result.stderr.contains("has to be from 0 to 1,000,000")
    }
  })
}

test "each failure has its message and its exit code" with scenarios {
  with_tool(() => {
    expect run_command("", input: "{textbook}\nIdle,20,20,1")
      == refusal(1, "line 6: start and target are the same, so the flow is neither hot nor cold")
    expect run_command("", input: "{textbook}\n\"Idle")
      == refusal(1, "line 6: a quote isn't closed")
    write_file("latin1.csv", concat([textbook, [u8(0xe9)]]))
    expect run_command("latin1.csv") == refusal(1, "the flows aren't UTF-8 text")
    expect run_command("x") == refusal(2, "\"x\": no such file or folder")
    expect run_command("in.csv -o x/out") == refusal(3, "\"x/out\": no such file or folder")
  })
}

test "a reader that goes away ends the tool with 141" with scenarios {
  with_tool(() => {
    process = start_command("in.csv")
    process.close_output()
    expect process.wait_for_exit(1m) == 141
  })
}
