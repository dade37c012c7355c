// The command with --matches.
import server/scenarios { read_file, run_command }
import ./main { brickworks, refusal, report_of, tied, uneven, with_tool }
import ./samples { header }

// Expects `--matches` to add a blank line and `matches` to the report.
fn expect_matches(list: Str, matches: Str, options: Str = "") {
  figures = report_of(list, options)
  expect figures.starts_with("Smallest gap:")
  expect report_of(list, "--matches {options}") == "{figures}\n{matches}\n"
}

test "--matches follows the report with the matches above and below the pinch" with scenarios {
  list = header + """
    Wash water,20,135,2
    Kiln exhaust,170,60,3
    Dryer air,80,140,4
    Flue gas,150,30,1.5

    """
  matches = """
    Matches above 90 °C hot:
      240 kW from Kiln exhaust to Dryer air
      90 kW from Flue gas to Wash water
      20 kW from outside heating to Wash water
    Matches below 90 °C hot:
      90 kW from Kiln exhaust to Wash water
      30 kW from Flue gas to Wash water
      60 kW from Flue gas to outside cooling
    """
  expect_matches(list, matches)
}

test "the brickworks' matches go by the giver's row and then the taker's" with scenarios {
  matches = """
    Matches above 85 °C hot:
      270 kW from Kiln exhaust to Dryer air
      178 kW from Kiln exhaust to Preheater air
      75 kW from Cooling-zone air to Dryer air
      225 kW from Cooling-zone air to Combustion air
      12 kW from Compressor oil to Dryer air
      33.5 kW from outside heating to Combustion air
      130 kW from outside heating to Preheater air
    Matches below 85 °C hot:
      170 kW from Dryer exhaust to Dryer air
      51.25 kW from Dryer exhaust to Combustion air
      78.75 kW from Dryer exhaust to Wash water
      3.75 kW from Compressor oil to Combustion air
      5.25 kW from Compressor oil to Wash water
      51 kW from Compressor oil to outside cooling
    """
  expect_matches(brickworks, matches, "--gap 20")
}

test "tied pinches, and both ends of a stretch, cut the matches into parts" with scenarios {
  matches = """
    Matches above 260 °C hot:
      60 kW from outside heating to Combustion air
    Matches between 210 and 260 °C hot:
      100 kW from Flue gas to Combustion air
    Matches between 130 and 210 °C hot:
      120 kW from Flue gas to Slip heating
      40 kW from Flue gas to Mould dryer
    Matches between 50 and 130 °C hot:
      120 kW from Flue gas to Wash water
      40 kW from Flue gas to Dryer air
    Matches below 50 °C hot:
      40 kW from Flue gas to outside cooling
    """
  expect_matches(tied, matches)
}

test "with no pinch the matches are one part, where the cold flows choose if cooling is needed"
    with scenarios {
  list = header + """
    Kiln exhaust,300,100,2
    Cooling air,300,100,2
    Combustion air,20,150,1
    Dryer air,20,120,3

    """
  matches = """
    Matches:
      130 kW from Kiln exhaust to Combustion air
      270 kW from Kiln exhaust to outside cooling
      300 kW from Cooling air to Dryer air
      100 kW from Cooling air to outside cooling
    """
  expect_matches(list, matches, "--gap 30")
}

test "the matches' figures are exact" with scenarios {
  matches = """
    Matches above 100 °C hot:
      10 kW from outside heating to Mould dryer
    Matches below 100 °C hot:
      30.006999 kW from Oil to Wash water, line 2
      19.747976 kW from Oil to outside cooling
    """
  expect_matches(uneven, matches, "--gap 10.5")
}

test "flows that are too cool are all matched with the outside" with scenarios {
  list = header + """
    Dryer air,80,120,2
    Rinse water,60,30,4

    """
  matches = """
    Matches:
      120 kW from Rinse water to outside cooling
      80 kW from outside heating to Dryer air
    """
  expect_matches(list, matches)
}

test "names that differ only in case are two flows, on each side of a long pinch" with scenarios {
  list = header + """
    Rinse water,60,20,2
    Flue gas,200,160,1
    dryer air,30,50,1
    Dryer air,150,180,3

    """
  stdout = """
    Smallest gap:     10 °C
    Hot flows give:   120 kW
    Cold flows need:  110 kW
    Heat recovered:   60 kW
    Outside heating:  50 kW
    Outside cooling:  60 kW
    Pinch: 60 to 160 °C hot, 50 to 150 °C cold

    Matches above 160 °C hot:
      40 kW from Flue gas to Dryer air
      50 kW from outside heating to Dryer air
    Matches below 60 °C hot:
      20 kW from Rinse water to dryer air
      60 kW from Rinse water to outside cooling

    """
  expect report_of(list, "--matches") == stdout
}

test "--matches adds the matches to the chart" with scenarios {
  with_tool(() => {
    line = ">240 kW from Product to Reflux<"
    expect run_command("in.csv --matches").stdout.contains(line)
    expect not run_command("in.csv").stdout.contains(line)
  })
}

test "the report prints a long name whole" with scenarios {
  name = "Kiln ".repeat(20) + "exhaust"
  list = "{header}{name},2000,1000,2\nAir,0,500,4\n"
  expect_matches(list, "Matches:\n  2,000 kW from {name} to Air")
}

test "--matches refuses a bad name or a 201st flow, and prints and saves nothing" with scenarios {
  var crowd = ""
  for n in 1..=100 { crowd.add("H{n},90,40,1\n") }
  for n in 1..=101 { crowd.add("C{n},20,70,1\n") }
  with_tool(() => {
    for (rows, message) in [
      (
        "Kiln exhaust,260,120,3.2\nDryer air,15,100,3.4\nDryer air,100,170,3.5\n",
        "line 4: --matches needs a different name for every flow, and this one is repeated",
      ),
      (
        ",90,40,1\nAir,20,70,1\n",
        "line 2: --matches needs a name for every flow, and this one is blank",
      ),
      (
        "Oil,90,40,1\n\"Dryer\nair\",20,70,1\n",
        "line 3: --matches can't list a name that has a line break in it",
      ),
      (crowd, "line 202: --matches takes at most 200 flows"),
    ] {
      input = "{header}{rows}"
      for options in ["", "--report", "-o out"] {
        expect run_command("--matches {options}", input: input) == refusal(1, message)
      }

      expect read_file("out") is none
      expect run_command("--report", input: input).exit_code == 0
    }
  })
}

test "the chart's matches say which of two long names is meant" with scenarios {
  duct = "Tunnel kiln 2 cooling zone exhaust air duct"
  input = "{header}{duct} north,200,100,1\n{duct} south,300,100,2\nDryer air,20,150,3\n"
  with_tool(() => {
    expect run_command("--matches", input: input).stdout
      .contains(">390 kW from {duct} south to Dryer air<")
  })
}

test "--matches refuses a flow that's named like the outside" with scenarios {
  input = "{header}Outside heating,100,50,1\nB,10,140,1\n"
  with_tool(() => {
    expect run_command("--report --matches", input: input) == refusal(
      1,
      "line 2: --matches keeps the names outside heating and outside cooling for the outside",
    )
  })
}

test "--matches refuses a name that only has more spaces than an earlier one" with scenarios {
  input = "{header}Flue,200,100,3\nDryer air,20,150,1\nDryer  air,20,100,1\n"
  with_tool(() => {
    expect run_command("--matches", input: input) == refusal(
      1,
      "line 4: --matches needs a different name for every flow, and this one is repeated",
    )
  })
}
