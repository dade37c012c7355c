// The command with --whole.
import server/scenarios { read_file, run_command }
import ./main { brickworks, report_of, tied, uneven, with_tool }
import ./samples { header }

test "--whole rounds the brickworks' halves up" with scenarios {
  expected = """
    Smallest gap:     20 °C
    Hot flows give:   1,120 kW
    Cold flows need:  1,233 kW
    Heat recovered:   1,069 kW
    Outside heating:  164 kW
    Outside cooling:  51 kW
    Pinch: 85 °C hot, 65 °C cold

    """
  expect report_of(brickworks, "--whole --gap 20") == expected
}

test "--whole leaves the gap and the temperatures their decimals" with scenarios {
  expected = """
    Smallest gap:     10.5 °C
    Hot flows give:   50 kW
    Cold flows need:  40 kW
    Heat recovered:   30 kW
    Outside heating:  10 kW
    Outside cooling:  20 kW
    Pinch: 100 °C hot, 89.5 °C cold

    """
  expect report_of(uneven, "--whole --gap 10.5") == expected
}

test "--whole leaves whole figures and tied pinches as they are" with scenarios {
  expected = """
    Smallest gap:     10 °C
    Hot flows give:   460 kW
    Cold flows need:  480 kW
    Heat recovered:   420 kW
    Outside heating:  60 kW
    Outside cooling:  40 kW
    Pinch 1: 50 °C hot, 40 °C cold
    Pinch 2: 130 °C hot, 120 °C cold
    Pinch 3: 210 to 260 °C hot, 200 to 250 °C cold

    """
  expect report_of(tied, "--whole") == expected
}

test "--whole can round up to a thousand, and keeps the reason for no pinch" with scenarios {
  list = header + """
    Kiln exhaust,400,150,6.0032
    Dryer air,20,120,9.996

    """
  expected = """
    Smallest gap:     10 °C
    Hot flows give:   1,501 kW
    Cold flows need:  1,000 kW
    Heat recovered:   1,000 kW
    Outside heating:  0 kW
    Outside cooling:  501 kW
    No pinch: the cold flows get all that they need before the gap closes to 10 °C.

    """
  expect report_of(list, "--whole") == expected
}

test "a plant whose cooling is written as 0 kW keeps its pinch" with scenarios {
  list = header + """
    Flue gas,150,49.8,2
    Wash water,40,160,2.5

    """
  expected = """
    Smallest gap:     10 °C
    Hot flows give:   200 kW
    Cold flows need:  300 kW
    Heat recovered:   200 kW
    Outside heating:  100 kW
    Outside cooling:  0 kW
    Pinch: 50 °C hot, 40 °C cold

    """
  expect report_of(list, "--whole") == expected
}

test "--whole rounds each side of a plant that recovers nothing" with scenarios {
  list = header + """
    Dryer air,80,120,2.0125
    Rinse water,60,30,4.0166

    """
  expected = """
    Smallest gap:     10 °C
    Hot flows give:   120 kW
    Cold flows need:  81 kW
    Heat recovered:   0 kW
    Outside heating:  81 kW
    Outside cooling:  120 kW
    No pinch: no hot flow starts as much as 10 °C above a cold one.

    """
  expect report_of(list, "--whole") == expected
}

test "--whole doesn't write 10.5 + 10.5 = 21 as 11 + 11 = 21" with scenarios {
  list = header + """
    Oil,110,100,1.05
    Air,20,40,1.05

    """
  expected = """
    Smallest gap:     10 °C
    Hot flows give:   11 kW
    Cold flows need:  21 kW
    Heat recovered:   11 kW
    Outside heating:  10 kW
    Outside cooling:  0 kW
    No pinch: all of the hot flows' heat is reused before the gap closes to 10 °C.

    """
  expect report_of(list, "--whole") == expected
}

test "--whole can round both the heating and the cooling the other way" with scenarios {
  list = header + """
    Flue gas,110,100,1.05
    Rinse water,30,20,3.05
    Wash water,40,50,1.05
    Dryer air,150,160,2.05

    """
  expected = """
    Smallest gap:     10 °C
    Hot flows give:   41 kW
    Cold flows need:  31 kW
    Heat recovered:   11 kW
    Outside heating:  20 kW
    Outside cooling:  30 kW
    Pinch 1: 50 °C hot, 40 °C cold
    Pinch 2: 110 °C hot, 100 °C cold

    """
  expect report_of(list, "--whole") == expected
}

test "--whole rounds the chart's figures too" with scenarios {
  with_tool(() => {
    picture = run_command("in.csv --gap 20.5 --whole").stdout
    expect picture.contains(">403 kW at 20.5 °C<") and not picture.contains("402.75 kW")
  })
}

test "--whole with --matches is a wrong option, which prints and saves nothing" with scenarios {
  input = "{header}Kiln exhaust,260,120,3.2\nDryer air,15,170,3.4\n"
  with_tool(() => {
    for options in [
      "--report --whole --matches",
      "--matches --whole -o out",
      "x --whole --matches",
    ] {
      result = run_command(options, input: input)
      expect result.exit_code == 2 and result.stdout == ""
      expect result.stderr.contains("--whole can't be used with --matches")
    }

    expect read_file("out") is none
  })
}

test "--help lists --whole" with scenarios {
  with_tool(() => {
    expect run_command("--help").stdout.lines().any(line => line.trim().starts_with("--whole "))
  })
}
