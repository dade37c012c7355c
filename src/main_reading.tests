// The command, on lists as people type them and as spreadsheets write them.
import server/scenarios { run_command }
import ./main { refusal, report_of, with_tool }
import ./samples { header }

test "a spreadsheet's export is read, with its blank rows, exponents and a gap of 0"
    with scenarios {
  input = "\u{feff}Notes,Heat_Per_Degree,Target, name ,START\r\n,,,,\r\n"
    + "measured,1.5e1,-20,\"Brine, return\",-5\r\n\r\n,2.5,1e1,Thaw air,-30\r\n"
  stdout = """
    Smallest gap:     0 °C
    Hot flows give:   225 kW
    Cold flows need:  100 kW
    Heat recovered:   62.5 kW
    Outside heating:  37.5 kW
    Outside cooling:  162.5 kW
    Pinch: -5 °C hot, -5 °C cold

    """
  expect report_of(input, "-g 0") == stdout
}

test "a huge rate is refused for its heat" with scenarios {
  with_tool(() => {
    for rate in ["99999999999999", "1000000000000000", "1e30"] {
      input = "{header}A,200,100,{rate}\nB,20,150,1\n"
      expect run_command("--report", input: input)
        == refusal(1, "line 2: the flows carry more than 1,000,000,000,000 kW in all")
    }
  })
}

test "ditto marks that would join two rows are refused" with scenarios {
  notes = "{header.trim()},notes\n" + """
    Flue,200,100,1,measured
    Kiln,300,100,2,"
    Oil,250,100,4,"
    Dryer,20,150,8,guess

    """
  names = "{header.trim()}\r\nFlue,200,100,1\r\n\",300,100,2\r\n\",250,100,4\r\nDryer,20,150,8\r\n"
  refused = refusal(1, "line 3: a stray quote may have joined rows, so check any \" in this one")
  with_tool(() => {
    expect run_command("--report", input: notes) == refused
    expect run_command("", input: names) == refused
    expect run_command("--report", input: notes.replace("\"", "")).stdout
      .contains("Heat recovered:   1,040 kW")
  })
}

test "only one comma that ends a line is free, and commas count across cells too" with scenarios {
  input = each(
    "{header.trim()},notes\n"
      + "Flue,200,100,1,\"May, June,\nJuly,\nAugust, by meter, twice\"\nDryer air,20,150,3,\n",
    "{header.trim()},meter,by,when\n"
      + "Flue,200,100,1,\",\",\"\nKiln,300,100,2,x,\",y\nDryer air,20,150,3,,,\n",
  )
  with_tool(() => {
    expect run_command("--report", input: input)
      == refusal(1, "line 2: a stray quote may have joined rows, so check any \" in this one")
  })
}

test "notes may have commas, quotes and line ends, and names are free without --matches"
    with scenarios {
  input = "{header.trim()},notes\n" + """
    Flue,200,100,1,"May, June, July,
    and August, by meter"
    Outside heating,300,100,2,"a, b, c, d, e, f"
    Dryer air,20,150,3,"6"" duct"
    Dryer  air,20,150,5,

    """
  stdout = """
    Smallest gap:     10 °C
    Hot flows give:   500 kW
    Cold flows need:  1,040 kW
    Heat recovered:   500 kW
    Outside heating:  540 kW
    Outside cooling:  0 kW
    No pinch: all of the hot flows' heat is reused before the gap closes to 10 °C.

    """
  expect report_of(input) == stdout
}
