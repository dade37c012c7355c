// The mistakes that a list of flows can be refused for, in the words that the user sees.

// There is no line if the problem is with the file as a whole.
pub data InvalidFlows { line: Int?, problem: Problem }

pub table Problem | message: Str {
  missing_column  | "the first row has to name the columns name, start, target and heat_per_degree"
  joined_rows     | "a stray quote may have joined rows, so check any \" in this one"
  bad_start       | "start has to be from -273.15 to 1,000,000, with at most 2 decimal places"
  bad_target      | "target has to be from -273.15 to 1,000,000, with at most 2 decimal places"
  bad_rate        | "heat_per_degree has to be a number above 0, with at most 4 decimal places"
  no_change       | "start and target are the same, so the flow is neither hot nor cold"
  too_much_heat   | "the flows carry more than 1,000,000,000,000 kW in all"
  no_hot_flow     | "there's no hot flow, which is one that starts above its target"
  no_cold_flow    | "there's no cold flow, which is one that starts below its target"
  too_many_flows  | "--matches takes at most 200 flows"
  blank_name      | "--matches needs a name for every flow, and this one is blank"
  broken_name     | "--matches can't list a name that has a line break in it"
  repeated_name   | "--matches needs a different name for every flow, and this one is repeated"
  outside_name    | "--matches keeps the names outside heating and outside cooling for the outside"
}

InvalidFlows is Shown {
  fn text(self) -> Text {
    if @line is some(line) { "line {line}: {@problem.message}" } else { @problem.message }
  }
}
