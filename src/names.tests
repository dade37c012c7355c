import ./flow_list { parse_plant }
import ./problems { InvalidFlows }
import ./samples { header }

test "a name that can't be listed is refused by its line, but only for matches" {
  (name, problem) = each(
    ("", Problem.blank_name),
    (" \t", Problem.blank_name),
    ("\u{a0}", Problem.blank_name),
    ("Kiln\neast", Problem.broken_name),
    ("Kiln\reast", Problem.broken_name),
    ("Kiln\u{2028}east", Problem.broken_name),
    ("a", Problem.repeated_name),
    (" b ", Problem.repeated_name),
    ("outside heating", Problem.outside_name),
    ("OUTSIDE Cooling", Problem.outside_name),
    (" Outside \t heating", Problem.outside_name),
  )
  text = "{header}a,100,20,1\nb,10,50,2\n\n\"{name}\",90,30,1\n"
  expect parse_plant(text, for_matches: true) fails InvalidFlows { line: 5, problem }
  expect parse_plant(text).hot.size == 2
}

test "a name that differs only in its runs of spaces and tabs is a repeat, on either side" {
  (first, second) = each(("a b", "a  b"), ("a  b", "a b"), ("a\tb", "a \t b"))
  text = "{header}{first},100,20,1\n{second},10,50,2\n"
  expect parse_plant(text, for_matches: true) fails InvalidFlows {
    line: 3,
    problem: :repeated_name,
  }

  expect parse_plant(text).cold[0].name == second
}

test "names that differ in any other way are allowed" {
  name = each("dryer air", "Dryer", "Dryerair", "Dryer\u{a0}air", "outside heating 2", "outside")
  text = "{header}Dryer air,100,20,1\n{name},10,50,2\n"
  expect parse_plant(text, for_matches: true) == parse_plant(text)
}

test "matches take 200 flows, and no more" {
  var text = Text(header)
  for n in 1..=100 { text.add("H{n},90,40,1\nC{n},20,70,1\n,,,\n") }
  expect parse_plant(text, for_matches: true) == parse_plant(text)

  text.add("C101,20,70,1\n")
  expect parse_plant(text, for_matches: true) fails InvalidFlows {
    line: 302,
    problem: :too_many_flows,
  }

  expect parse_plant(text).cold.size == 101
}
