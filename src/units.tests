test "a figure reads back as exactly the same number" (heat: Heat, degrees: Degrees) {
  expect Heat.read(figure(heat).replace(",", "")) == heat
  expect Degrees.read(figure(degrees).replace(",", "")) == degrees
}

test "the largest figures keep their last place" {
  expect kilowatts(max_total_heat - 0.000001) == "999,999,999,999.999999 kW"
  expect celsius(999_999.99) == "999,999.99 °C"
}
