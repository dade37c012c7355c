import ./chart { chart }
import ./flows { Plant }
import ./picture {
  Writing, boxes, follows, font_sizes, is_at, is_close, read_curves_panel, real_width, shapes,
  words_in, writings,
}
import ./samples { ScaledPlant, Shape, flow }
import ./units { Degrees }

// Each flow has a name and temperatures of its own.
fn study_of(count: Int) -> Study {
  var hot = List<Flow>(), cold = List<Flow>()
  for n in 0..count {
    edit side = if n % 3 == 0 { hot } else { cold }
    side.push(Flow { ..flow(Degrees(7 * n - 20), Degrees(9 * n + 30), 1), name: "Flow {n}" })
  }

  Study(Plant { hot, cold }, 10)
}

fn names(drawn: Str) -> List<Writing> {
  writings(drawn, "tick").filter(each => each.anchor is :upright)
}

test "each flow runs from its start to its target, in a lane of its own, however many there are" {
  count = each(2, 14, 15, 200)
  study = study_of(count)
  drawn = chart(study, "")
  panel = read_curves_panel(drawn)
  class = if count <= 14 { "flow" } else { "thin-flow" }
  (hot, cold) = (shapes(drawn, "{class} hot"), shapes(drawn, "{class} cold"))
  expect hot.size == study.hot.flows.size and cold.size == study.cold.flows.size

  var last_x = panel.area.right()
  for at, flow in study.hot.flows + study.cold.flows {
    line = (hot + cold)[at]
    x = line[0].x
    (high, low) = (point(x, panel.y.pixel(F64(flow.high))), point(x, panel.y.pixel(F64(flow.low))))

    // A thin line has no arrowhead, so it has no direction.
    expect follows(line, if at < hot.size or count > 14 { [high, low] } else { [low, high] })
    expect last_x < x < boxes(drawn, "paper")[0].right()
    last_x = x
  }
}

test "the textbook's arrows are at its own temperatures" {
  drawn = chart(Shape.textbook.study(), "")
  scale = read_curves_panel(drawn).y
  arrows = shapes(drawn, "flow hot") + shapes(drawn, "flow cold")
  expect arrows.size == 4
  for at, (start, target) in [(170.0, 60.0), (150.0, 30.0), (20.0, 135.0), (80.0, 140.0)] {
    x = arrows[at][0].x
    expect is_at(arrows[at][0], point(x, scale.pixel(start)), within: 0.01)
    expect is_at(arrows[at][1], point(x, scale.pixel(target)), within: 0.01)
  }
}

test "an arrowhead is at its flow's target, and points the way that the flow goes" {
  drawn = chart(study_of(14), "")
  side = each("hot", "cold")
  (lines, heads) = (shapes(drawn, "flow {side}"), shapes(drawn, "arrowhead {side}"))
  expect heads.size == lines.size
  for at, head in heads {
    [start, target] = lines[at] else panic("a flow is straight")
    [left, tip, right] = head else panic("an arrowhead has two barbs")
    expect tip == target and left.x < tip.x < right.x
    expect [left, right].all(barb => (barb.y - tip.y) * (start.y - tip.y) > 0)
  }
}

test "up to 14 flows are named, each beside its own arrow" {
  study = study_of(14)
  drawn = chart(study, "")
  lines = shapes(drawn, "flow hot") + shapes(drawn, "flow cold")
  expect names(drawn).map(name => name.words)
    == (study.hot.flows + study.cold.flows).map(flow => flow.name)
  for at, name in names(drawn) {
    expect 0 < lines[at][0].x - name.at.x < 8
    expect is_close(name.at.y, (lines[at][0].y + lines[at][1].y) / 2)
  }

  expect names(chart(study_of(15), "")).is_empty()
}

test "a name is cut at 40 columns" {
  hot = Flow { ..flow(50, 90, 1), name: "a".repeat(40) }
  cold = Flow { ..flow(20, 60, 1), name: "b".repeat(41) }
  expect names(chart(Study(Plant { hot: [hot], cold: [cold] }, 10), "")).map(name => name.words)
    == [hot.name, "b".repeat(39) + "…"]
}

test "a long name in capitals doesn't run into the key" {
  expect_names_fit("DOWNDRAUGHT KILN COMBUSTION WARM AIR NO2")
}

test "a name with tabs doesn't run into the key" {
  name = "W\t".repeat(30) + "W"
  plant = Plant { hot: [Flow { ..flow(50, 200, 1), name }], cold: [flow(20, 150, 1.2)] }
  expect_names_beside_plot(chart(Study(plant, 10), ""), least_size: 10)
}

test "any name stays beside the plot, at a size that can be read" (choices: List<u8>, count: u8) {
  expect_names_fit(words_in(:plain, choices, count))
}

test "a name stays beside the plot whatever characters it holds" (choices: List<u8>, count: u8) {
  expect_names_fit(words_in(:odd, choices, count), least_size: 2)
}

// The flows are at the very top and bottom, where a name has least room.
fn expect_names_fit(name: Str, least_size: F64 = 10) {
  (hot, cold) = (Flow { ..flow(299, 300, 1), name }, Flow { ..flow(20, 21, 1), name })
  expect_names_beside_plot(chart(Study(Plant { hot: [hot], cold: [cold] }, 10), ""), least_size)
}

fn expect_names_beside_plot(drawn: Str, least_size: F64) {
  area = read_curves_panel(drawn).area
  sizes = font_sizes(drawn, "tick")
  for at, text in writings(drawn, "tick") {
    if text.anchor is not :upright { continue }
    half = real_width(text.words, sizes[at]) / 2
    expect sizes[at] >= least_size
    expect area.top - 1 <= text.at.y - half and text.at.y + half <= area.bottom() + 1
  }
}

test "the key names each side in its own color, and the grid carries on beside the curves" {
  drawn = chart(Shape.textbook.study(), "")
  expect writings(drawn, "heading hot") is [hot] and hot.words == "Hot flows"
  expect writings(drawn, "heading cold") is [cold] and cold.words == "Cold flows"

  area = read_curves_panel(drawn).area
  grid = shapes(drawn, "grid").filter(line => line[0].y <= area.bottom())
  expect grid.filter(line => line[0].x > area.right()).map(line => line[0].y)
    == grid.filter(line => line[0].x == area.left).map(line => line[0].y)
}

test "the textbook's two balances are written out as sums" {
  drawn = chart(Shape.textbook.study(), "")
  amounts = drawn.lines().filter(line => line.contains("class='amount "))
  expect amounts.size == 6
  for at, heat in [450, 20, 470, 450, 60, 510] { expect amounts[at].contains(">{heat} kW<") }
}

test "each row of the balances has its own amount" (plant: ScaledPlant) {
  study = plant.study()
  drawn = chart(study, "")
  expect balance_rows(drawn) == [
    "Recovered: {kilowatts(study.balance.recovered)}",
    "+ Outside heating: {kilowatts(study.balance.heating)}",
    "= Cold flows need: {kilowatts(study.cold.total())}",
    "Recovered: {kilowatts(study.balance.recovered)}",
    "+ Outside cooling: {kilowatts(study.balance.cooling)}",
    "= Hot flows give: {kilowatts(study.hot.total())}",
  ]
}

// The rows from the top down, each as its name and the amount that's level with it.
fn balance_rows(drawn: Str) -> List<Text> {
  var titles = List<Writing>(), amounts = List<Writing>()
  for class in ["recovered", "heating", "cooling", "hot", "cold"] {
    titles += writings(drawn, class)
    amounts += writings(drawn, "amount {class}") + writings(drawn, "small {class}")
  }

  amounts.sorted_by(amount => amount.at.y).map(amount => {
    name = titles.first_where(name => name.at.y == amount.at.y) else panic("an amount has a name")
    "{name.words}: {amount.words}"
  })
}
