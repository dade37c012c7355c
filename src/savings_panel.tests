import ./chart { chart }
import ./picture { dots, follows, is_close, read_savings_panel, shapes, writings, y_at }
import ./samples { ScaledPlant, Shape, SmallFlows, Step, small_study }

test "by the numbers on its axes, the savings plot is right for each shape of plant" {
  expect_true_savings(each(Shape.all).study())
}

test "by the numbers on its axes, the savings plot is right for any plant" (plant: ScaledPlant) {
  expect_true_savings(plant.study())
}

// The tests above trust the samples, and allow for rounding. This one does neither.
test "as drawn, the savings fall from one side of the plot to the other, through the chosen dot" (
  hot: SmallFlows,
  cold: SmallFlows,
  gap: Step,
) {
  study = small_study(hot, cold, gap)
  drawn = chart(study, "")
  area = read_savings_panel(drawn).area
  [line] = shapes(drawn, "savings") else panic("there's one line")
  for at in 1..line.size {
    expect line[at].x >= line[at - 1].x and line[at].y >= line[at - 1].y
  }

  expect line[0].x == area.left and line[line.size - 1] == point(area.right(), area.bottom())
  expect dots(drawn, "chosen-dot") is [dot] and line.has(dot)
  expect drawn.contains(">{kilowatts(study.balance.recovered)} at {gap} °C<")
}

test "the textbook's savings are drawn to scale" {
  drawn = chart(Shape.textbook.study(), "")
  area = read_savings_panel(drawn).area
  line = shapes(drawn, "savings")

  // They're 470 kW with no gap and 360 kW at 30 °C, on an axis that ends at 150 °C.
  y = y_at(line, area.left + area.width * 30 / 150) else panic("the line gets there")
  expect ((area.bottom() - y) / (area.bottom() - line[0][0].y) - 360.0 / 470).abs() < 0.001
}

fn expect_true_savings(study: Study) {
  drawn = chart(study, "")
  panel = read_savings_panel(drawn)
  line = sample_savings(study).map(sample => panel.at(sample.gap, sample.balance.recovered))
  expect shapes(drawn, "savings") is [savings] and follows(savings, line)

  floor = [point(line[line.size - 1].x, panel.y.pixel(0)), point(line[0].x, panel.y.pixel(0))]
  expect shapes(drawn, "savings-area") is [shading] and follows(shading, line + floor)

  chosen = panel.at(study.gap, study.balance.recovered)
  expect follows(dots(drawn, "chosen-dot"), [chosen])
  expect shapes(drawn, "chosen") is [[bottom, top]]
    and is_close(bottom.x, chosen.x)
    and is_close(top.x, chosen.x)
    and top.y < panel.area.top
    and bottom.y == panel.area.bottom()

  // The first text of this class is over the main panel.
  [_, caption] = writings(drawn, "heading recovered") else panic("there's one caption")
  expect caption.words == "{kilowatts(study.balance.recovered)} at {celsius(study.gap)}"
  expect (caption.at.x - chosen.x).abs() < 8 * F64(caption.words.size) / 2 + 10
}
