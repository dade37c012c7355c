import ./chart { chart }
import ./picture { dots, follows, is_close, read_savings_panel, shapes, writings }
import ./samples { ScaledPlant, Shape }

test "by the numbers on its axes, the savings plot is right for each shape of plant" {
  expect_true_savings(each(Shape.all).study())
}

test "by the numbers on its axes, the savings plot is right for any plant" (plant: ScaledPlant) {
  expect_true_savings(plant.study())
}

fn expect_true_savings(study: Study) {
  drawn = chart(study, "")
  panel = read_savings_panel(drawn)
  line = sample_savings(study).map(sample => panel.at(sample.gap, sample.balance.recovered))
  expect shapes(drawn, "savings") is [savings] and follows(savings, line)

  floor = [point(line[line.size - 1].x, panel.y.pixel(0)), point(line[0].x, panel.y.pixel(0))]
  expect shapes(drawn, "savings-area") is [shading] and follows(shading, line + floor)

  chosen = panel.at(study.gap, study.balance.recovered)
  expect follows(dots(drawn, "chosen-dot"), [chosen])
  expect shapes(drawn, "chosen") is [[bottom, top]]
    and is_close(bottom.x, chosen.x)
    and is_close(top.x, chosen.x)
    and top.y < panel.area.top
    and bottom.y == panel.area.bottom()

  // The first text of this class is over the main panel.
  [_, caption] = writings(drawn, "heading recovered") else panic("there's one caption")
  expect caption.words == "{kilowatts(study.balance.recovered)} at {celsius(study.gap)}"
  expect (caption.at.x - chosen.x).abs() < 8 * F64(caption.words.size) / 2 + 10
}
