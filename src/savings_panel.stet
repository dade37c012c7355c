// The lower panel: the heat that's recovered at each gap, with the chosen gap marked.
import markup
import ./figures { Figures }
import ./lettering
import ./plot { Axis, Plot }
import ./savings { sample_savings }
import ./study { Study }
import ./svg { Rect, point }
import ./units { Degrees, Heat, celsius, kilowatts }

pub fn draw_savings(study: Study, written: Figures, area: Rect) -> Html {
  samples = sample_savings(study)
  most = samples[0].balance.recovered
  plot = Plot {
    area,
    x_axis: Axis<Degrees> {
      title: "Smallest gap (°C)",
      low: 0,
      high: samples[samples.size - 1].gap,
    },
    y_axis: Axis<Heat> {
      title: "Heat recovered (kW)",
      low: 0,
      high: if most > 0 { most + most.div(8, :up) } else { 1 },
    },
  }

  line = samples.map(sample => plot.at(sample.gap, sample.balance.recovered))
  var out = plot.frame()
  out.add(svg.polygon("savings-area", line + [point(area.right(), area.bottom()), plot.at(0, 0)]))
  out.add(svg.line("savings", line))

  chosen = plot.at(study.gap, study.balance.recovered)
  out.add(svg.line("chosen", [point(chosen.x, area.bottom()), point(chosen.x, area.top - 6)]))
  out.add(svg.dot("chosen-dot", chosen, 6))
  caption = "{kilowatts(written.recovered)} at {celsius(study.gap)}"
  half = lettering.text_width(caption, 15) / 2
  middle = chosen.x.clamp(area.left + half, area.right() - half)
  out.add(svg.text("heading recovered", point(middle, area.top - 12), caption, :middle))
  out
}
