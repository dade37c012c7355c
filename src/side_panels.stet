// The right-hand column: the flows that the curves were merged from, and the two heat balances.
import markup
import ./curves_panel { CurvesPlot }
import ./figures { Figures }
import ./flows { Flow, Side }
import ./lettering
import ./names { name_beside_curves }
import ./study { Study }
import ./svg { Rect, point }
import ./units { Heat, kilowatts }

const widest_lane = 44.0
const narrowest_named_lane = 17.0

// Draws each flow as an arrow from its start to its target, against the main panel's temperatures.
// The titles double as the key to the curves' colors.
pub fn draw_flows(study: Study, plot: CurvesPlot, area: Rect) -> Html {
  var out = plot.grid(area.left, area.right())
  out.add(svg.text("heading hot", point(area.left, area.top - 15), "Hot flows"))
  out.add(svg.text("heading cold", point(area.right(), area.top - 15), "Cold flows", :end))

  width = min(area.width / F64(study.hot.flows.size + study.cold.flows.size), widest_lane)
  for at, flow in study.hot.flows {
    out.add(arrow(flow, :hot, plot, Rect { ..area, left: area.left + width * F64(at), width }))
  }

  for at, flow in study.cold.flows {
    left = area.right() - width * F64(study.cold.flows.size - at)
    out.add(arrow(flow, :cold, plot, Rect { ..area, left, width }))
  }

  out
}

fn arrow(flow: Flow, side: Side, plot: CurvesPlot, lane: Rect) -> Html {
  (top, bottom) = (plot.y(flow.high), plot.y(flow.low))
  if lane.width < narrowest_named_lane {
    x = lane.left + lane.width / 2
    return svg.line("thin-flow {side}", [point(x, top), point(x, bottom)])
  }

  x = lane.left + lane.width / 2 + 6
  (start, target, barb) = if side is :hot { (top, bottom, -6.0) } else { (bottom, top, 6.0) }
  var out = svg.line("flow {side}", [point(x, start), point(x, target)])
  out.add(svg.line("arrowhead {side}", [
    point(x - 3.5, target + barb),
    point(x, target),
    point(x + 3.5, target + barb),
  ]))

  name = name_beside_curves(flow.name)
  fit = lettering.fit(name, 12, room: lane.height)
  half = fit.width / 2
  middle = ((top + bottom) / 2).clamp(lane.top + half, lane.bottom() - half)
  out.add(svg.upright_text("tick", point(x - 6, middle), name, fit.font_size))
  out
}

// Writes out both balances as sums, which a reader can check.
pub fn draw_balances(written: Figures, area: Rect) -> Html {
  var out = sum(area, [
    ("recovered", "Recovered", written.recovered),
    ("heating", "+ Outside heating", written.heating),
    ("cold", "= Cold flows need", written.needed),
  ])
  out.add(sum(Rect { ..area, top: area.top + area.height / 2 + 10 }, [
    ("recovered", "Recovered", written.recovered),
    ("cooling", "+ Outside cooling", written.cooling),
    ("hot", "= Hot flows give", written.given),
  ]))
  out
}

// Each row has a class, a name and an amount. The last is the total.
fn sum(area: Rect, rows: [(Str, Str, Heat); 3]) -> Html {
  var out: Html = ""
  for at, (class, name, heat) in rows {
    y = area.top + 12 + 26 * F64(at)
    amount = kilowatts(heat)
    size = if lettering.text_width(amount, 13) > area.width / 2 { "small" } else { "amount" }
    out.add(svg.text(class, point(area.left, y), name))
    out.add(svg.text("{size} {class}", point(area.right(), y), amount, :end))
  }

  out.add(svg.line("axis", [point(area.left, area.top + 47), point(area.right(), area.top + 47)]))
  out
}
