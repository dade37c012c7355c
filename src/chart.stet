// Lays out the whole picture.
import markup
import ./curves_panel { curves_plot, draw_backdrop, draw_curves }
import ./figures { heat_figures }
import ./lettering
import ./matches_panel { add_matches }
import ./pinch_marks { draw_pinch_bands, draw_pinches }
import ./report { pinch_lines }
import ./savings_panel { draw_savings }
import ./side_panels { draw_balances, draw_flows }
import ./study { Study }
import ./svg { Rect, point }
import ./units { celsius, kilowatts }

const style: Html = embed "style.html"

const width = 1200.0
const margin = 48.0
const curves_area = Rect { left: 120, top: 190, width: 750, height: 440 }
const savings_area = Rect { ..curves_area, top: curves_area.bottom() + 130, height: 190 }

pub fn chart(study: Study, title: Str, with_matches: Bool = false, whole: Bool = false) -> Text {
  written = heat_figures(study, whole)
  summary = "{kilowatts(written.recovered)} of heat can be reused with a gap of at least {celsius(study.gap)}."
  heading = lettering.cut(title, 70)
  heading_size = lettering.fit(heading, 26, room: width - 2 * margin).font_size
  var body = svg.sized_text("title", point(margin, 56), heading, heading_size)
  body.add(svg.text("summary", point(margin, 86), summary))
  pinch_list = pinch_lines(study)
  pinch_summary: Text = if pinch_list is [only] {
    only
  } else {
    "{pinch_list.size} pinch points tie. They're listed below."
  }

  body.add(svg.text("summary", point(margin, 109), pinch_summary))

  plot = curves_plot(study, curves_area)
  body.add(draw_backdrop(study, written, plot))
  body.add(draw_pinch_bands(study, plot))
  body.add(draw_curves(study, plot))
  body.add(draw_pinches(study, plot))
  body.add(draw_flows(study, plot, beside(curves_area)))

  body.add(
    svg.text("heading", point(margin, savings_area.top - 44), "How the savings change with the gap")
  )
  body.add(draw_savings(study, written, savings_area))
  balances_area = beside(savings_area)
  body.add(svg.text("heading", point(balances_area.left, balances_area.top - 44), "Heat balance"))
  body.add(draw_balances(written, balances_area))

  var height = savings_area.bottom() + 80
  if pinch_list.size > 1 {
    height = add_list(edit body, "Tied pinch points", pinch_list, height)
  }

  if with_matches {
    height = add_matches(edit body, study, left: margin, top: height, width: width - 2 * margin)
  }

  paper = svg.rect("paper", Rect { left: 0, top: 0, width, height })
  document: Html = """
    <svg xmlns="http://www.w3.org/2000/svg" width="{width}" height="{height}" viewBox="0 0 {width} {height}">
    <title>{title}</title>
    <desc>{summary}</desc>
    {style}{paper}{body}</svg>

    """
  document.xml()
}

// The part of the right-hand column that's level with a plot.
fn beside(plot_area: Rect) -> Rect {
  left = plot_area.right() + 40
  Rect { ..plot_area, left, width: width - margin - left }
}

// Lists the lines in two columns, from `top` down, and returns where the list ends.
fn add_list(edit body: Html, heading: Str, lines: [Text], top: F64) -> F64 {
  body.add(svg.text("heading", point(margin, top + 10), heading))
  rows = lines.size.ceil_div(2)
  for at, line in lines {
    place = point(margin + F64(at / rows) * (width / 2 - margin), top + 34 + F64(at % rows) * 20)
    body.add(svg.text("listed", place, line))
  }

  top + 50 + F64(rows) * 20
}
