// Lays out the whole picture.
import markup
import unicode
import ./curves_panel { curves_plot, draw_curves }
import ./study { Study }
import ./svg { Rect, point }
import ./units { celsius, kilowatts }

const style: Html = embed "style.html"

const width = 1200.0
const margin = 48.0
pub const curves_area = Rect { left: 120, top: 170, width: 750, height: 440 }

pub fn chart(study: Study, title: Str) -> Text {
  summary = "{kilowatts(study.balance.recovered)} of heat can be reused with a gap of at least {celsius(study.gap)}."
  var body = svg.text("title", point(margin, 56), unicode.truncate(title, 70))
  body.add(svg.text("summary", point(margin, 86), summary))

  plot = curves_plot(study, curves_area)
  body.add(draw_curves(study, plot))

  height = curves_area.bottom() + 80
  paper = svg.rect("paper", Rect { left: 0, top: 0, width, height })
  document: Html = """
    <svg xmlns="http://www.w3.org/2000/svg" width="{width}" height="{height}" viewBox="0 0 {width} {height}">
    <title>{title}</title>
    <desc>{summary}</desc>
    {style}{paper}{body}</svg>

    """
  document.xml()
}
