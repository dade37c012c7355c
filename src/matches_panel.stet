// The last panel: the report's matches, with a bar under each line.
import markup
import ./lettering
import ./matches { Match, find_matches }
import ./names { name_in_match, names_alike_when_cut }
import ./report { match_line, part_heading }
import ./study { Study }
import ./svg { Rect, point }

const heading_height = 22.0
const line_height = 34.0
const part_spacing = 16.0

// Draws the panel from `top` down, and returns where it ends. The most heat gets the whole width.
pub fn add_matches(edit body: Html, study: Study, left: F64, top: F64, width: F64) -> F64 {
  parts = find_matches(study)
  var most = 0.0
  for part in parts {
    for line in part.matches { most = max(most, F64(line.heat)) }
  }

  kept_whole = names_alike_when_cut((study.hot.flows + study.cold.flows).map(flow => flow.name))
  var y = top
  for part in parts {
    body.add(svg.text("heading part", point(left, y + 10), part_heading(part, study.gap)))
    y += heading_height
    for line in part.matches {
      words = match_line(study, line, name => name_in_match(name, kept_whole))
      font_size = lettering.fit(words, 13, room: width).font_size
      body.add(svg.sized_text("match", point(left, y + 12), words, font_size))
      bar = Rect { left, top: y + 17, width: width * F64(line.heat) / most, height: 9 }
      body.add(svg.rect("bar {color_class(line)}", bar))
      y += line_height
    }

    y += part_spacing
  }

  y + part_spacing
}

fn color_class(line: Match) -> Str {
  if line.giver is none { "heating" } else if line.taker is none { "cooling" } else { "recovered" }
}
