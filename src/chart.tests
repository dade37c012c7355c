// What belongs to the chart as a whole: its heading, its layout, its styles and --whole. What one
// panel draws is tested in that panel's file, by the numbers on its axes.
import ./flow_list { parse_plant }
import ./flows { Flow, Plant }
import ./picture {
  attribute, boxes, font_sizes, read_curves_panel, read_savings_panel, real_width, shapes, words_in,
  writings,
}
import ./problems { InvalidFlows }
import ./samples {
  ScaledPlant, Shape, SmallFlows, Step, flow, header, saw_toothed_study, small_study,
}
import ./units { Gap }

fn words_of(picture: Str, class: Str) -> List<Text> {
  writings(picture, class).map(writing => writing.words)
}

test "the headline gives the heat that's recovered, the gap and the pinch" {
  picture = chart(Shape.textbook.study(), "Works")
  headline = "450 kW of heat can be reused with a gap of at least 10 °C."
  expect words_of(picture, "title") == ["Works"]
  expect words_of(picture, "summary") == [Text(headline), "Pinch: 90 °C hot, 80 °C cold"]
  expect picture.contains("<desc>{headline}</desc>")
  expect words_of(picture, "listed").is_empty()
}

test "the headline counts tied pinches, which are then listed" {
  picture = chart(Shape.tied.study(), "")
  expect words_of(picture, "summary")[1] == "2 pinch points tie. They're listed below."
  expect words_of(picture, "listed")
    == ["Pinch 1: 50 °C hot, 40 °C cold", "Pinch 2: 130 °C hot, 120 °C cold"]
}

test "the chart has each line that the report gives for the pinches" (
  hot: SmallFlows,
  cold: SmallFlows,
  gap: Step,
) {
  study = small_study(hot, cold, gap)
  picture = chart(study, "")
  expect pinch_lines(study).all(line => picture.contains(">{line.replace("'", "&#39;")}<"))
}

test "however many pinches tie, each is listed in a place of its own on the page" {
  (count, degrees) = each((2, 1), (3, 1), (61, 1), (61, 5))
  study = saw_toothed_study(count, degrees)
  picture = chart(study, "")
  [paper] = boxes(picture, "paper") else panic("there's one page")
  expect picture.contains(
    "width=\"{paper.width}\" height=\"{paper.height}\" viewBox=\"0 0 {paper.width} {paper.height}\""
  )

  listed = writings(picture, "listed")
  expect listed.size == count and listed.map(line => line.words) == pinch_lines(study)
  places = listed.map(line => Rect { left: line.at.x, top: line.at.y - 13, width: 500, height: 16 })
  for at, place in places {
    expect paper.contains(place) and place.top > savings_area.bottom() + 50
    expect not places[..at].any(other => other.overlaps(place))
  }
}

test "each plot fills the area that's laid out for it" {
  picture = chart(each(Shape.all).study(), "")
  expect read_curves_panel(picture).area == curves_area
  expect read_savings_panel(picture).area == savings_area
}

test "the heading is cut at 70 columns" {
  study = Shape.textbook.study()
  expect words_of(chart(study, "a".repeat(70)), "title") == ["a".repeat(70)]
  expect words_of(chart(study, "a".repeat(71)), "title") == ["a".repeat(69) + "…"]
}

test "a long heading in capitals stays on the page" {
  expect_heading_fits("WAREHOUSE AND MOULD ROOM WASTE HEAT, SUMMER MAXIMUM, DOWNDRAUGHT KILN2")
}

test "a heading with tabs stays on the page" { expect_heading_fits("W\t".repeat(60)) }

test "any heading stays on the page, at a size that can be read" (choices: List<u8>, count: u8) {
  expect_heading_fits(words_in(:plain, choices, count))
}

test "a heading stays on the page whatever characters it holds" (choices: List<u8>, count: u8) {
  expect_heading_fits(words_in(:odd, choices, count), least_size: 3)
}

fn expect_heading_fits(title: Str, least_size: F64 = 15) {
  picture = chart(Shape.textbook.study(), title)
  [heading] = writings(picture, "title") else panic("there's one heading")
  size = font_sizes(picture, "title")[0]
  expect size >= least_size
  expect heading.at.x + real_width(heading.words, size) <= boxes(picture, "paper")[0].right()
}

// SVG gives a line no stroke and a shape a black fill, so a class without a rule would hide the
// line, or whatever is behind the shape.
test "every line has a stroke, and every shape a fill" {
  picture = chart(each(Shape.all).study(), "")
  for element in picture.lines() {
    tag = element.trim_prefix("<").cut(' ').0
    if tag is "polyline" | "polygon" | "rect" | "circle" {
      property = if tag == "polyline" { " stroke: #" } else { " fill: #" }
      expect attribute(element, "class").words().any(class => {
        picture.lines().any(rule => {
          [".{class} \{", "{tag}.{class} \{"].any(start => rule.trim().starts_with(start))
            and rule.contains(property)
        })
      })
    }
  }

  expect picture.contains("polyline \{ fill: none;")
  expect picture.lines().any(rule => rule.contains(".skipped \{") and rule.contains("dasharray"))
}

test "nothing is drawn over a pinch's mark, and nothing but a label over the curves" {
  picture = chart(Shape.bent_pinch.study(), "")
  layers = ["paper", "zone", "shading", "pinch-band", "curve", "label", "pinch-dot"]
  drawn = picture.lines()
    .filter(line => line.contains(" class='"))
    .filter_map(element => { layers.find(attribute(element, "class").cut(' ').0) })

  expect drawn.is_sorted() and Set.of(drawn).size == layers.size
}

test "the hot side is red and the cold side is blue, and the tints can be seen through" {
  picture = chart(Shape.textbook.study(), "")
  for (side, color) in [("hot", "#d03b23"), ("cold", "#1f66b5")] {
    expect picture.contains("polyline.{side} \{ stroke: {color} }")
    expect picture.contains("text.{side} \{ fill: {color} }")
  }

  for tint in ["zone", "shading", "pinch-band", "savings-area"] {
    expect picture.lines().any(rule => rule.contains(".{tint} \{") and rule.contains("opacity: 0."))
  }
}

test "a title or a flow's name can't add markup" {
  name = "</title><script>\u{1}&"
  plant = Plant { hot: [Flow { ..flow(50, 90, 1), name }], cold: [flow(20, 60, 1)] }
  picture = chart(Study(plant, 10), name)
  expect picture.count("&lt;script&gt;") == 3
  expect not picture.contains("<script") and not picture.contains("\u{1}")
}

type AnyRate = units.Rate where it > 0
data AnyFlow { a: units.Temperature, b: units.Temperature, rate: AnyRate }

test "any plant that's accepted is drawn inside the picture" (
  hot: AnyFlow,
  cold: AnyFlow,
  others: List<AnyFlow>,
  gap: Gap,
) {
  var text = Text(header)
  text.add("hot,{max(hot.a, hot.b)},{min(hot.a, hot.b)},{hot.rate}\n")
  text.add("cold,{min(cold.a, cold.b)},{max(cold.a, cold.b)},{cold.rate}\n")
  for other in others.first_items(3) { text.add("other,{other.a},{other.b},{other.rate}\n") }
  plant = parse_plant(text) catch e {
    expect e is InvalidFlows { problem: :no_change | :too_much_heat, .. }
    return
  }

  picture = chart(Study(plant, gap), "")
  for class in ["curve hot", "curve cold", "shading", "pinch", "pinch-band", "savings"] {
    area = if class == "savings" { savings_area } else { curves_area }
    for shape in shapes(picture, class) {
      expect shape.all(at => area.contains(Rect { left: at.x, top: at.y, width: 0, height: 0 }))
    }
  }
}

// The words of every text that has a heat figure in it, in the order that they're drawn.
fn heat_words(picture: Str) -> List<Text> {
  picture.lines().filter(line => line.contains(" kW")).map(line => {
    (_, some(rest)) = line.cut('>') else panic("the tag is closed")
    Text(rest.cut('<').0)
  })
}

// Expects the chart to write the report's figures, and to be the exact chart in all else.
fn expect_whole_chart(study: Study) {
  figures = report.report(study, whole: true).lines()[1..6].map(line => Text(line[18..]))
  [given, needed, recovered, heating, cooling] = figures else panic("there are five figures")
  expect figures.all(words => not words.contains("."))

  picture = chart(study, "", whole: true)
  headline = "{recovered} of heat can be reused with a gap of at least {celsius(study.gap)}."
  expect heat_words(picture) == [
    "{headline}",
    "{headline}",
    "{cooling}",
    "{recovered}",
    "{heating}",
    "{recovered} at {celsius(study.gap)}",
    "{recovered}",
    "{heating}",
    "{needed}",
    "{recovered}",
    "{cooling}",
    "{given}",
  ]

  exact = chart(study, "")
  expect picture.lines().filter(line => not line.contains(" kW"))
    == exact.lines().filter(line => not line.contains(" kW"))
}

test "in whole kW, any chart has the report's figures and the exact drawing" (plant: ScaledPlant) {
  expect_whole_chart(plant.study())
}

test "in whole kW, the sums add up even where the nearest figures wouldn't" {
  hot = [flow(0, 1, 30.5), flow(100, 101, 10.5)]
  study = Study(Plant { hot, cold: [flow(50, 51, 10.5), flow(200, 201, 20.5)] }, 10.25)
  expect_whole_chart(study)
  expect heat_words(chart(study, "", whole: true)).last_items(6)
    == ["11 kW", "20 kW", "31 kW", "11 kW", "30 kW", "41 kW"]
}

test "heat that's written as 0 kW is still shaded" {
  study = Study(Plant { hot: [flow(50, 90, 0.01)], cold: [flow(20, 60, 0.011)] }, 10)
  expect_whole_chart(study)
  picture = chart(study, "", whole: true)
  expect picture.contains("<desc>0 kW of heat") and shapes(picture, "shading").size == 1
}
