// These tests read the panel back from the whole chart.
import ./chart { chart }
import ./flow_list { parse_plant }
import ./flows { Flow, Plant }
import ./picture { boxes, elements, font_sizes, is_close, number, real_width, words_in, writings }
import ./samples { ScaledPlant, Shape, flow, header }

// The panel's headings and lines, from the top down.
fn panel_words(picture: Str) -> List<Text> {
  (writings(picture, "heading part") + writings(picture, "match"))
    .sorted_by(each => each.at.y)
    .map(each => each.words)
}

test "the panel has the report's headings and lines" (plant: ScaledPlant) {
  study = plant.study()
  (_, some(listed)) =
    report.report(study, with_matches: true).cut_text("\n\n") else panic("there's a blank line")
  expect panel_words(chart(study, "", with_matches: true))
    == listed.lines().map(line => Text(line.trim_start()))
}

test "each line has a bar in its color, and all are on one scale" (plant: ScaledPlant) {
  picture = chart(plant.study(), "", with_matches: true)
  lines = writings(picture, "match")
  heats = lines.map(line => number(line.words.cut(' ').0.replace(",", "")))
  most = heats.max_by(heat => heat) else panic("there's a line")
  bars = picture.lines().filter(element => element.starts_with("<rect class='bar "))
  expect bars.size == lines.size
  for at, line in lines {
    color = if line.words.contains("from outside heating") {
      "heating"
    } else if line.words.contains("to outside cooling") {
      "cooling"
    } else {
      "recovered"
    }

    [bar] = boxes(bars[at], "bar {color}") else panic("the bar has that color")
    expect is_close(bar.width, 1104 * heats[at] / most) and bar.height > 0
    expect bar.left == line.at.x and line.at.y < bar.top < line.at.y + 8
  }
}

test "the panel goes under the rest of the chart, which stays as it was" {
  study = each(Shape.all).study()
  (without, picture) = (chart(study, ""), chart(study, "", with_matches: true))
  expect panel_words(without).is_empty()
  expect without.lines().all(line => {
    line.starts_with("<svg ") or line.contains("class='paper'") or picture.contains(line)
  })

  expect_clear_layout(picture, below: boxes(without, "paper")[0].bottom() - 16)
}

// Every heading, line and bar has a place of its own on the page.
fn expect_clear_layout(picture: Str, below: F64, least_size: F64 = 10) {
  [paper] = boxes(picture, "paper") else panic("there's one page")
  expect picture.contains("height=\"{paper.height}\" viewBox=\"0 0 {paper.width} {paper.height}\"")

  var places = ["recovered", "heating", "cooling"].flat_map(color => boxes(picture, "bar {color}"))
  sizes = font_sizes(picture, "match")
  for at, line in writings(picture, "match") {
    expect sizes[at] >= least_size
    places.push(place_of(line.at, real_width(line.words, sizes[at]), sizes[at]))
  }

  for heading in writings(picture, "heading part") {
    places.push(place_of(heading.at, F64(heading.words.size) * 15, 15))
  }

  for at, place in places {
    expect paper.contains(place) and place.top > below
    expect not places[..at].any(other => other.overlaps(place))
  }
}

fn place_of(start: svg.Point, width: F64, font_size: F64) -> Rect {
  Rect { left: start.x, top: start.y - font_size, width, height: 1.25 * font_size }
}

// There's one match, with as long a figure as there can be.
fn chart_of_pair(giver: Str, taker: Str) -> Text {
  plant = Plant {
    hot: [Flow { ..flow(100, 100.01, 44_444_444_444_444.4444), name: giver }],
    cold: [Flow { ..flow(0, 0.01, 44_444_444_444_444.4444), name: taker }],
  }

  chart(Study(plant, 10), "", with_matches: true)
}

fn line_of_pair(giver: Str, taker: Str) -> Text {
  panel_words(chart_of_pair(giver, taker))[1].trim_prefix("444,444,444,444.444444 kW ")
}

test "a name is cut at 40 columns" {
  (a, b) = ("a".repeat(39), "窯".repeat(19))
  expect line_of_pair("{a}a", "{b}窯") == "from {a}a to {b}窯"
  expect line_of_pair("{a}aa", "{b}窯窯") == "from {a}… to {b}…"
}

test "names are written whole if they'd be cut to the same words, even on different sides" {
  a = "a".repeat(39)
  (giver, taker) = each(
    ("{a} north", "{a} south"),
    ("{a}…", "{a}aa"),
    ("b  {a} north", "b {a} south"),
    ("b   {a}", "b {"a".repeat(35)}…"),
  )
  expect line_of_pair(giver, taker) == "from {giver} to {taker}"
}

test "only the names that would read alike are written whole" {
  (a, b) = ("a".repeat(39), "b".repeat(39))
  hot = ["{a} north", "{b} north", "{a} south"].map(name => Flow { ..flow(20, 21, 1), name })
  picture = chart(Study(Plant { hot, cold: [flow(80, 81, 1)] }, 10), "", with_matches: true)
  expect panel_words(picture)[1..4]
    == ["{a} north", "{b}…", "{a} south"].map(name => "1 kW from {name} to outside cooling")
}

test "names that are written whole stay on the page, however long they are" {
  name = "Æ".repeat(each(41, 100, 1000, 35_000, 120_000))
  picture = chart_of_pair("{name}a", "{name}b")
  expect writings(picture, "match")[0].words.ends_with(" from {name}a to {name}b")
  expect_clear_layout(picture, below: 1000, least_size: 0.000001)
}

test "a name can't add markup, or room that isn't counted" {
  expect line_of_pair("<b>\t&", "\u{1}".repeat(500))
    == "from &lt;b&gt; &amp; to {"\u{fffd}".repeat(39)}…"
}

test "the widest names stay on the page" {
  name = each("W", "@", "Æ").repeat(40)
  expect_clear_layout(chart_of_pair(name, name), below: 1000)
}

test "any names stay on the page" (giver: List<u8>, taker: List<u8>, count: u8) {
  // The first letters differ, so that long names are cut.
  picture =
    chart_of_pair("W" + words_in(:plain, giver, count), "M" + words_in(:plain, taker, count))
  expect_clear_layout(picture, below: 1000)
}

test "names stay on the page whatever characters they hold" (choices: List<u8>, count: u8) {
  name = words_in(:odd, choices, count)
  expect_clear_layout(chart_of_pair("W{name}", "M{name}"), below: 1000, least_size: 2)
}

test "any names that are alike but for their ends stay on the page" (start: List<u8>, count: u8) {
  name = words_in(:plain, start.first_items(8), count)
  expect_clear_layout(chart_of_pair("{name}a", "{name}b"), below: 1000, least_size: 0.000001)
}

test "a flow that's named like the outside still gets the color of recovered heat" {
  expect elements(chart_of_pair("outside heating", "outside cooling"), "bar recovered").size == 1
}

// Names are a stem and a few of these, so that they're often alike, and cut where they differ.
table Piece | words: Str {
  letter    | "a"
  capital   | "A"
  space     | " "
  tab       | "\t"
  ellipsis  | "…"
  wide      | "窯"
  outside   | "outside"
  heating   | " heating"
  cooling   | " cooling"
}

type Name = List<Piece> where 1 <= it.size <= 4
type Names = List<Name> where 2 <= it.size <= 8

// A viewer draws any run of spaces and tabs as one space.
fn as_seen(words: Str) -> Text { words.words().list().join(" ") }

test "no flow reads the same as another or as the outside, unless it's refused" (names: Names) {
  stem =
    each("", "Tunnel kiln 2 cooling zone exhaust air", "Tunnel kiln 2 cooling zone exhaust duct")

  // The flows are too cool to warm each other, so each has one line, with the outside.
  var text = Text(header), typed = List<Text>()
  for at, pieces in names {
    name = stem + pieces.map(piece => piece.words).join("")
    text.add("{name},{if at % 2 == 0 { "21,20" } else { "80,81" }},1\n")
    typed.push(as_seen(name))
  }

  plant = parse_plant(text, for_matches: true) catch _ {
    expect not are_told_apart(typed)
    return
  }

  study = Study(plant, 10)
  listed = report.report(study, with_matches: true).lines().filter(line => line.starts_with("  "))
  drawn = writings(chart(study, "", with_matches: true), "match").map(line => line.words)
  for lines in [listed.map(line => Text(line)), drawn] {
    seen = lines.map(line => {
      whole = as_seen(line)
      words = whole.trim_prefix("1 kW from ")
      Text(words.strip_suffix(" to outside cooling") else words.trim_prefix("outside heating to "))
    })

    expect seen.size == names.size and are_told_apart(seen)
  }
}

fn are_told_apart(names: [Text]) -> Bool {
  Set.of(names + ["", "outside heating", "outside cooling"]).size == names.size + 3
}
