// A rectangle with two axes, which turns a pair of quantities into a position.
import markup
import ./lettering
import ./svg { Point, Rect, point }
import ./units { figure, max_total_heat }

// The heat axis is the longest, and holds at most both sides' heat.
const max_units = 2 * max_total_heat.units

pub data Axis<D: Decimal> { title: Text, low: D, high: D }
  where -max_units <= low.units < high.units <= max_units

// How far along the axis a value is, from 0 to 1.
fn Axis.fraction(self, value: D) -> F64 {
  F64(i128(value.units) - @low.units) / F64(@high.units - @low.units)
}

const max_intervals = 8

// Returns the axis's round numbers, which are 1, 2 or 5 times a power of ten apart.
fn Axis.ticks(self) -> List<D> {
  step = round_step((@high.units - @low.units).ceil_div(max_intervals))
  var ticks = List<D>()
  for n in @low.units.ceil_div(step)..=@high.units.floor_div(step) { ticks.push(D.units(n * step)) }
  ticks
}

fn round_step(least: Int) -> Int {
  require least <= 2 * max_units / max_intervals

  var power = 1
  loop {
    for multiple in [1, 2, 5] {
      if multiple * power >= least { return multiple * power }
    }

    power *= 10
  }
}

pub data Plot<X: Decimal, Y: Decimal> { area: Rect, x_axis: Axis<X>, y_axis: Axis<Y> }

pub fn Plot.x(self, value: X) -> F64 { @area.left + @area.width * @x_axis.fraction(value) }
pub fn Plot.y(self, value: Y) -> F64 { @area.bottom() - @area.height * @y_axis.fraction(value) }
pub fn Plot.at(self, x: X, y: Y) -> Point { point(@x(x), @y(y)) }

// Draws a level line at each of the y axis's numbers. It can continue the grid beside the plot.
pub fn Plot.grid(self, left: F64, right: F64) -> Html {
  Html.join(@y_axis.ticks()
    .map(tick => svg.line("grid", [point(left, @y(tick)), point(right, @y(tick))])))
}

// Draws the grid, the numbers along both axes, and their titles.
pub fn Plot.frame(self) -> Html {
  area = @area
  var out = @grid(area.left, area.right()), widest = 0.0
  for tick in @y_axis.ticks() {
    out.add(svg.text("tick", point(area.left - 8, @y(tick) + 4), figure(tick), :end))
    widest = max(widest, lettering.text_width(figure(tick), 12))
  }

  for tick in @x_axis.ticks() {
    x = @x(tick)
    out.add(svg.line("axis", [point(x, area.bottom()), point(x, area.bottom() + 5)]))
    out.add(svg.text("tick", point(x, area.bottom() + 20), figure(tick), :middle))
  }

  origin = point(area.left, area.bottom())
  out.add(svg.line("axis", [point(area.left, area.top), origin, point(area.right(), origin.y)]))
  out.add(
    svg.text("note", point(area.left + area.width / 2, origin.y + 42), @x_axis.title, :middle)
  )
  beside_ticks = point(max(area.left - widest - 22, 12), area.top + area.height / 2)
  out.add(svg.upright_text("note", beside_ticks, @y_axis.title, 13))
  out
}
