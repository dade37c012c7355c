// The quantities that the program works in. They're exact decimals, and the places of a Heat are
// those of a Rate times a Degrees, so no step ever rounds.

pub type Degrees = Decimal(2)  // °C
pub type Rate = Decimal(4)     // kW per °C
pub type Heat = Decimal(6)     // kW

// The other claims count in smallest units, so this is what makes theirs true in kW.
claim Rate(1).units * Degrees(1).units == Heat(1).units

// The upper limits are far beyond any plant. They keep the arithmetic within 64 bits.
pub type Temperature = Degrees where -273.15 <= it <= 1_000_000
pub const max_gap: Degrees = 1_000_000
pub type Gap = Degrees where 0 <= it <= max_gap
pub const max_total_heat: Heat = 1_000_000_000_000

// The other claims name these limits, and would follow them if they slipped.
claim max_total_heat == Heat(1_000_000 * 1_000_000) and max_gap == Degrees(1_000_000)

pub spec fn is_amount(heat: Heat) -> Bool { 0 <= heat <= max_total_heat }

// These are beyond every flow, even one that's been moved up or down by a Gap.
pub const hottest: Degrees = 2_000_000
pub const coldest: Degrees = -hottest

pub spec fn is_in_reach(t: Degrees) -> Bool { coldest <= t <= hottest }

pub fn heat_over(rate: Rate, span: Degrees) -> Heat {
  proved require -max_total_heat.units <= rate.units * span.units <= max_total_heat.units

  Heat.units(rate.units * span.units)
}

// Writes a number in full, as in 1,234.5, so that the printed figures add up exactly too.
pub fn figure<D: Decimal>(number: D) -> Text {
  number.text().without_trailing_zeros().with_commas()
}

pub fn celsius(degrees: Degrees) -> Text { "{figure(degrees)} °C" }
pub fn kilowatts(heat: Heat) -> Text { "{figure(heat)} kW" }

expect kilowatts(heat_over(2.5, 1000)) == "2,500 kW"
expect kilowatts(heat_over(0.0001, 0.01)) == "0.000001 kW"
expect celsius(-1.50) == "-1.5 °C"
expect celsius(0) == "0 °C"
expect celsius(-100) == "-100 °C"
