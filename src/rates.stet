// Reads a heat per degree. `Rate.read` can't tell a number that's too large for it from text that
// isn't a number, but the two are refused for different reasons.
import ./units { Rate }

pub type PositiveRate = Rate where it > 0

// A huge rate is well written, but has more heat than any plant may carry.
pub type WrittenRate = exact(PositiveRate) | huge

// Returns none unless this is a number above 0, with no more decimal places than a Rate.
pub fn parse_rate(text: Str) -> WrittenRate? {
  if Rate.read(text) is some(rate) { return :exact(try PositiveRate.of(rate)) }
  if is_huge_rate(text) { :huge } else { none }
}

// A rate that's too large for a Rate has at least this many digits before its point. It's over the
// limit on heat even across 0.01 °C.
const huge_rate_digits = 15

// Whether this is a number above 0, with no more decimal places than a Rate, that's that large.
fn is_huge_rate(text: Str) -> Bool {
  lower = text.trim_prefix("+").lower_ascii()
  (number, exponent) = lower.cut('e')
  (whole, fraction) = number.cut('.')
  digits = concat([whole, fraction else ""])
  if not digits.all(digit => digit.is_digit()) { return false }

  first = digits.find_where(digit => digit != '0') else return false
  last = digits.find_last_where(digit => digit != '0') else return false
  point = whole.size + (parse_exponent(exponent else "0") else return false)
  point - first >= huge_rate_digits and last < point + Rate.places
}

fn parse_exponent(text: Str) -> Int? {
  if text.strip_prefix("-") is some(digits) { return -(try digits.bytes.parse_size_clamped()) }
  try text.trim_prefix("+").bytes.parse_size_clamped()
}
