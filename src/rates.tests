import ./flow_list { parse_plant }
import ./problems { InvalidFlows }
import ./samples { header }

type Digit = Int where 0 <= it <= 9
type Digits = List<Digit> where it.size <= 30
type Power = Int where -40 <= it <= 900

// A whole number that doesn't end in 0, times 10 to the `power`, is written with its point
// anywhere.
test "a rate is read, or refused for a true reason, however it's written" (
  first: Digits,
  last: Digit,
  power: Power,
  zeros: u8,
  point: u8,
) {
  if last == 0 { return }
  digits = first + [last]
  start = digits.find_where(digit => digit > 0) else panic("the last digit isn't 0")
  whole = digits[start..].map(digit => "{digit}").join("")
  padded = "00{whole}{"0".repeat(Int(zeros) % 20)}"
  at = Int(point) % (padded.size + 1)
  exponent = power + whole.size + 2 - at
  sign = each("", "+", "-")
  text = "{header}a,0.01,0,{sign}{padded[..at]}.{padded[at..]}{each("e", "E")}{exponent}\n"

  // Over 0.01 °C, a rate with up to 14 digits before its point is within the limit.
  if sign == "-" or power < -4 {
    expect parse_plant(text) fails InvalidFlows { line: 2, problem: :bad_rate }
  } else if whole.size + power <= 14 or (whole == "1" and power == 14) {
    expect parse_plant(text) fails InvalidFlows { line: none, problem: :no_cold_flow }
  } else {
    expect parse_plant(text) fails InvalidFlows { line: 2, problem: :too_much_heat }
  }
}
