// Writes quantities for the report. Units are ASCII, and match those that the options take.

// Writes a number to four significant digits, or to the nearest whole one if it has more.
pub fn number(value: F64) -> Text {
  require value >= 0.0, value.is_finite()

  if value == 0.0 { return "0" }
  if value < 1e-12 { return "<1e-12" }
  exponent = value.log10().floor().to_int() else panic("a finite number has a small exponent")
  if exponent < -4 {
    return "{(value / 10.0.powi(exponent)).to_fixed(3)}e{exponent}"
  }

  value.to_fixed(max(3 - exponent, 0))
}

// Returns a unit that suits this many microseconds, and the power of ten that it holds of them.
fn time_unit(micros: F64) -> (Str, Int) {
  if micros >= 1e6 { ("s", 6) } else if micros >= 1e3 { ("ms", 3) } else { ("us", 0) }
}

pub fn estimated_time(micros: F64) -> Text {
  (unit, places) = time_unit(micros)
  "{number(micros / 10.0.powi(places))}{unit}"
}

// A timeout is never rounded, since the user will copy it into the firmware.
pub fn exact_time(time: Duration) -> Text {
  require time >= 0s

  micros = time.micros()
  (unit, places) = time_unit(F64(micros))
  scale = 10.pow(places)
  var fraction = (micros % scale).zero_pad(places)
  while fraction.ends_with("0") { _ = fraction.pop() }
  if fraction.is_empty() { "{micros / scale}{unit}" } else { "{micros / scale}.{fraction}{unit}" }
}

// Doesn't round to none or all unless it's so, since a rare wake-up isn't the same as no wake-up.
pub fn percent(fraction: F64) -> Text {
  if 0.0 < fraction < 0.0001 { return "<0.01%" }
  if 0.9999 < fraction < 1.0 { return ">99.99%" }
  "{(fraction * 100.0).to_fixed(2)}%"
}

// The percentage that a part is of a whole. Dividing can round nearly all of it to exactly 1.
pub fn share(part: i128, whole: i128) -> Text {
  require 0 <= part <= whole, whole > 0

  fraction = F64(part) / F64(whole)
  percent(if part < whole and fraction == 1.0 { fraction.nextafter(0.0) } else { fraction })
}
