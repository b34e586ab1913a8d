import big { Integer }

fn text_of(number: F64, places: Places) -> Text { "{to_places(number, places)}" }

test text_of {
  0.8316931804607218, 2    => "0.83"
  0.125, 2                 => "0.12"
  -0.375, 2                => "-0.38"
  2.675, 2                 => "2.67"
  0.025, 2                 => "0.03"  // This is held a little high.
  0.5, 0                   => "0"
  1.5, 0                   => "2"
  -2.5, 0                  => "-2"
  1.50004, 4               => "1.5"
  -0.99996, 4              => "-1"
  99.96, 1                 => "100"
  -0.00002, 4              => "0"
  1.4162309103227244e-9, 6 => "0"
  1.4162309103227244e-9, 9 => "1e-9"
  -5e-324, 15              => "0"
  0.30000000000000004, 15  => "0.3"
  6378137.1, 15            => "6378137.1"
  4503599627370494.5, 0    => "4503599627370494"
  F64.max_value(), 15      => "1.7976931348623157e+308"
}

fn ten_to(power: Size) -> Integer { Integer.from_int(10).pow(power) }

// Rounds in whole numbers of any size, with no help from printf.
fn plainly_rounded(number: F64, places: Places) -> F64 {
  (fraction, exponent) = number.frexp()
  mantissa = Integer.from_float(fraction.ldexp(53)) else panic("the number is finite")
  scaled = mantissa.shl(exponent + 1100).mul(ten_to(places))
  units = scaled.div_rounded(Integer.from_int(1).shl(1153), :half_even) else panic("it isn't 0")
  "{units}e-{places}".to_float() else panic("the number is finite")
}

// Returns the number as it's printed, times 10^400.
fn as_printed(number: F64) -> Integer {
  (digits, exponent) = number.decimal_digits() else panic("the number is finite")
  ten_to(exponent + 400).mul_int(digits)
}

fn expect_to_round(number: F64, places: Places) {
  rounded = to_places(number, places)
  expect rounded == plainly_rounded(number, places)

  gap = as_printed(rounded).sub(as_printed(number)).abs()
  expect gap.mul_int(2).compare(ten_to(400 - places)) <= 0
}

test "any number is rounded exactly, and printed within half a unit of the full one" (
  number: F64,
  places: Places,
) {
  if number.is_finite() { expect_to_round(number, places) }  // A corner that overflows is refused.
}

test "so is one with about as many digits as a float holds" (bits: u64, places: Places) {
  fraction = F64(Int(bits >> 11)).ldexp(-53)
  for power in -2..=18 {
    expect_to_round(fraction * 10.0.powi(power - places), places)
  }
}

test "so is a tie, and a number just beside one" (count: i32, places: Places) {
  odd = 2 * Int(count) + 1
  for tie in [F64(odd).ldexp(-1 - places), F64.from_decimal(5 * odd, -1 - places)] {
    for number in [tie, tie.nextafter(0.0), tie.nextafter(2.0 * tie)] {
      expect_to_round(number, places)
    }
  }
}
