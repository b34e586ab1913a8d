import big { Integer }
import server/scenarios { CommandResult, run_command, write_file }
import ./fake_test { Watch, Watcher }
import ./harness { with_tool }

with Watcher = Watch {}

fn text_of(number: F64, places: Places) -> Text { "{to_places(number, places)}" }

test text_of {
  0.8316931804607218, 2    => "0.83"
  0.125, 2                 => "0.12"
  -0.375, 2                => "-0.38"
  2.675, 2                 => "2.67"
  0.025, 2                 => "0.03"  // This is held a little high.
  0.5, 0                   => "0"
  1.5, 0                   => "2"
  -2.5, 0                  => "-2"
  1.50004, 4               => "1.5"
  -0.99996, 4              => "-1"
  99.96, 1                 => "100"
  -0.00002, 4              => "0"
  1.4162309103227244e-9, 6 => "0"
  1.4162309103227244e-9, 9 => "1e-9"
  -5e-324, 15              => "0"
  0.30000000000000004, 15  => "0.3"
  6378137.1, 15            => "6378137.1"
  4503599627370494.5, 0    => "4503599627370494"
  F64.max_value(), 15      => "1.7976931348623157e+308"
}

fn ten_to(power: Size) -> Integer { Integer.from_int(10).pow(power) }

// Rounds in whole numbers of any size, with no help from printf.
fn plainly_rounded(number: F64, places: Places) -> F64 {
  (fraction, exponent) = number.frexp()
  mantissa = Integer.from_float(fraction.ldexp(53)) else panic("the number is finite")
  scaled = mantissa.shl(exponent + 1100).mul(ten_to(places))
  units = scaled.div_rounded(Integer.from_int(1).shl(1153), :half_even) else panic("it isn't 0")
  "{units}e-{places}".to_float() else panic("the number is finite")
}

// Returns the number as it's printed, times 10^400.
fn as_printed(number: F64) -> Integer {
  (digits, exponent) = number.decimal_digits() else panic("the number is finite")
  ten_to(exponent + 400).mul_int(digits)
}

fn expect_to_round(number: F64, places: Places) {
  rounded = to_places(number, places)
  expect rounded == plainly_rounded(number, places)

  gap = as_printed(rounded).sub(as_printed(number)).abs()
  expect gap.mul_int(2).compare(ten_to(400 - places)) <= 0
}

test "any number is rounded exactly, and printed within half a unit of the full one" (
  number: F64,
  places: Places,
) {
  if number.is_finite() { expect_to_round(number, places) }  // A corner that overflows is refused.
}

test "so is one with about as many digits as a float holds" (bits: u64, places: Places) {
  fraction = F64(Int(bits >> 11)).ldexp(-53)
  for power in -2..=18 {
    expect_to_round(fraction * 10.0.powi(power - places), places)
  }
}

test "so is a tie, and a number just beside one" (count: i32, places: Places) {
  odd = 2 * Int(count) + 1
  for tie in [F64(odd).ldexp(-1 - places), F64.from_decimal(5 * odd, -1 - places)] {
    for number in [tie, tie.nextafter(0.0), tie.nextafter(2.0 * tie)] {
      expect_to_round(number, places)
    }
  }
}

test "a rounded number has no trailing zeros or sign of zero, and the corner stays in full"
    with scenarios {
  expected = """
    MUTANT                DIFFERENCE  SHIFT  CHANGED STEP
    1-transpose           2           2      r = quat 0 0 -1 1 normalize
    1-negate-quaternion   none        none   r = quat 0 0 -1 -1 normalize
    1-drop-normalization  1           1.41   r = quat 0 0 1 1

    3 mutants, 1 equivalent
    tolerated: none
    check: -0.99996 0.00002 1.50004 goes to 0 -1 1.5, which catches 1-transpose, 1-drop-normalization

    """
  with_tool(() => {
    write_file("quarter", "r = quat 0 0 1 1 normalize")
    expect run_command(
      "list quarter --box -0.99996,0.00002,1.50004,-0.99996,0.00002,1.50004 --tolerance 0.01 --decimals 4"
    ) == CommandResult { stdout: expected }
  })
}

test "a number is rounded as it's held, and a tie goes to the even digit" with scenarios {
  expected = """
    MUTANT            DIFFERENCE  SHIFT  CHANGED STEP
    1-swap-order      none        none   r = euler xyz 0 0 180
    1-transpose       none        none   r = euler xyz 0 0 -180
    1-negate-angle-1  none        none   r = euler zyx -180 0 0
    1-negate-angle-2  none        none   r = euler zyx 180 0 0
    1-negate-angle-3  none        none   r = euler zyx 180 0 0
    3-swap-order      2.25        2.37   all = compose m r

    6 mutants, 5 equivalent
    tolerated: none
    check: 1 0 0 goes to 0.12 -0.38 2.67, which catches 3-swap-order

    """
  with_tool(() => {
    write_file("ties", "r = euler zyx 180 0 0\nm = translate 1.125 -0.375 2.675\nall = compose r m")
    expect run_command("list ties --box 1,0,0,1,0,0 --tolerance 0.5 --decimals 2")
      == CommandResult { stdout: expected }
  })
}

test "--decimals 0 gives whole numbers" with scenarios {
  expected = """
    MUTANT            DIFFERENCE  SHIFT     CHANGED STEP
    1-swap-order      none        none      r = euler xyz 0 0 30
    1-transpose       1           6.38e+06  r = euler xyz 0 0 -30
    1-negate-angle-1  1           6.38e+06  r = euler zyx -30 0 0
    1-negate-angle-2  none        none      r = euler zyx 30 0 0
    1-negate-angle-3  none        none      r = euler zyx 30 0 0

    5 mutants, 3 equivalent
    tolerated: none
    check: 6378137 100 0 goes to 5523579 3189155 0, which catches 1-transpose, 1-negate-angle-1

    """
  with_tool(() => {
    write_file("earth", "r = euler zyx 30 0 0")
    expect run_command("list earth --box 6378137,100,0,6378137,100,0 --tolerance 100 --decimals 0")
      == CommandResult { stdout: expected }
  })
}
