// Rounds a number to some decimal places, for --decimals. That's all that rounding means in this
// code. The digits that arithmetic loses are a float error, though messages to the user call that
// rounding.
import printf

pub const max_places = 15

pub type Places = Int where 0 <= it <= max_places, "has to be a whole number from 0 to 15"

// Rounds the number as it's held, and takes a tie to the even digit. `round_to` and `to_fixed` both
// take a tie away from zero.
pub fn to_places(number: F64, places: Places) -> F64 {
  require number.is_finite()

  printf.format_double(number, 'f', places).to_float() else panic("a finite number reads back")
}
