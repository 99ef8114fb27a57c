// Reads a carry that the fitter has typed. The fields hold text, since one that's tied to Yards
// would say only "This isn't valid."
import unicode
import ../rules/measurements { Yards, longest_carry, shortest_carry }

pub const refusal: Text = "Enter whole yards from {shortest_carry} to {longest_carry}."

pub fn parse(typed: Str) -> Yards? { Yards.of(try whole_number(typed)) }

// The digits may be those of any keyboard.
pub fn whole_number(typed: Str) -> Int? {
  var plain = ""
  for char in unicode.trim(typed).chars {
    if unicode.digit_value(char) is some(digit) {
      plain.add("{digit}")
    } else {
      plain.push_char(char)
    }
  }

  plain.to_int()
}
