// Reads a carry or a budget that the fitter has typed. The fields hold text, since one that's tied
// to Yards would say only "This isn't valid."
import unicode
import ../rules/measurements { Yards, longest_carry, shortest_carry }
import ../rules/pricing { Budget, largest_budget }

pub const carry_refusal: Text = "Enter whole yards from {shortest_carry} to {longest_carry}."
pub const budget_refusal: Text = "Enter whole dollars from 0 to {largest_budget}."

pub fn carry(typed: Str) -> Yards? { Yards.of(try whole_number(typed)) }
pub fn budget(typed: Str) -> Budget? { Budget.of(try whole_number(typed)) }

// The digits may be those of any keyboard.
fn whole_number(typed: Str) -> Int? {
  var plain = ""
  for char in unicode.trim(typed).chars {
    if unicode.digit_value(char) is some(digit) {
      plain.add("{digit}")
    } else {
      plain.push_char(char)
    }
  }

  plain.to_int()
}
