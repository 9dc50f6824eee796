// A whole number of at least 1, as it's given on the command line.
import big

// It has no upper limit, so that even a size or a minimum that no site could meet gets its site
// named.
pub type Positive { number: big.Integer }
  claim @number.value() >= 1

pub Positive is Shown, FromText {
  misfit = "must be a whole number, and at least 1"

  fn text(self) -> Text { @number.decimal() }

  fn read(text: Str) -> Positive? {
    number = try big.Integer.parse_decimal(text, max_digits: text.size)
    if number.compare(big.Integer.from_int(1)) >= 0 { Positive { number } } else { none }
  }
}

pub spec fn Positive.value(self) -> Int { @number.value() }

// Returns none if it doesn't fit in an Int, and so is above every site's total.
pub fn Positive.to_int(self) -> Int? { @number.to_int() }
