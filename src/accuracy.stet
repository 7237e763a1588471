// What an instrument is judged against.
import ./run_file
import ./labels { Label }

// These keep a number as it was written, which is how a certificate shows it.
pub type AboveZero = Text where sign_of(it) is some(1), "must be a number above zero"
pub type ZeroOrMore = Text where sign_of(it) is some(0 | 1), "must be a number that's zero or more"

fn sign_of(text: Str) -> Int? { run_file.read_value(text)?.units.sign() }

// All but the percentage are in the instrument's unit.
pub data Accuracy {
  tolerance: AboveZero,
  tolerance_percent: ZeroOrMore = "0",  // of |reference|, which is added to `tolerance`
  resolution: AboveZero,
  standard: Label,                   // the name of the lab's reference standard
  standard_uncertainty: ZeroOrMore,  // at k = 1
}
