// The rule for a label that's being saved for the first time. It can't be part of `Label`, since
// saved data that breaks it has to stay readable.
import error
import ./state { Instrument, Label }

pub type NewLabel = Label where not it.chars.any(char => char is '\u{85}' | '\u{2028}' | '\u{2029}')

// `saved` is the label that this one takes the place of, if any.
pub fn may_save(label: Str, saved: Str? = none) -> Bool {
  saved == some(label) or NewLabel.of(label) is not none
}

// The first of an instrument's fields whose label may not be saved.
pub fn refused_field(instrument: Instrument, saved: Instrument? = none) -> Literal? {
  // A new field won't compile until it's listed here.
  Instrument { name, serial, unit, accuracy, interval_months: _, min_points: _ } = instrument
  if not may_save(name, saved?.name) { return "name" }
  if not may_save(serial, saved?.serial) { return "serial" }
  if not may_save(unit, saved?.unit) { return "unit" }
  if not may_save((try accuracy).standard, saved?.accuracy?.standard) { return "accuracy.standard" }
  none
}

pub fn check_label(field: Literal, label: Str, saved: Str? = none) {
  if not may_save(label, saved) { fail refusal(field) }
}

pub fn check_instrument(instrument: Instrument, saved: Instrument? = none) {
  if refused_field(instrument, saved) is some(field) { fail refusal(field) }
}

// It's worded as `Label`'s own is.
fn refusal(field: Literal) -> error.Error {
  error.with_field(error.bad_request("must be one line of 1 to 200 bytes"), field)
}
