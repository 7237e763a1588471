// What a label may be. That's a name, a serial number or the like, which goes on a certificate and
// in a mail's subject.
import error

// What every refusal of a label asks for. A `where` can't use a constant in its message, so
// `Label` repeats it, and labels.tests checks that the two agree.
pub const requirement: Literal = "one line of 1 to 200 bytes"

// Any label that may have been saved. Narrowing this would make old data unreadable.
pub type Label = Text
  where not it.is_blank() and it.size <= 200 and it.bytes.all(byte => byte >= ' ' and byte != 127),
    "must be one line of 1 to 200 bytes"

// A label that's being saved for the first time can't have Unicode's line breaks either.
pub type NewLabel = Label where not it.chars.any(char => char is '\u{85}' | '\u{2028}' | '\u{2029}')

// `saved` is the label that this one takes the place of, if any.
pub fn may_save(label: Str, saved: Str? = none) -> Bool {
  saved == some(label) or NewLabel.of(label) is not none
}

pub fn check_label(field: Literal, label: Str, saved: Str? = none) {
  if not may_save(label, saved) { fail refusal(field) }
}

pub fn refusal(field: Literal) -> error.Error {
  error.with_field(error.bad_request("must be {requirement}"), field)
}
