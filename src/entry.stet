// How the register's entries are written.

pub const closing_entry = "Register closed"

// `index` counts from 0, and references from 1.
pub fn with_reference(index: Size, text: Str) -> Text {
  // Whatever the text says, it can't pass for another submission or for the closing entry.
  claim reference_of(result) == index + 1 and result != closing_entry

  "S{index + 1}: {text}"
}

// The K of "SK: TEXT".
pub fn reference_of(entry: Str) -> Int? {
  (label, _) = entry.cut(':')
  digits = try label.strip_prefix("S")
  digits.to_int()
}
