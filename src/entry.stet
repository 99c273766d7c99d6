// How the register's entries are written.

pub const closing_entry = "Register closed"

// `index` counts from 0, and references from 1.
pub fn with_reference(index: Size, text: Str) -> Text { "S{index + 1}: {text}" }

// The K of "SK: TEXT". Only the start counts, so no text can pass for another reference.
pub fn reference_of(entry: Str) -> Int? {
  (label, _) = entry.cut(':')
  digits = try label.strip_prefix("S")
  digits.to_int()
}
