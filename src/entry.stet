// How the register's entries are written.
part proofs/excerpts

pub const closing_entry = "Register closed"

// `index` counts from 0, and references from 1.
pub fn with_reference(index: Size, text: Str) -> Text {
  // Whatever the text says, it can't pass for another submission or for the closing entry.
  claim reference_of(result) == index + 1 and result != closing_entry

  "S{index + 1}: {text}"
}

// The K of "SK: TEXT".
pub fn reference_of(entry: Str) -> Int? {
  (label, _) = entry.cut(':')
  digits = try label.strip_prefix("S")
  digits.to_int()
}

// How many characters of a submission's text to print. A character is a code point.
pub type ExcerptLength = Int where it >= 1

// As much of the entry as its excerpt has, without the full stops.
fn opening(entry: Str, length: ExcerptLength?) -> Str {
  claim entry.starts_with(result)

  kept = length else return entry
  (_, some(text)) = entry.cut_text(": ") else return entry
  entry[..entry.size - text.size + text.first_chars(kept).size]
}

// The entry as it's printed. With no length, that's all of it.
pub fn excerpt(entry: Str, length: ExcerptLength?) -> Text {
  claim if length is none or entry == closing_entry { result == entry }

  kept = opening(entry, length)
  if kept.size == entry.size { entry } else { "{kept}..." }
}

// The quotation has all of the entry up to and including byte `at`, or shows that it ends there.
spec fn shows(quotation: Str, entry: Str, at: Int) -> Bool {
  if at < entry.size {
    quotation.bytes.starts_with(entry.bytes[..at + 1])
  } else {
    quotation == entry
  }
}

// The two entries that a proof quotes. If one excerpt is just the start of the other, apart from
// its full stops, they wouldn't show what changed, so then both entries are given whole.
pub fn excerpt_pair(first: Str, second: Str, length: ExcerptLength?) -> (Text, Text) {
  // Entries that differ never look the same.
  claim (result.0 == result.1) == (first == second)

  // Each is shown for as long as the two are the same, and at the first place where they aren't.
  claim every at in 0..=min(first.size, second.size) {
    if first.bytes[..at] == second.bytes[..at] {
      shows(result.0, first, at) and shows(result.1, second, at)
    }
  }

  claim if opening(first, length).starts_with(opening(second, length))
      or opening(second, length).starts_with(opening(first, length)) {
    result.0 == first and result.1 == second
  } else {
    result.0 == excerpt(first, length) and result.1 == excerpt(second, length)
  }

  ours = opening(first, length)
  theirs = opening(second, length)
  if ours.starts_with(theirs) or theirs.starts_with(ours) { return (first, second) }
  (excerpt(first, length), excerpt(second, length))
}
