import ./checkpoint { Checkpoint }

// A checkpoint with an entry for each letter.
pub fn spelled(letters: Str) -> Checkpoint {
  entries = letters.char_list().map(letter => "{letter}")
  Checkpoint.sign(Frozen.of(entries), entries.size)
}

// Generated histories have only two kinds of entry, so that they often share a beginning.
pub fn letters_of(bits: [Bool]) -> Text {
  bits.map(bit => if bit { "a" } else { "b" }).join("")
}
