// A list of entries, kept so that comparing two registers doesn't read their letters.
//
// Nodes compare entries for every message. A text is compared with itself at once, however long it
// is, but comparing it with a copy reads all of it. So a revised register knows how many of its
// first entries are just copies of its source's, and those are compared in their place.
pub type Register {
  texts: Frozen<List<Text>>,
  source: Frozen<List<Text>>,  // Shared with the register that this was revised from.
  copied: Size,
}
  claim @copied <= @texts.size and @copied <= @source.size
  claim @texts.value[..@copied] == @source.value[..@copied]

pub fn Register.new(take entries: List<Text>) -> Register {
  claim result.entries() == old entries

  texts = Frozen.of(entries)
  Register { texts, source: texts, copied: texts.size }
}

pub fn Register.entries(self) -> [Text] { @texts.value }

pub fn Register.revised(self, take entries: List<Text>) -> Register {
  claim result.entries() == old entries

  copied = matching_length(entries, @source.value)
  Register { texts: Frozen.of(entries), source: @source, copied }
}

// The index of the first entry that differs, among the first `length`.
pub fn Register.find_difference(self, other: Register, length: Size) -> Size? {
  require length <= @entries().size, length <= other.entries().size
  spec ours = @entries()
  spec theirs = other.entries()
  claim match result {
    some(index) =>
      index < length and ours[..index] == theirs[..index] and ours[index] != theirs[index]
    none => ours[..length] == theirs[..length]
  }

  copied = min(length, min(@copied, other.copied))
  known = matching_length(@source.value[..copied], other.source.value[..copied])
  same = known + matching_length(@entries()[known..length], other.entries()[known..length])
  if same < length { same } else { none }
}

// How many entries the two have in common, before one differs or ends.
fn matching_length(ours: [Text], theirs: [Text]) -> Size {
  shorter = min(ours.size, theirs.size)
  for index in 0..shorter {
    if ours[index] != theirs[index] { return index }
  }

  shorter
}
