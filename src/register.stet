// A version of the register, kept so that comparing two versions doesn't read their letters.
//
// Nodes compare entries for every message. A text is compared with itself at once, however long it
// is, but comparing it with a copy reads all of it. So a revised version knows how many of its
// first entries are just copies, and their originals are compared in their place.
pub type Register {
  pub readonly entries: Frozen<List<Text>>,
  originals: Frozen<List<Text>>,  // Shared with the version that this was revised from.
  unchanged: Size,
}
  claim @unchanged <= @entries.size and @unchanged <= @originals.size
  claim @entries.value[..@unchanged] == @originals.value[..@unchanged]

pub fn Register.new(take entries: List<Text>) -> Register {
  claim result.entries.value == old entries

  originals = Frozen.of(entries)
  Register { entries: originals, originals, unchanged: originals.size }
}

pub fn Register.revised(self, take entries: List<Text>) -> Register {
  claim result.entries.value == old entries

  unchanged = matching_length(entries, @originals.value)
  Register { entries: Frozen.of(entries), originals: @originals, unchanged }
}

// The index of the first entry that differs, among the first `length`.
pub fn Register.find_difference(self, other: Register, length: Size) -> Size? {
  require length <= @entries.size, length <= other.entries.size
  spec ours = @entries.value
  spec theirs = other.entries.value
  claim match result {
    some(index) =>
      index < length and ours[..index] == theirs[..index] and ours[index] != theirs[index]
    none => ours[..length] == theirs[..length]
  }

  copied = min(length, min(@unchanged, other.unchanged))
  known = matching_length(@originals.value[..copied], other.originals.value[..copied])
  same = known + matching_length(@entries.value[known..length], other.entries.value[known..length])
  if same < length { same } else { none }
}

// How many entries the two have in common, before one differs or ends.
fn matching_length(ours: [Text], theirs: [Text]) -> Size {
  shorter = min(ours.size, theirs.size)
  for index in 0..shorter {
    if ours[index] != theirs[index] { return index }
  }

  shorter
}
