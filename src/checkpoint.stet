// Checkpoints, and how two of them relate.

// The register up to a given length, as the publisher signed it. Checkpoints share their register,
// so copying one is cheap. `==` would look beyond the length, so compare them with `is_same_as`.
pub type Checkpoint { register: Frozen<List<Text>>, pub readonly length: Size }
  where length <= register.size

// What every node holds before it has heard from the publisher.
pub fn Checkpoint.empty() -> Checkpoint {
  claim result.length == 0

  Checkpoint { register: Frozen.of(List<Text>()), length: 0 }
}

pub fn Checkpoint.sign(take register: Frozen<List<Text>>, length: Size) -> Checkpoint {
  require length <= register.size
  claim result.entries() == (old register).value[..length]

  Checkpoint { register, length }
}

pub fn Checkpoint.entries(self) -> [Text] { @register.value[..@length] }

pub fn Checkpoint.is_same_as(self, other: Checkpoint) -> Bool { @entries() == other.entries() }

// `later` has all of the entries of `earlier`, in the same places. A checkpoint extends itself.
pub spec fn extends(later: Checkpoint, earlier: Checkpoint) -> Bool {
  earlier.entries().is_prefix_of(later.entries())
}

// The two are equal, or one extends the other.
pub spec fn agree(a: Checkpoint, b: Checkpoint) -> Bool { extends(a, b) or extends(b, a) }

// Proof that the publisher signed two histories that can't both be true. `index` counts from 0.
pub type Conflict {
  pub readonly first: Checkpoint,
  pub readonly second: Checkpoint,
  pub readonly index: Size,
}
  // Both have an entry at `index`, those entries differ, and no earlier ones do.
  claim @index < @first.length and @index < @second.length
  claim @first.entries()[@index] != @second.entries()[@index]
  claim @first.entries()[..@index] == @second.entries()[..@index]

// An honest publisher, whose checkpoints all agree, can't be accused.
pub proof fn conflicts_are_real(conflict: Conflict) {
  claim not agree(conflict.first, conflict.second)
}

pub fn find_conflict(first: Checkpoint, second: Checkpoint) -> Conflict? {
  claim (result is none) == agree(first, second)
  claim if result is some(conflict) { conflict.first == first and conflict.second == second }

  ours = first.entries()
  theirs = second.entries()
  for index in 0..min(ours.size, theirs.size) {
    if ours[index] != theirs[index] { return Conflict { first, second, index } }
  }

  none
}

// Why a node won't move from the checkpoint that it holds to one that it's offered.
pub type Objection =
  | older                  // The offer is an earlier part of the same history, as a late one is.
  | conflicting(Conflict)  // The offer changes an entry.

pub fn find_objection(held: Checkpoint, offered: Checkpoint) -> Objection? {
  claim (result is none) == extends(offered, held)
  claim (result is some(:conflicting(_))) == not agree(held, offered)
  claim if result is some(:conflicting(conflict)) {
    conflict.first == held and conflict.second == offered
  }

  if find_conflict(held, offered) is some(conflict) { return :conflicting(conflict) }
  if offered.length < held.length { :older } else { none }
}
