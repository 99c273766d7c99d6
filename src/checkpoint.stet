// Checkpoints, and how two of them relate.
import ./register { Register }

// The register up to a given length, as the publisher signed it. Checkpoints share their register,
// so copying one is cheap. `==` would look beyond the length, so compare them with `is_same_as`.
pub type Checkpoint { register: Frozen<Register>, pub readonly length: Size }
  where length <= register.entries().size

// What every node holds before it has heard from the publisher.
pub fn Checkpoint.empty() -> Checkpoint {
  claim result.length == 0

  Checkpoint { register: Frozen.of(Register([])), length: 0 }
}

pub fn Checkpoint.sign(take register: Frozen<Register>, length: Size) -> Checkpoint {
  require length <= register.entries().size
  claim result.entries() == (old register).entries()[..length]

  Checkpoint { register, length }
}

pub fn Checkpoint.entries(self) -> [Text] { @register.entries()[..@length] }

pub fn Checkpoint.is_same_as(self, other: Checkpoint) -> Bool {
  claim result == (@entries() == other.entries())

  @length == other.length and @register.find_difference(other.register.value, @length) is none
}

// `later` has all of the entries of `earlier`, in the same places. A checkpoint extends itself.
pub spec fn extends(later: Checkpoint, earlier: Checkpoint) -> Bool {
  earlier.entries().is_prefix_of(later.entries())
}

// `later` extends `earlier`, and is longer.
pub spec fn adds_to(later: Checkpoint, earlier: Checkpoint) -> Bool {
  extends(later, earlier) and later.length > earlier.length
}

// The two are equal, or one extends the other.
pub spec fn agree(a: Checkpoint, b: Checkpoint) -> Bool { extends(a, b) or extends(b, a) }

// Proof that the publisher signed two histories that can't both be true. `index` counts from 0.
pub type Conflict {
  pub readonly first: Checkpoint,
  pub readonly second: Checkpoint,
  pub readonly index: Size,
}
  // Both have an entry at `index`, those entries differ, and no earlier ones do.
  claim @index < @first.length and @index < @second.length
  claim @first.entries()[@index] != @second.entries()[@index]
  claim @first.entries()[..@index] == @second.entries()[..@index]

// An honest publisher, whose checkpoints all agree, can't be accused.
pub proof fn conflicts_are_real(conflict: Conflict) {
  claim not agree(conflict.first, conflict.second)
}

pub fn find_conflict(first: Checkpoint, second: Checkpoint) -> Conflict? {
  claim (result is none) == agree(first, second)
  claim if result is some(conflict) { conflict.first == first and conflict.second == second }

  shorter = min(first.length, second.length)
  index = try first.register.find_difference(second.register.value, shorter)
  Conflict { first, second, index }
}

// Why a node won't move from the checkpoint that it holds to one that it's offered.
pub type Objection =
  | older                  // The offer is an earlier part of the same history, as a late one is.
  | conflicting(Conflict)  // The offer changes an entry.

pub fn find_objection(held: Checkpoint, offered: Checkpoint) -> Objection? {
  claim (result is none) == extends(offered, held)
  claim (result is some(:conflicting(_))) == not agree(held, offered)
  claim if result is some(:conflicting(conflict)) {
    conflict.first == held and conflict.second == offered
  }

  if find_conflict(held, offered) is some(conflict) { return :conflicting(conflict) }
  if offered.length < held.length { :older } else { none }
}
