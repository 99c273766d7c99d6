// The rule that an honest witness follows.
import ./checkpoint { Checkpoint, Objection, agree, extends, find_objection }

pub type Witness { pub readonly latest: Checkpoint }  // The last checkpoint that it endorsed.

pub fn Witness.new() -> Witness { Witness { latest: Checkpoint.empty() } }

// Returns none if the witness endorses the checkpoint. It will endorse the same one again, since
// its first answer may have been lost, and it needn't have seen the ones in between.
pub fn Witness.consider(edit self, offered: Checkpoint) -> Objection? {
  claim (result is none) == extends(offered, old @latest)
  claim @latest == if result is none { offered } else { old @latest }
  claim (result is some(:conflicting(_))) == not agree(old @latest, offered)
  claim if result is some(:conflicting(conflict)) {
    conflict.first == old @latest and conflict.second == offered
  }

  objection = find_objection(@latest, offered)
  if objection is none { @latest = offered }
  objection
}
