// The rules that a reader follows.
import ./checkpoint {
  Checkpoint, Conflict, Objection, adds_to, agree, extends, find_conflict, find_objection,
}
import ./policy { Policy }
import ./signatures { Endorsement, Signatures }

// What the publisher shows to a reader. Its endorsements may be repeated, borrowed or made up.
pub data Certificate { checkpoint: Checkpoint, endorsements: List<Endorsement> }

pub spec fn Certificate.is_endorsed_by(self, witness: Int, signatures: Signatures) -> Bool {
  any endorsement in @endorsements {
    endorsement.witness == witness and signatures.verify(endorsement, @checkpoint)
  }
}

// How many different witnesses it has a real endorsement from.
pub spec fn Certificate.endorser_count(self, policy: Policy, signatures: Signatures) -> Int {
  range_list(0, policy.witnesses).count(witness => @is_endorsed_by(witness, signatures))
}

// `endorsed_by` has an item for each witness.
pub data Acceptance { checkpoint: Checkpoint, endorsed_by: List<Bool> }

// Enough different witnesses really signed this very checkpoint.
pub spec fn is_endorsed(acceptance: Acceptance, policy: Policy, signatures: Signatures) -> Bool {
  acceptance.endorsed_by.size == policy.witnesses
    and acceptance.endorsed_by.count(has_endorsed => has_endorsed) >= policy.threshold
    and every witness, has_endorsed in acceptance.endorsed_by {
      if has_endorsed { signatures.has_signed(witness, acceptance.checkpoint) }
    }
}

pub type Reader {
  pub readonly accepted: List<Acceptance>,  // The oldest is first.
  pub readonly remembered: Checkpoint,      // This is only evidence, and may have been refused.
}
  // A reader never gives up an entry that it has accepted.
  claim every earlier in 0..@accepted.size {
    every later in earlier..@accepted.size {
      extends(@accepted[later].checkpoint, @accepted[earlier].checkpoint)
    }
  }

// Any two checkpoints that they've ever accepted are equal, or one extends the other.
pub spec fn Reader.agrees_with(self, other: Reader) -> Bool {
  every a in @accepted {
    every b in other.accepted { agree(a.checkpoint, b.checkpoint) }
  }
}

pub spec fn Reader.has_accepted(self, entry: Str) -> Bool {
  any acceptance in @accepted { acceptance.checkpoint.entries().has(entry) }
}

pub type Verdict = accepted | already_held | too_few(endorsers: Size) | refused(Objection)

// The verdict is the one that a reader who holds `held` owes to this certificate. The cases don't
// overlap, so it's `accepted` exactly when the checkpoint adds to `held` and is well endorsed.
pub spec fn Verdict.is_due(
  self,
  held: Checkpoint,
  certificate: Certificate,
  policy: Policy,
  signatures: Signatures,
) -> Bool {
  offered = certificate.checkpoint
  endorsers = certificate.endorser_count(policy, signatures)
  match self {
    :accepted => adds_to(offered, held) and endorsers >= policy.threshold
    :too_few(count) =>
      adds_to(offered, held) and endorsers < policy.threshold and count == endorsers
    :already_held => offered.entries() == held.entries()
    :refused(:older) => adds_to(held, offered)
    :refused(:conflicting(conflict)) => conflict.first == held and conflict.second == offered
  }
}

pub fn Reader.new() -> Reader { Reader { accepted: [], remembered: Checkpoint.empty() } }

pub fn Reader.latest(self) -> Checkpoint {
  claim if @accepted.is_empty() {
    result.length == 0
  } else {
    result == @accepted[@accepted.size - 1].checkpoint
  }

  @accepted.last()?.checkpoint else Checkpoint.empty()
}

// Says for each witness whether the certificate has a real endorsement from it.
fn verified_endorsers(
  certificate: Certificate,
  policy: Policy,
  signatures: Signatures,
) -> List<Bool> {
  claim result.size == policy.witnesses
  claim every witness, has_endorsed in result {
    has_endorsed == certificate.is_endorsed_by(witness, signatures)
  }

  claim result.count(has_endorsed => has_endorsed) == certificate.endorser_count(policy, signatures)

  var endorsed_by = List.filled(policy.witnesses, false)
  for endorsement in certificate.endorsements {
    is_known = 0 <= endorsement.witness < policy.witnesses
    if is_known and signatures.verify(endorsement, certificate.checkpoint) {
      endorsed_by[endorsement.witness] = true
    }
  }

  endorsed_by
}

pub fn Reader.consider(
  edit self,
  certificate: Certificate,
  policy: Policy,
  signatures: Signatures,
) -> Verdict {
  spec endorsed_by = verified_endorsers(certificate, policy, signatures)
  claim result.is_due((old self).latest(), certificate, policy, signatures)
  claim if result is :accepted {
    @accepted == old @accepted + [Acceptance { checkpoint: certificate.checkpoint, endorsed_by }]
      and is_endorsed(@accepted[@accepted.size - 1], policy, signatures)
  } else {
    @accepted == old @accepted
  }

  claim @remembered == old @remembered

  held = @latest()
  offered = certificate.checkpoint
  if find_objection(held, offered) is some(objection) { return :refused(objection) }
  if offered.length == held.length { return :already_held }

  verified = verified_endorsers(certificate, policy, signatures)
  endorsers = verified.count(has_endorsed => has_endorsed)
  if endorsers < policy.threshold { return :too_few(endorsers) }

  @accepted.push(Acceptance { checkpoint: offered, endorsed_by: verified })
  :accepted
}

// A reader remembers the first checkpoint that it's shown, and then each longer one that extends
// it. The publisher signed them all, so a conflict is proof against it even with no endorsements.
pub fn Reader.remember(edit self, shown: Checkpoint) -> Conflict? {
  spec before = old @remembered
  claim @remembered == if adds_to(shown, before) { shown } else { before }
  claim (result is none) == agree(before, shown)
  claim if result is some(conflict) { conflict.first == before and conflict.second == shown }

  claim @accepted == old @accepted

  conflict = find_conflict(@remembered, shown)
  if conflict is none and shown.length > @remembered.length { @remembered = shown }
  conflict
}
