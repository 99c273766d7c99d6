# Witnesses for public submissions

Simulates a boundary commission's growing register. Its publisher sends checkpoints (the register up
to some length) to witnesses, who endorse only extensions of what they last endorsed. Readers accept
a checkpoint only with enough endorsements. The command plays a dishonest publisher, lagging
witnesses and lost messages, and prints the accepted checkpoints and any proof of conflicting
histories.

With `n` witnesses, of whom `f` may be dishonest, the threshold has to be above `(n + f) / 2`. Any
two groups of that size then share an honest witness, who won't endorse two histories.

## Running it

    stet build
    tmp/main                          # 5 of 7 witnesses; the publisher tries to split two readers
    tmp/main --publisher rewrite      # or remove, or honest
    tmp/main --loss 30 --seed 7 --trace
    tmp/main --threshold 4            # refused: too low for 2 dishonest witnesses of 7
    tmp/main --corrupt 3              # one more dishonest witness than was stated

`--dishonest` is the stated number, and `--corrupt` is how many really are. `--help` lists the other
options. The last example goes beyond the guarantee, and ends with:

    READERS 1 AND 2 ACCEPTED CONFLICTING HISTORIES
      The publisher signed two checkpoints that first differ at entry 3:
        length 6 has "S3: Keep Cold Harbour in the Central district"
        length 6 has "S3: Move Cold Harbour out of the Central district"
      More witnesses are dishonest than was stated. These endorsed both: 5, 6, 7

It exits with 0 if all accepted checkpoints are on one history, even if the publisher was caught
cheating, with 1 if they aren't, with 2 if the options are refused, and with 3 if output was lost.

There's no cryptography. The simulator records what each witness signs, and an endorsement counts
only if it matches that record. Only the publisher's code may create a checkpoint that has entries.

## What's proved

These hold for any number of nodes, whatever the publisher sends and whatever the network does:

- Within the stated number of dishonest witnesses, any two checkpoints that readers ever accept are
  equal, or one extends the other (`readers_agree` in src/nodes.stet).
- A threshold is allowed exactly when it's above `(n + f) / 2` and no more than `n`.
- An honest witness endorses a checkpoint exactly when it equals or extends the last that it endorsed.
- A reader accepts a checkpoint exactly when it adds to the one that the reader holds, and comes with
  valid endorsements from enough different witnesses. Those witnesses really signed it.
- Every conflict has two checkpoints that really differ, and names the first entry where they do.
- If readers did accept conflicting histories, the final comparison finds that, and every witness
  that it blames is dishonest.

## What's only tested

- That each lower threshold really can be beaten: by a search for up to 12 witnesses, and by playing
  the attack for up to 8.
- That an honest publisher's register gets accepted despite lag and loss, and that no proof is found
  against that publisher.
- That the proofs which nodes come across are all collected.
- The publisher's tricks, the network, the reading of options and the printed report.

The rules are in src/witness.stet, src/reader.stet and src/policy.stet. Histories are compared entry
by entry, so a run's time grows with the square of `--entries`: 10,000 take about 3 seconds.
