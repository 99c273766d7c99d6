# Witnesses for public submissions

Simulates a boundary commission's growing register. Its publisher sends checkpoints (the register up
to some length) to witnesses, who endorse only extensions of what they last endorsed. Readers accept
a checkpoint only with enough endorsements, but one that they refuse still counts as evidence. The
command plays a dishonest publisher, lagging witnesses and lost messages, and prints the accepted
checkpoints and any proof of conflicting histories. It can also play your own submissions, and show
by receipts whether each one got in.

With `n` witnesses, of whom `f` may be dishonest, the threshold has to be above `(n + f) / 2`. Any
two groups of that size then share an honest witness, who won't endorse two histories.

## Running it

    stet build
    tmp/main                          # 5 of 7 witnesses; the publisher tries to split two readers
    tmp/main --publisher rewrite      # or remove, or honest
    tmp/main --loss 30 --seed 7 --trace
    tmp/main --threshold 4            # refused: too low for 2 dishonest witnesses of 7
    tmp/main --threshold 6            # allowed, with a warning: 2 silent witnesses could block it
    tmp/main --corrupt 3              # one more dishonest witness than was stated

`--dishonest` is the stated number, and `--corrupt` is how many really are. `--help` lists the other
options. One that takes a value is refused if it's given twice, even with the same value. The last
example goes beyond the guarantee, and ends with:

    READERS 1 AND 2 ACCEPTED CONFLICTING HISTORIES
      The publisher signed two checkpoints that first differ at entry 3:
        length 6 has "S3: Keep Cold Harbour in the Central district"
        length 6 has "S3: Move Cold Harbour out of the Central district"
      More witnesses are dishonest than was stated. At least these endorsed both histories: 5, 6, 7

It exits with 0 if all accepted checkpoints are on one history, even if the publisher was caught
cheating, with 1 if they aren't, with 2 if the options or the file are refused, and with 3 if output
was lost. It exits with 4 in place of 0 if a reader's listing has a broken receipt.

There's no cryptography. The simulator records what each witness signs, and an endorsement counts
only if it matches that record. Only the publisher's code may create a checkpoint that has entries, or
a receipt.

## Submissions and receipts

    tmp/main --submissions letters.txt                              # UTF-8, one on each line
    tmp/main --submissions letters.txt --receipts --publisher omit  # one is never published

Submission K becomes the entry `SK: TEXT`. Empty lines are skipped, and so are those that have only
spaces, tabs, no-break spaces (U+00A0) and byte order marks (U+FEFF). Other invisible characters,
such as a zero-width space, still make a submission. A control character other than a tab is
refused. The program reads no other file.

With `--receipts`, the publisher signs a receipt for each submission, real or made up, and ends the
register with `Register closed`. Each reader's listing then ends like this:

      Receipts confirmed: S1, S3 to S4
      Receipts broken: S2
      Receipts waiting: none

A receipt is confirmed if the reader's last accepted checkpoint has that very entry. Otherwise it's
broken if that checkpoint has the same reference, a higher one or the closing entry, and waiting if
it has none of those. If a checkpoint that breaks a receipt reached any reader or honest witness,
even one who refused it, the report ends with a proof:

    Proof of a broken receipt
      The publisher signed a receipt for "S2: Keep Elm Park whole"
      and a checkpoint whose entry 2 is "S3: Move the line east"

## Shortening long submissions

    tmp/main --submissions letters.txt --excerpt 12

This prints only the first 12 characters (Unicode code points) of each longer submission, after its
reference, as in `S2: Keep Elm Par...`. The run itself is the same, and `Register closed` is printed
whole. If the excerpts of a proof's two entries would be the same apart from the added full stops,
or one would be the start of the other, it prints both whole, so that it still shows how they
differ. That always happens when `rewrite` or `split` alters a real submission, since they add
` (amended)` at its end.

## What's proved

These hold for any number of nodes, whatever the publisher sends and whatever the network does:

- Within the stated number of dishonest witnesses, any two checkpoints that readers ever accept are
  equal, or one extends the other (`readers_agree` in src/nodes.stet).
- A threshold is allowed exactly when it's above `(n + f) / 2` and no more than `n`. A run uses the
  one that was asked for, or else the lowest that's safe.
- An honest witness endorses a checkpoint exactly when it equals or extends the last that it
  endorsed.
- A reader accepts a checkpoint exactly when it adds to the last that the reader accepted, and comes
  with valid endorsements from enough different witnesses, whatever the reader has refused before.
  Those witnesses really signed it. When a reader refuses, the reason is true, and its list of
  accepted checkpoints doesn't change.
- A reader remembers the first checkpoint that it's shown, accepted or not, and replaces it exactly
  when it's shown a longer one that extends it.
- A real endorsement stays valid, whatever is signed after it.
- A reader accepts a checkpoint that adds to its own once the checkpoint has reached enough
  witnesses, and their endorsements have reached the reader. That holds as long as no honest witness
  is past that checkpoint or on another history (src/proofs/progress.stet). That the simulated
  publisher gets those messages through is only tested.
- Every proof of a conflict has two checkpoints with different entries in the same place, and names
  the first such place.
- A reader's evidence is the checkpoint that it remembers, and an honest witness's is the last that
  it endorsed. The first time that either is shown a checkpoint that conflicts with its evidence, it
  keeps the two as its proof, and no later message replaces them.
- The comparison at the end finds a conflict exactly when the evidence of two readers or honest
  witnesses conflicts, and names two whose evidence does.
- If two checkpoints that conflict ever reach readers or honest witnesses, the run ends with a
  proof. A node that they both reach holds one itself (`run` in src/simulation.stet).
- If readers did accept conflicting histories, that's found, and two such readers are named. A
  witness is blamed exactly when those readers accepted its endorsements of two checkpoints that
  conflict, one each. It really signed both, and is dishonest. Other liars may go unseen, so being
  left off that list doesn't clear a witness.

These hold for every run with receipts, whatever the submissions say (src/proofs/receipts.stet):

- Each submission has a receipt, and each reader has a status for it. It's confirmed exactly when
  that reader ever accepted a checkpoint with the receipt's very entry, and broken exactly when the
  last that it accepted breaks the receipt. A reader who accepted the closing entry has none
  waiting.
- The run ends with proof of a broken receipt exactly when a checkpoint that breaks one has reached
  a reader or an honest witness. The proof has such a checkpoint and a receipt that was really
  given, and names the first entry that breaks it.
- No submission's entry can pass for the closing entry, or for one with another reference.

"Nobody holds proof" doesn't mean that the publisher was honest. Only one of its versions may
have got through. And two cheats leave no conflict at all: dropping the last entry, which looks like
a late checkpoint, and never publishing a submission. Only receipts catch those, and only once a
checkpoint with a later submission or the closing entry gets through.

This holds for every run with an honest publisher, whatever the loss, the lag and the number of
dishonest witnesses:

- Nobody ends up with a proof against that publisher, no reader has a broken receipt, and readers
  accept only the true submissions, in order, and then any closing entry (`run` in
  src/simulation.stet).

These hold for any text and any length of excerpt (src/entry.stet and src/proofs/excerpts.stet):

- The excerpt of a longer submission is its whole reference, exactly the first N whole characters of
  its text, and three full stops. Any other submission is left whole, and so is the closing entry.
- The two different entries that a proof quotes never become the same text, and each is kept up to
  and including the first place where they differ. Both are left whole if one excerpt, without its
  full stops, would be the start of the other or the same. Otherwise each is shortened as usual.

The proofs leave out three things:

- Reading the command line and the file, and copying each submission's words into its entry and its
  receipt. An entry's reference is proved right, but its words are only tested.
- Printing the report, apart from how an entry is shortened.
- Whether a run finishes. They don't rule out a panic or running out of memory.

## What's checked at run time

A run would panic if a message were addressed to a node that doesn't exist, a checkpoint were longer
than its register, a number overflowed, or no entry could be found to break a broken receipt. No
options are known to cause any of those.

## What's only tested

- The printed report and trace, with the warning about silent witnesses and the ranges of receipts.
  Their lines are compared with examples, and the reports of generated runs are read back and
  compared with what the nodes hold and what the witnesses signed.
- The reading of options and of the file, that the submissions and the options about lag, loss, the
  seed, the readers, receipts and the publisher reach the run, and the exit codes.
- That the report uses excerpts wherever it prints an entry, and that `--excerpt` changes nothing
  else. The simulation is never given that option, and generated runs are compared with and without
  it, including their traces and exit codes.
- That with receipts the network runs as it does for a register that's one entry longer, and that
  `omit` acts as an honest publisher of the shorter one.
- That the proof of a broken receipt is from the first such checkpoint to arrive, and is for the
  lowest receipt that it breaks.
- That each lower threshold really can be beaten: by a search for up to 12 witnesses, and by playing
  the attack on those above half, for up to 8.
- That an honest publisher's whole register gets accepted despite any lag with no loss, or a short
  lag with light loss. With a long lag and some loss, a reader can miss it.
- That the simulation plays what it says: who lags and by how much, the rate of loss, the seed, what
  a dishonest publisher sends to whom, and its repeated, borrowed and made-up endorsements.
- That a run's results include every proof that was kept, and that the comparison at the end goes
  through the readers before the witnesses.

The rules are in src/witness.stet, src/reader.stet, src/policy.stet and src/receipts.stet.

## How long it takes

Histories are compared entry by entry, so a run's time grows with the square of the number of
submissions. More witnesses or readers multiply that, but the length of a letter hardly matters.

| Submissions | Time |
|-|-|
| 10,000 whole letters of 2,500 characters | about 3 seconds, or 5 with receipts |
| 30,000 such letters, with receipts | about 40 seconds |
| 60,000 made-up ones, which is the practical limit | about 2 minutes |

A cheating publisher takes about as long as the honest one, or less. That's only tested:
test/letters.sh fails if one takes three times as long on the 10,000 letters, and
slow/every_publisher.sh tries more targets, with and without receipts.
