# Witnesses for public submissions

A boundary commission has to show that the public's submissions were never quietly removed or
rewritten. This program simulates a way to do that, so that you can see what a cheating publisher
can and can't get away with.

The commission's **publisher** keeps a growing register, and signs **checkpoints**, each of which is
the register up to some length. Independent **witnesses** endorse a checkpoint only if it extends
the last that they endorsed, and **readers** accept one only if enough witnesses endorsed it. The
program plays a dishonest publisher, lagging witnesses and lost messages. It then prints what each
reader accepted, and any proof that the publisher cheated.

There's no cryptography. The simulator records what each witness signs, and an endorsement counts
only if it matches that record. Only the publisher's code may create a receipt, or a checkpoint that
has entries.

## Running it

These commands build the program, write three submissions to a file, and play them with no messages
lost.

    stet build
    printf '%s\n' 'Leave Ashford in the North' 'Keep Elm Park whole' 'Move the line east' > letters.txt
    tmp/main --submissions letters.txt --loss 0

By default, the publisher tries to show two readers different registers. Here reader 2 doesn't
accept the altered one, but keeps it as evidence, and so the publisher is caught.

    Readers require endorsements from 5 of 7 witnesses, which is safe if no more than 2 of them lie.
    Publisher: shows different nodes two versions of entry 2
    Dishonest witnesses: 6, 7
    Lagging witnesses: 1, 2
    Messages: 82 sent, 0 lost

    Reader 1 accepted 3 checkpoints
      length 1, endorsed by 3, 4, 5, 6, 7
        1. S1: Leave Ashford in the North
      length 2, endorsed by 3, 4, 5, 6, 7
        2. S2: Keep Elm Park whole
      length 3, endorsed by 3, 4, 5, 6, 7
        3. S3: Move the line east

    Reader 2 accepted 1 checkpoint
      length 1, endorsed by 3, 4, 5, 6, 7
        1. S1: Leave Ashford in the North

    Proof of conflicting histories, from comparing reader 1 with reader 2
      The publisher signed two checkpoints that first differ at entry 2:
        length 3 has "S2: Keep Elm Park whole"
        length 3 has "S2: Keep Elm Park whole (amended)"

    All accepted checkpoints are on one history.

Without a file, the program makes up its own submissions. Here are some more runs to try.

    tmp/main --publisher rewrite      # It can also be remove, split or honest.
    tmp/main --loss 30 --seed 7 --trace
    tmp/main --threshold 4            # This is refused, as too low for 2 dishonest witnesses of 7.
    tmp/main --threshold 6            # This warns that 2 silent witnesses could block it.
    tmp/main --corrupt 3              # One more lies than was stated, and the readers are split.

`--dishonest` is the stated number of dishonest witnesses, and `--corrupt` is how many really are.
`--threshold` is how many endorsements a reader requires. With `n` witnesses, of whom `f` may be
dishonest, it has to be above `(n + f) / 2`. Any two groups of that size then share an honest
witness, who won't endorse two histories.

`--help` lists the other options. One that takes a value is refused if it's given twice, even with
the same value.

### Your own submissions

The file is UTF-8 text with one submission on each line, and the program reads no other file.
Submission K becomes the entry `SK: TEXT`, which `rewrite` and `split` alter by adding ` (amended)`.
A line is skipped if it's empty, or has only spaces, tabs, no-break spaces (U+00A0) and byte order
marks (U+FEFF). Other invisible characters, such as a zero-width space, still make a submission. A
file is refused if a submission has a control character other than a tab.

### Receipts

With `--receipts`, the publisher signs a receipt for each submission, real or made up, and ends the
register with `Register closed`. In this run it never publishes the second submission.

    tmp/main --submissions letters.txt --receipts --publisher omit --readers 1 --loss 0

The report then ends like this.

      Receipts confirmed: S1, S3
      Receipts broken: S2
      Receipts waiting: none

    Nobody holds proof of conflicting histories.

    All accepted checkpoints are on one history.

    Proof of a broken receipt
      The publisher signed a receipt for "S2: Keep Elm Park whole"
      and a checkpoint whose entry 2 is "S3: Move the line east"

For each reader, a receipt is confirmed if the last checkpoint that it accepted has that very entry.
Otherwise it's broken if that checkpoint has the same reference, a higher one or the closing entry,
and waiting if it has none of those.

### Shortening long submissions

`--excerpt N` prints only the first N characters (Unicode code points) of each longer submission, so
`--excerpt 12` gives `S2: Keep Elm Par...`. The run itself is the same, and `Register closed` is
printed whole. If the excerpts of a proof's two entries would be the same apart from the added full
stops, or one would be the start of the other, the proof prints both whole. That always happens when
`rewrite` or `split` alters a real submission.

## Reading the result

| Exit code | Meaning |
|-|-|
| 0 | All accepted checkpoints are on one history, even if the publisher was caught cheating. |
| 1 | Two readers accepted conflicting histories. |
| 2 | The options or the file were refused. |
| 3 | Some output was lost. |
| 4 | It would be 0, but a reader's listing has a broken receipt. |
| 102 | The run was refused more memory. |

The verdict and the codes 0, 1 and 4 go only by what readers accepted, and not by the proofs.

**Neither "Nobody holds proof" nor an exit of 0 shows that the publisher was honest.** Only one of
its versions may have got through, or nothing at all. And two cheats leave no conflict: dropping the
last entry, which looks like a late checkpoint, and never publishing a submission. Only receipts
catch those, and only once a checkpoint with a later submission or the closing entry gets through.

## What's proved

These five guarantees are proved for any number of witnesses and readers, whatever is lost or late.

1. **Readers agree.** Within the stated number of dishonest witnesses, any two checkpoints that
   readers ever accept are equal, or one extends the other, whatever the publisher sends.
2. **An unsafe threshold is refused.** A threshold is allowed exactly when it's above `(n + f) / 2`
   and no more than `n`. A run uses the one that was asked for, or else the lowest that's safe.
3. **A conflict leaves a proof.** If two checkpoints that conflict ever reach readers or honest
   witnesses, the run ends with a proof. Every such proof has two checkpoints that really conflict,
   and names the first entry that differs.
4. **Receipts tell the truth.** With `--receipts`, each submission has one, and each reader's status
   for it follows the rule above. The run ends with proof of a broken receipt exactly when a
   checkpoint that breaks one has reached a reader or an honest witness, even one who refused it.
5. **Nobody honest is accused.** An honest witness is never blamed. With an honest publisher,
   however many witnesses lie, there's no proof against it and no broken receipt, and readers accept
   only the true submissions, in order, and then any closing entry.

The proofs don't cover reading the options and the file, or printing the report, apart from how an
entry is shortened. An entry's reference is proved right, but copying the submission's words into
it and its receipt is only tested. Nor do they show that a run finishes, since it could run out of
memory or panic. It would panic if a message were addressed to a node that doesn't exist, a
checkpoint were longer than its register, a number overflowed, or no entry could be found to break a
broken receipt. No options are known to cause any of those panics.

### The finer points, which are also proved

**Witnesses.** An honest witness endorses a checkpoint exactly when it equals or extends the last
that it endorsed. A real endorsement stays valid, whatever is signed after it.

**Readers.** A reader accepts a checkpoint exactly when it adds to the last that the reader
accepted, and comes with real endorsements from enough different witnesses, whatever the reader has
refused before. When it refuses, the reason is true, and its accepted checkpoints don't change. A
checkpoint that adds to its own is accepted once it has reached enough witnesses and their
endorsements have reached the reader, as long as no honest witness is past it or on another history.

**Evidence.** An honest witness's evidence is the last checkpoint that it endorsed. A reader's is
the first that it's shown, accepted or not, which it replaces exactly when it's shown a longer one
that extends it. The first time that either is shown a checkpoint that conflicts with its evidence,
it keeps the two as its proof, and no later message replaces them. So a node that both of two
conflicting checkpoints reach holds a proof itself. The comparison at the end finds a conflict
exactly when the evidence of two readers or honest witnesses conflicts, and names two whose does.

**Blame.** If readers did accept conflicting histories, that's found, and two such readers are
named. A witness is blamed exactly when those readers accepted its endorsements of two checkpoints
that conflict, one each, and it really signed both. Other liars may go unseen, so being left off
that list doesn't clear a witness.

**Receipts.** A reader who accepted the closing entry has no receipt waiting. The proof of a broken
receipt has a checkpoint that got through and a receipt that was really given, and names the first
entry that breaks it. No submission's entry can pass for the closing entry, or for one with another
reference.

**Excerpts.** An excerpt is the whole reference, exactly the first N whole characters of the text,
and three full stops. A submission of no more than N characters is left whole, and so is the closing
entry. A proof's two entries never become the same text, and each is kept up to and including the
first place where they differ. They're left whole in the cases given above, and otherwise each is
shortened as usual.

## What's only tested

- The printed report and trace are compared with examples. The reports of generated runs are also
  read back, and compared with what the nodes hold and what the witnesses signed.
- Tests cover the reading of the options and the file, that each option takes effect, and the exit
  codes.
- Generated runs are compared with and without `--excerpt`, to check that it shortens an entry
  wherever one is printed, and changes nothing else.
- The simulation is tested to play what it says: who lags and by how much, the rate of loss, the
  seed, what a dishonest publisher sends to whom, and its repeated, borrowed and made-up
  endorsements. With receipts it runs as for a register that's one entry longer, and `omit` acts as
  an honest publisher of the shorter one.
- An honest publisher's whole register gets accepted despite any lag with no loss, or a short lag
  with light loss. With heavy loss, or a long lag and some loss, a reader can miss part or all of
  it.
- Each threshold that's refused as too low really can be beaten. A search shows that for up to 12
  witnesses, and the attack is played on those above half for up to 8.
- A run's results include every proof that was kept, and the comparison at the end goes through the
  readers before the witnesses. The proof of a broken receipt is from the first such checkpoint to
  arrive, and is for the lowest receipt that it breaks.

## How long it takes

Histories are compared entry by entry, so a run's time grows with the square of the number of
submissions. More witnesses or readers multiply that, but the length of a letter hardly matters.

| Submissions | Time |
|-|-|
| 10,000 whole letters of 2,500 characters | about 3 seconds, or 5 with receipts |
| 30,000 such letters, with receipts | about 40 seconds |
| 60,000 made-up ones, which is the practical limit | about 2 minutes |

A cheating publisher takes about as long as the honest one, or less. That's only tested:
test/letters.sh fails if one takes three times as long on the 10,000 letters, and
slow/every_publisher.sh tries more targets, with and without receipts.

## Finding your way in the code

| To see | Read, in src/ |
|-|-|
| the rules that nodes follow | witness.stet, reader.stet, policy.stet and receipts.stet |
| what the publisher sends, and how it cheats | publisher.stet and tampering.stet |
| how cheating is found | audit.stet and receipt_audit.stet |
| the main claims | `readers_agree` in nodes.stet and `run` in simulation.stet |
| the lemmas behind them | proofs/ |
| the tests of the whole command | command/, which has a file for each topic |

NOTES.md has the rules that must always hold, and the smaller ones that this page leaves out. To
check a change, run `stet prove --thorough`, and then `stet test --thorough --scripts`.
