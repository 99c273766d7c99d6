# Reviews

## 2027-01-07, of 434261e

### What was tried
- 20,000 random traced runs, replayed by a separate model written from NOTES.md. They mixed every
  publisher, extra liars, loss, lag, receipts and excerpts, with submissions that were repeated or
  looked like references, the closing entry or an excerpt. Each listing, receipt, proof and exit
  code was right. A quarter were run again without `--trace`, and gave the same report.
- Every code point from U+00A0 up, whole and in excerpts, and every control character.
- Files reached through links, pipes and odd names, cut within a character, empty or in UTF-16, and
  the program's own report as its input. The options at and past their limits.
- 10,000 witnesses, readers or entries, and up to 20,000 whole letters.

No wrong answer, lost data or panic was found. The one bug is about time.

### Bug: with whole letters, a cheating publisher's run takes minutes
The input is 10,000 letters of about 2,500 characters, which is how long TICKET.md says real ones
are:

    python3 -c "for i in range(10000): print(f'Letter {i}. ' + 'Please keep our parish in one district. ' * 62)" > letters
    tmp/main --submissions letters --receipts --publisher rewrite > /dev/null

It should take seconds. NOTES.md says that a run of 10,000 entries does, and README.md gives about 5
seconds for 10,000 and 3 minutes for 60,000. Neither promises that for letters this long, but neither
warns of it, and the honest publisher plays the same file in 8 seconds. These were timed one at a
time, with `--receipts`:

| `--publisher` | 10,000 letters | 20,000 letters |
|-|-|-|
| `honest` | 8 s | 31 s |
| `split`, the default | 29 s | |
| `remove` | 48 s | |
| `rewrite` | 53 s | 248 s |
| `omit --target 9999` | 79 s | |

Without `--receipts`, `rewrite` took 45 s on the 10,000. On 10,000 made-up entries it takes under 3.

### For the owner to decide
None of these breaks a stated rule, but each could mislead a user.

1. **A proof's two excerpts can differ only by the three full stops.** That happens when the altered
   submission has exactly N characters. With `Keep Elm Park whole` on a file's first line, and
   `--target 1 --excerpt 19`, the proof quotes `"S1: Keep Elm Park whole"` against
   `"S1: Keep Elm Park whole..."`, which reads as the same words twice. It belongs with the open
   question in NOTES.md.
2. **Whole letters in proofs can undo most of `--excerpt`.** This is that open question too. With 40
   letters and `--receipts --publisher rewrite --excerpt 40`, seven proofs had 14 whole letters,
   which were 35,000 of the report's 40,000 characters.
3. **"These endorsed both" can leave out witnesses who did.** `--corrupt 4` names 5, 6 and 7, though
   `--trace` shows witness 4 endorsing both checkpoints too. The list has only those whose
   endorsements both readers hold, but it reads as complete.
4. **A proved cheat can exit with 0.** `--publisher rewrite --receipts` ends with a proof of a broken
   receipt, and exits with 0, so a script can't tell it from an honest run.
5. **Removing the last entry leaves no proof without receipts.** `--publisher remove --target 6`
   ends as an honest run does, with "Nobody holds proof".
6. **A line that only looks empty becomes a submission.** That goes for a lone no-break space, and
   for a byte order mark that's left inside the file when two files are joined. It gets a receipt,
   and moves each later reference up by one.
7. **A second `--submissions` silently replaces the first,** so none of the first file is published.

## 2027-01-07, a second look, of dd51c11

The code is the same as in the review above, so its bug and its seven points are still open. That
review replayed what the witnesses and readers decide. This one looked at what the publisher and the
network do, at sizes in combination, and at the program's input and output while it runs.

### What was tried
- 20,000 random traced runs, checked for when each publisher tampers, who is shown which version of
  a split, how late a witness hears, the counts of messages, and that a seed repeats its run. Those
  with `omit` or receipts had the same trace as a run without receipts on a register of that length.
- With no loss and two or more readers, a split succeeded exactly when there were enough dishonest
  witnesses for it. Each cheat that left no proof with no loss had a reason that NOTES.md allows.
- 1,000 seeds for each of 22 settings, to measure the rate of loss and the gaps that NOTES.md and
  README.md name. All 22 given cases, through the built program.
- Input that stalls for two minutes within a character, output that isn't read for as long, output
  that's closed, non-blocking, too large for its file or a terminal, and signals while the program
  reads, runs and prints. Paths with `..` after a link, and odd ways to write a number or an option.
- 300,000 readers, 100,000 witnesses, a submission of 100 MB, and 1,000 entries with 100 witnesses
  and 100 readers each took 6 s or less. 10,000 entries took under 10 s with a trace, a lag of
  10,000 or every witness dishonest. 60,000 took 2 minutes, which is within README.md's figure.
  10,000 witnesses with 10,000 readers took 42 s and 6 GB.

No new bug was found.

### For the owner to decide
None of these breaks a stated rule. The numbers go on from the list above.

8. **`--excerpt` can hide that readers accepted an altered letter.** NOTES.md has a listing
   shortened even where that cuts off ` (amended)`, and there may be no proof to show it instead.

       printf '%s\n' 'Leave Ashford in the North' 'Keep Elm Park whole, as the parish is' \
         'Move the line east' > three
       tmp/main --submissions three --publisher rewrite --loss 50 --seed 215 --excerpt 20

   Both readers accepted the altered S2, but it's listed as `S2: Keep Elm Park whole,...`, just as
   the true one would be. Nobody holds proof, and the exit is 0. Only the heading tells of a
   rewrite, and it doesn't say that it worked. Without `--excerpt` the listing shows it, and so does
   `--receipts`. Of 1,000 seeds, a reader accepted the altered letter in 93, and only this one had
   no proof.
9. **A run in which a reader gets nothing ends as a good one does.**
   `--publisher honest --threshold 7 --lag 20 --seed 19` leaves reader 1 with no checkpoint, though
   all seven witnesses endorsed the whole register. The listing says so, but the verdict is "All
   accepted checkpoints are on one history", and the exit is 0. With those options, a reader missed
   some or all of the register for 30 of 1,000 seeds. With `--publisher honest --loss 60`, it was
   256. NOTES.md allows the miss, but a script can't tell it from success by the exit code. Nor can
   it tell `--publisher omit --receipts --loss 100`, where every receipt is left waiting.
10. **A split that deceives no honest node reads as one that went uncaught.**
    `--witnesses 3 --dishonest 1 --readers 1 --loss 0` says that the publisher "shows different
    nodes two versions of entry 3", and then that nobody holds proof. Only `--trace` shows that the
    altered version went to the dishonest witness alone. That goes for any split with one reader, a
    dishonest witness and a threshold of all the witnesses. It looks like the fault that the owner
    once reported for `--witnesses 3 --dishonest 1`.
11. **A file that isn't UTF-8 is refused without a line number.** With one `£` in Windows-1252 on
    line 9,000, the message is just that the file "isn't UTF-8 text". For a control character, it
    names the line.
