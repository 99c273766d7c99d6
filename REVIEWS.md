# Reviews

## 2027-01-07, of 434261e

### What was tried
- 20,000 random traced runs, replayed by a separate model written from NOTES.md. They mixed every
  publisher, extra liars, loss, lag, receipts and excerpts, with submissions that were repeated or
  looked like references, the closing entry or an excerpt. Each listing, receipt, proof and exit
  code was right. A quarter were run again without `--trace`, and gave the same report.
- Every code point from U+00A0 up, whole and in excerpts, and every control character.
- Files reached through links, pipes and odd names, cut within a character, empty or in UTF-16, and
  the program's own report as its input. The options at and past their limits.
- 10,000 witnesses, readers or entries, and up to 20,000 whole letters.

No wrong answer, lost data or panic was found. The one bug is about time.

### Bug: with whole letters, a cheating publisher's run takes minutes
The input is 10,000 letters of about 2,500 characters, which is how long TICKET.md says real ones
are:

    python3 -c "for i in range(10000): print(f'Letter {i}. ' + 'Please keep our parish in one district. ' * 62)" > letters
    tmp/main --submissions letters --receipts --publisher rewrite > /dev/null

It should take seconds. NOTES.md says that a run of 10,000 entries does, and README.md gives about 5
seconds for 10,000 and 3 minutes for 60,000. Neither promises that for letters this long, but neither
warns of it, and the honest publisher plays the same file in 8 seconds. These were timed one at a
time, with `--receipts`:

| `--publisher` | 10,000 letters | 20,000 letters |
|-|-|-|
| `honest` | 8 s | 31 s |
| `split`, the default | 29 s | |
| `remove` | 48 s | |
| `rewrite` | 53 s | 248 s |
| `omit --target 9999` | 79 s | |

Without `--receipts`, `rewrite` took 45 s on the 10,000. On 10,000 made-up entries it takes under 3.

### For the owner to decide
None of these breaks a stated rule, but each could mislead a user.

1. **A proof's two excerpts can differ only by the three full stops.** That happens when the altered
   submission has exactly N characters. With `Keep Elm Park whole` on a file's first line, and
   `--target 1 --excerpt 19`, the proof quotes `"S1: Keep Elm Park whole"` against
   `"S1: Keep Elm Park whole..."`, which reads as the same words twice. It belongs with the open
   question in NOTES.md.
2. **Whole letters in proofs can undo most of `--excerpt`.** This is that open question too. With 40
   letters and `--receipts --publisher rewrite --excerpt 40`, seven proofs had 14 whole letters,
   which were 35,000 of the report's 40,000 characters.
3. **"These endorsed both" can leave out witnesses who did.** `--corrupt 4` names 5, 6 and 7, though
   `--trace` shows witness 4 endorsing both checkpoints too. The list has only those whose
   endorsements both readers hold, but it reads as complete.
4. **A proved cheat can exit with 0.** `--publisher rewrite --receipts` ends with a proof of a broken
   receipt, and exits with 0, so a script can't tell it from an honest run.
5. **Removing the last entry leaves no proof without receipts.** `--publisher remove --target 6`
   ends as an honest run does, with "Nobody holds proof".
6. **A line that only looks empty becomes a submission.** That goes for a lone no-break space, and
   for a byte order mark that's left inside the file when two files are joined. It gets a receipt,
   and moves each later reference up by one.
7. **A second `--submissions` silently replaces the first,** so none of the first file is published.
