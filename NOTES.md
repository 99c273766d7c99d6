# Notes

## Open questions
- Should a line of no-break spaces or byte order marks be skipped if it also has a stray carriage
  return at either end, as with an ending of CR CR LF? The ticket doesn't list that character, but
  it's ignored at the ends of every line, so for now such a line is skipped.

## Rules that must always hold
1. While no more witnesses are dishonest than was stated, any two checkpoints that readers accept
   are equal, or one extends the other.
2. A threshold that's too low to guarantee that is refused, and no workable one is.
3. An honest witness endorses only what extends the last checkpoint that it endorsed.
4. A reader accepts a checkpoint only if enough different witnesses really endorsed that very
   checkpoint, and never gives up an entry that it has accepted.
5. A conflict report shows two histories that really conflict, and names the first entry that
   differs.
6. Nobody honest is accused, whether publisher or witness.
7. An honest publisher's register is accepted once enough of its messages get through.
8. If two checkpoints that conflict ever reach readers or honest witnesses, the same node or
   different ones, the report gives a proof.
9. A checkpoint that a reader refused never stops it from accepting a well endorsed one, and never
   counts as accepted.
10. A reader's receipt is confirmed exactly when that reader accepted a checkpoint with that very
    entry, and a reader who accepted the closing entry has none waiting.
11. If a checkpoint that breaks a receipt ever reaches a reader or an honest witness, the report
    gives a proof.
12. An honest publisher is never said to have broken a receipt, whatever the submissions say, and
    whatever is lost or late.
13. `--excerpt` changes only how entries are printed. The checkpoints that are accepted, the status
    of each receipt, the trace and the exit code are the same as without it.
14. A shortened entry always keeps its whole reference, and never has half a character.
15. When readers are split, the witnesses named are exactly those whom the two named readers'
    listings show endorsing two checkpoints that conflict, one accepted by each reader.
16. With or without `--excerpt`, a proof shows the first place where its two entries differ.

## Other rules
- A threshold that silent witnesses could block is allowed. Let K be the witnesses, less the
  threshold, plus 1. Exactly when K is no more than the stated number of dishonest witnesses, the
  report's second line warns that K silent witnesses would block every checkpoint. `--corrupt` has
  no bearing on that.
- The refusal of an option that's given twice names it. Repeating `--receipts` or `--trace` is
  harmless.
- More dishonest witnesses than was stated can be played. A split between readers exits with 1.
- A witness endorses its latest checkpoint again if asked, and refuses a shorter one.
- A shorter checkpoint isn't a conflict, since it may just be late. So without `--receipts`,
  dropping the last entry leaves no proof.
- A reader refuses a checkpoint that's shorter than the last that it accepted, or conflicts with it,
  however many witnesses endorsed it.
- The publisher signs each checkpoint, so one that a reader refused is still evidence, even with no
  endorsements. A reader remembers the first checkpoint that it's shown, whether it accepts it or
  not, and replaces it only by a longer one that extends it.
- A reader's proof is the checkpoint that it remembered and the first that conflicted with it,
  printed in that order. An honest witness's is the same, with the last that it endorsed in place
  of the remembered one. No later conflict replaces a proof.
- At the end, the readers compare the checkpoints that they remember, and then the honest witnesses
  the last that they endorsed, all with one another and with no loss. The first conflict is
  reported. The closing verdict and the exit code go only by what readers accepted.
- The dishonest witnesses are the last by number, and endorse whatever they're sent. The lagging
  ones are the first by number. One witness can be both.
- The publisher adds one entry in each round, and keeps resending for 10 rounds after the last.
  With heavy loss, or a long lag and some loss, readers may miss part or all of the register.
- `rewrite` and `remove` tamper two rounds after the target is published. `split` does so at once,
  and deceives the even-numbered readers, and every honest witness that the original can spare.
  If it has nobody to show the altered register to, the report calls the publisher honest.
- `omit` gives a receipt for the target, and never publishes it. The other submissions keep their
  references. In every other way, the trace included, it's an honest publisher of that shorter
  register. It's refused without `--receipts`.
- A file of submissions is UTF-8, with one on each line. A byte order mark at its start is ignored,
  and so are spaces, tabs and carriage returns at either end of a line. Lines that are then empty
  are skipped, as are those with only no-break spaces (U+00A0), byte order marks (U+FEFF), spaces
  and tabs. Any other line keeps its no-break spaces. Submission K becomes the entry `SK: TEXT`, and
  `rewrite` and `split` alter it by adding ` (amended)`.
- `--submissions` is refused with `--entries`, or if the file is unreadable, isn't UTF-8, has no
  submissions, or has one with a control character other than a tab. Those are U+0000 to U+001F and
  U+007F to U+009F, so they include a carriage return inside a line. The message names the first
  such line, counting every line. Marks that change the direction of text, and Unicode's line and
  paragraph separators, are allowed and published as they are.
- With `--receipts`, the publisher signs a receipt for each submission's true entry, which takes no
  message. Every version of the register then ends with `Register closed`, which is an entry like
  any other, but has no receipt. `--target` and its default count only submissions.
- Against a checkpoint, a receipt is confirmed if that very entry is in it, in any place. Otherwise
  it's broken if the checkpoint has an entry with the same reference or a higher one, or the closing
  entry. Otherwise it's waiting. Only the `SK` at the start of an entry is its reference.
- Each reader's listing ends with the receipts that are confirmed, broken and waiting, going by the
  last checkpoint that it accepted. Two or more references in a row are written as a range. A broken
  receipt there turns an exit of 0 into 4. A proof alone doesn't.
- With `--receipts`, the report ends with one proof of a broken receipt, or says that nobody holds
  one. It's from the first checkpoint that broke a receipt and reached a reader or an honest
  witness, even one who refused it. It names the lowest such receipt, and the first entry that
  breaks it.
- With `--excerpt N`, a submission whose text has more than N code points is printed as its `SK: `,
  exactly the first N, even if the last is a space, and `...`, all inside any quotation marks. The
  ` (amended)` of an altered one counts as text. The closing entry is printed whole. N is a whole
  number of at least 1, and like every option's number it has to fit in 64 bits, with a sign.
- The excerpts of a proof's two entries are compared without their added full stops. If they're the
  same, or one is the start of the other, that proof prints both whole, however long they are. That
  goes for a conflict and for a broken receipt. A reader's listing is shortened all the same.
- A run of 10,000 entries takes only seconds, even if they're whole letters from a file, with
  receipts. That's fast enough, and README.md gives the limit.
- On 10,000 letters of 2,500 characters, no publisher takes more than three times as long as the
  honest one, whatever the target, with or without receipts.
- No number of witnesses, readers or entries is refused for its size. A run that's refused more
  memory says so, and exits with 102. The system may kill it first.
