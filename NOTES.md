# Notes

## Rules that must always hold
1. While no more witnesses are dishonest than was stated, any two checkpoints that readers accept
   are equal, or one extends the other.
2. A threshold that's too low to guarantee that is refused, and no workable one is.
3. An honest witness endorses only what extends the last checkpoint that it endorsed.
4. A reader accepts a checkpoint only if enough different witnesses really endorsed that very
   checkpoint, and never gives up an entry that it has accepted. A checkpoint that it refused never
   counts as accepted, and never stops it from accepting a well endorsed one.
5. An honest publisher's register is accepted once enough of its messages get through.
6. The report gives a proof if two checkpoints that conflict ever reach readers or honest witnesses,
   the same node or different ones. It also gives one if a checkpoint that breaks a receipt does.
7. A proof of a conflict shows two histories that really conflict, and names the first entry that
   differs. With or without `--excerpt`, every proof shows the first place where its two entries
   differ.
8. Nobody honest, whether publisher or witness, is accused of a conflict or of a broken receipt,
   whatever the submissions say, and whatever is lost or late.
9. When readers are split, the witnesses named are exactly those whom the two named readers'
   listings show endorsing two checkpoints that conflict, one accepted by each reader.
10. A reader's receipt is confirmed exactly when that reader accepted a checkpoint with that very
    entry, and a reader who accepted the closing entry has none waiting.
11. `--excerpt` changes only how entries are printed, and not what's accepted, a receipt's status,
    the trace or the exit code. A shortened entry keeps its whole reference, and never has half a
    character.

## Other rules

### Options and limits
- The warning about silent witnesses is the report's second line. Let K be the witnesses, less the
  threshold, plus 1. Exactly when K is no more than the stated number of dishonest witnesses, it
  says that K silent witnesses would block every checkpoint. `--corrupt` has no bearing on that.
- The refusal of an option that's given twice names it. Repeating `--receipts` or `--trace` is
  harmless.
- Every option's number has to fit in 64 bits, with a sign. No number of witnesses, readers or
  entries is refused for the memory that it needs. A run that's refused more memory says so, unless
  the system kills it first.
- A run of 10,000 entries takes only seconds, even with letters of 2,500 characters. On those, no
  publisher takes more than three times as long as the honest one, whatever the target, with or
  without receipts.

### Witnesses and readers
- The dishonest witnesses are the last by number, and endorse whatever they're sent. The lagging
  ones are the first by number. One witness can be both.
- A proof that a node holds prints the node's own evidence first, and then the checkpoint that
  conflicted with it.
- The comparison at the end loses no messages, and reports the first conflict that it finds.

### The publisher
- It adds one entry in each round, and keeps resending for 10 rounds after the last.
- `rewrite` and `remove` tamper two rounds after the target is published. `split` does so at once,
  and deceives the even-numbered readers, and every honest witness that the true register can spare.
  If it has nobody to show the altered register to, the report calls the publisher honest.
- `omit` leaves the other submissions their references. In every other way, the trace included, it's
  an honest publisher of the shorter register. It's refused without `--receipts`.

### The file of submissions
- A byte order mark at the file's start is ignored, and so are spaces, tabs and carriage returns at
  either end of a line. So a line that looks blank is skipped even if it has a stray carriage return
  at either end, as with an ending of CR CR LF. Any other line keeps its no-break spaces.
- `--submissions` is refused with `--entries`, or if the file is unreadable, isn't UTF-8 or has no
  submissions.
- The control characters are U+0000 to U+001F and U+007F to U+009F, so they include a carriage
  return inside a line, but not Unicode's line and paragraph separators, or the marks that change
  the direction of text. The refusal names the first line that has one, counting every line.

### Receipts
- A receipt is for the submission's true entry, and takes no message. `Register closed` ends every
  version of the register, and is an entry like any other, but has no receipt. `--target` and its
  default count only submissions.
- A receipt's very entry confirms it in any place in a checkpoint. Only the `SK` at the start of an
  entry is its reference.
- Two or more references in a row are listed as a range.
- The report ends with one proof of a broken receipt, or says that nobody holds one.

### Excerpts
- N is a whole number of at least 1. An excerpt has exactly N code points even if the last is a
  space, and its `...` goes inside any quotation marks. The ` (amended)` of an altered submission
  counts as text.
- A reader's listing is shortened even where a proof has to print the same entry whole.
