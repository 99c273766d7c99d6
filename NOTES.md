# Notes

## Open questions
- **Should a threshold be refused if the dishonest witnesses could block it by keeping silent?**
  SPEC.md refuses only those that are too low. So it's allowed, up to the number of witnesses.
- **What should happen if more witnesses are dishonest than was stated?** SPEC.md promises nothing
  there. The command can play it, and then reports any conflict between readers.

## Rules that must always hold
1. While no more witnesses are dishonest than was stated, any two checkpoints that readers accept
   are equal, or one extends the other.
2. A threshold that's too low to guarantee that is refused, and no workable one is.
3. An honest witness endorses only what extends the last checkpoint that it endorsed.
4. A reader accepts a checkpoint only if enough different witnesses really endorsed that very
   checkpoint, and never gives up an entry that it has accepted.
5. A conflict report shows two histories that really conflict, and names the first entry that
   differs.
6. Nobody honest is accused, whether publisher or witness.
7. An honest publisher's register is accepted once enough of its messages get through.

## Other rules
- A witness endorses its latest checkpoint again if asked, and refuses a shorter one. A shorter one
  isn't proof of anything, since it may just be late. So dropping the last entry leaves no proof.
- A reader refuses a shorter or conflicting checkpoint, however many witnesses endorsed it.
- The publisher signs each checkpoint, so two that conflict are proof even with no endorsements.
- Each node reports only the first conflict that it's shown. At the end, the readers and the honest
  witnesses compare their latest checkpoints, with no loss, and the first conflict is reported.
- The dishonest witnesses are the last by number, and endorse whatever they're sent. The lagging
  ones are the first by number. One witness can be both.
- The publisher adds one made-up submission in each round, and keeps resending for 10 rounds after
  the last. With heavy loss, readers may end up without the whole register.
- `rewrite` and `remove` tamper two rounds after the target is published. `split` does so at once,
  and deceives the even-numbered readers, and every honest witness that the original can spare.
  If it has nobody to show the altered register to, the report calls the publisher honest.
- SPEC.md sets no limit on witnesses, readers or entries. A run that outgrows memory says so, and
  exits with 102.
