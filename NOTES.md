# Notes

## Open questions
- **Should a threshold be refused if the dishonest witnesses could block it by keeping silent?**
  SPEC.md refuses only those that are too low. So it's allowed, up to the number of witnesses.
- **What should happen if more witnesses are dishonest than was stated?** SPEC.md promises nothing
  there. The command can play it, and then reports any conflict between readers.

## Rules that must always hold
1. While no more witnesses are dishonest than was stated, any two checkpoints that readers accept
   are equal, or one extends the other.
2. A threshold that's too low to guarantee that is refused, and no workable one is.
3. An honest witness endorses only what extends the last checkpoint that it endorsed.
4. A reader accepts a checkpoint only if enough different witnesses really endorsed that very
   checkpoint, and never gives up an entry that it has accepted.
5. A conflict report shows two histories that really conflict, and names the first entry that
   differs.
6. Nobody honest is accused, whether publisher or witness.
7. An honest publisher's register is accepted once enough of its messages get through.
