Readers require endorsements from 5 of 7 witnesses, which is safe if no more than 2 of them lie.
Publisher: shows different nodes two versions of entry 2
Dishonest witnesses: 5 to 7
Lagging witnesses: 1, 2
Messages: 90 sent, 8 lost

Reader 1 accepted 2 checkpoints
  length 1, endorsed by 1, 2, 4, 5, 6
    1. S1: K...
  length 3, endorsed by 3, 4, 5, 6, 7
    2. S2: K...
    3. S3: K...

Reader 2 accepted 2 checkpoints
  length 1, endorsed by 1, 2, 4, 5, 6
    1. S1: K...
  length 3, endorsed by 1, 2, 5, 6, 7
    2. S2: M...
    3. S3: K...

Proof of conflicting histories, from comparing reader 1 with reader 2
  The publisher signed two checkpoints that first differ at entry 2:
    length 3 has "S2: K..."
    length 3 has "S2: M..."

READERS 1 AND 2 ACCEPTED CONFLICTING HISTORIES
  The publisher signed two checkpoints that first differ at entry 2:
    length 3 has "S2: K..."
    length 3 has "S2: M..."
  More witnesses are dishonest than was stated. At least these endorsed both histories: 5, 6, 7
