Readers require endorsements from 3 of 4 witnesses, which is safe if no more than 1 of them lie.
Publisher: shows different nodes two versions of entry 1
Dishonest witnesses: 3, 4
Lagging witnesses: 1
Messages: 91 sent, 48 lost

Reader 1 accepted 0 checkpoints

Reader 2 accepted 0 checkpoints

Reader 3 accepted 1 checkpoint
  length 2, endorsed by 2, 3, 4
    1. S1: Keep Ashford in the North district
    2. S2: Keep Birch Vale in the South district

Reader 4 accepted 1 checkpoint
  length 2, endorsed by 1, 3, 4
    1. S1: Move Ashford out of the North district
    2. S2: Keep Birch Vale in the South district

Proof of conflicting histories, from comparing reader 2 with reader 3
  The publisher signed two checkpoints that first differ at entry 1:
    length 2 has "S1: Move Ashford out of the North district"
    length 2 has "S1: Keep Ashford in the North district"

READERS 3 AND 4 ACCEPTED CONFLICTING HISTORIES
  The publisher signed two checkpoints that first differ at entry 1:
    length 2 has "S1: Keep Ashford in the North district"
    length 2 has "S1: Move Ashford out of the North district"
  More witnesses are dishonest than was stated. At least these endorsed both histories: 3, 4
