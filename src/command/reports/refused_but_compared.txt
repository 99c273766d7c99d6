Readers require endorsements from 3 of 3 witnesses, which is safe if no more than 1 of them lie.
Warning: 1 silent witness would block every checkpoint.
Publisher: shows different nodes two versions of entry 1
Dishonest witnesses: 3
Lagging witnesses: 1
Messages: 39 sent, 3 lost

Reader 1 accepted 1 checkpoint
  length 2, endorsed by 1, 2, 3
    1. S1: Keep Ashford in the North district
    2. S2: Keep Birch Vale in the South district

Reader 2 accepted 0 checkpoints

Proof of conflicting histories, from comparing reader 1 with reader 2
  The publisher signed two checkpoints that first differ at entry 1:
    length 2 has "S1: Keep Ashford in the North district"
    length 2 has "S1: Move Ashford out of the North district"

All accepted checkpoints are on one history.
