Readers require endorsements from 5 of 7 witnesses, which is safe if no more than 2 of them lie.
Publisher: shows different nodes two versions of entry 1
Dishonest witnesses: 6, 7
Lagging witnesses: 1, 2
Messages: 65 sent, 0 lost

Reader 1 accepted 2 checkpoints
  length 1, endorsed by 3, 4, 5, 6, 7
    1. S1: Keep Elm Park whole
  length 2, endorsed by 3, 4, 5, 6, 7
    2. S2: Move the line east,...

Reader 2 accepted 0 checkpoints

Proof of conflicting histories, from comparing reader 1 with reader 2
  The publisher signed two checkpoints that first differ at entry 1:
    length 2 has "S1: Keep Elm Park whole"
    length 2 has "S1: Keep Elm Park whole (amended)"

All accepted checkpoints are on one history.
