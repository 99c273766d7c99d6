Readers require endorsements from 2 of 2 witnesses, which is safe if no more than 0 of them lie.
Publisher: honest, since a split would have nobody to deceive
Dishonest witnesses: none
Lagging witnesses: none
Messages: 21 sent, 0 lost

Reader 1 accepted 2 checkpoints
  length 1, endorsed by 1, 2
    1. S1: Keep Ashford in the North district
  length 2, endorsed by 1, 2
    2. S2: Keep Birch Vale in the South district

Nobody holds proof of conflicting histories.

All accepted checkpoints are on one history.
