Readers require endorsements from 3 of 3 witnesses, which is safe if no more than 1 of them lie.
Warning: 1 silent witness would block every checkpoint.
Publisher: honest
Dishonest witnesses: 3
Lagging witnesses: none
Messages: 25 sent, 0 lost

Reader 1 accepted 2 checkpoints
  length 1, endorsed by 1, 2, 3
    1. S1: Keep Ashford in the North district
  length 2, endorsed by 1, 2, 3
    2. S2: Keep Birch Vale in the South district

Nobody holds proof of conflicting histories.

All accepted checkpoints are on one history.
