Readers require endorsements from 6 of 7 witnesses, which is safe if no more than 2 of them lie.
Warning: 2 silent witnesses would block every checkpoint.
Publisher: honest
Dishonest witnesses: 6, 7
Lagging witnesses: 1, 2
Messages: 53 sent, 0 lost

Reader 1 accepted 2 checkpoints
  length 1, endorsed by 2, 3, 4, 5, 6, 7
    1. S1: Keep Ashford in the North district
  length 2, endorsed by 1, 3, 4, 5, 6, 7
    2. S2: Keep Birch Vale in the South district

Reader 2 accepted 2 checkpoints
  length 1, endorsed by 2, 3, 4, 5, 6, 7
    1. S1: Keep Ashford in the North district
  length 2, endorsed by 1, 3, 4, 5, 6, 7
    2. S2: Keep Birch Vale in the South district

Nobody holds proof of conflicting histories.

All accepted checkpoints are on one history.
