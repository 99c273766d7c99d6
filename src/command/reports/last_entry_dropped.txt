Readers require endorsements from 3 of 4 witnesses, which is safe if no more than 1 of them lie.
Publisher: publishes entry 2, and then removes it
Dishonest witnesses: 4
Lagging witnesses: 1
Messages: 90 sent, 0 lost

Reader 1 accepted 2 checkpoints
  length 1, endorsed by 2, 3, 4
    1. S1: Keep Ashford in the North district
  length 2, endorsed by 2, 3, 4
    2. S2: Keep Birch Vale in the South district

Reader 2 accepted 2 checkpoints
  length 1, endorsed by 2, 3, 4
    1. S1: Keep Ashford in the North district
  length 2, endorsed by 2, 3, 4
    2. S2: Keep Birch Vale in the South district

Nobody holds proof of conflicting histories.

All accepted checkpoints are on one history.
