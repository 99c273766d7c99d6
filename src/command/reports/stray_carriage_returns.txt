Readers require endorsements from 1 of 1 witnesses, which is safe if no more than 0 of them lie.
Publisher: honest
Dishonest witnesses: none
Lagging witnesses: none
Messages: 21 sent, 0 lost

Reader 1 accepted 3 checkpoints
  length 1, endorsed by 1
    1. S1: Keep Ashford whole
  length 2, endorsed by 1
    2. S2: ​
  length 3, endorsed by 1
    3. S3: Move the line east

Nobody holds proof of conflicting histories.

All accepted checkpoints are on one history.
