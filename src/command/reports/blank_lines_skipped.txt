Readers require endorsements from 1 of 1 witnesses, which is safe if no more than 0 of them lie.
Publisher: honest
Dishonest witnesses: none
Lagging witnesses: none
Messages: 25 sent, 0 lost

Reader 1 accepted 4 checkpoints
  length 1, endorsed by 1
    1. S1: Keep Ashford whole
  length 2, endorsed by 1
    2. S2: Move the line east
  length 3, endorsed by 1
    3. S3:  Leave ward 5 alone 
  length 4, endorsed by 1
    4. Register closed
  Receipts confirmed: S1 to S3
  Receipts broken: none
  Receipts waiting: none

Nobody holds proof of conflicting histories.

All accepted checkpoints are on one history.

Nobody holds proof of a broken receipt.
