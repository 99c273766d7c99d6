Readers require endorsements from 1 of 1 witnesses, which is safe if no more than 0 of them lie.
Publisher: honest
Dishonest witnesses: none
Lagging witnesses: none
Messages: 48 sent, 38 lost

Reader 1 accepted 0 checkpoints
  Receipts confirmed: none
  Receipts broken: none
  Receipts waiting: S1 to S4

Reader 2 accepted 1 checkpoint
  length 2, endorsed by 1
    1. S1: Register closed
    2. S2: S9: Move the line east
  Receipts confirmed: S1 to S2
  Receipts broken: none
  Receipts waiting: S3 to S4

Nobody holds proof of conflicting histories.

All accepted checkpoints are on one history.

Nobody holds proof of a broken receipt.
