Readers require endorsements from 3 of 4 witnesses, which is safe if no more than 1 of them lie.
Publisher: gives a receipt for S2, and never publishes it
Dishonest witnesses: 4
Lagging witnesses: 1
Messages: 69 sent, 0 lost

Reader 1 accepted 4 checkpoints
  length 1, endorsed by 2, 3, 4
    1. S1: Leave Ashford in the North
  length 2, endorsed by 2, 3, 4
    2. S3: Move the line east
  length 3, endorsed by 2, 3, 4
    3. S4: Keep Elm Park whole
  length 4, endorsed by 2, 3, 4
    4. Register closed
  Receipts confirmed: S1, S3 to S4
  Receipts broken: S2
  Receipts waiting: none

Reader 2 accepted 4 checkpoints
  length 1, endorsed by 2, 3, 4
    1. S1: Leave Ashford in the North
  length 2, endorsed by 2, 3, 4
    2. S3: Move the line east
  length 3, endorsed by 2, 3, 4
    3. S4: Keep Elm Park whole
  length 4, endorsed by 2, 3, 4
    4. Register closed
  Receipts confirmed: S1, S3 to S4
  Receipts broken: S2
  Receipts waiting: none

Nobody holds proof of conflicting histories.

All accepted checkpoints are on one history.

Proof of a broken receipt
  The publisher signed a receipt for "S2: Keep Elm Park whole"
  and a checkpoint whose entry 2 is "S3: Move the line east"
