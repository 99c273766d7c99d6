Readers require endorsements from 3 of 4 witnesses, which is safe if no more than 1 of them lie.
Publisher: gives a receipt for S3, and never publishes it
Dishonest witnesses: 4
Lagging witnesses: 1
Messages: 43 sent, 0 lost

Reader 1 accepted 3 checkpoints
  length 1, endorsed by 2, 3, 4
    1. S1: Keep Ashford in the North district
  length 2, endorsed by 2, 3, 4
    2. S2: Keep Birch Vale in the South district
  length 3, endorsed by 2, 3, 4
    3. Register closed
  Receipts confirmed: S1 to S2
  Receipts broken: S3
  Receipts waiting: none

Nobody holds proof of conflicting histories.

All accepted checkpoints are on one history.

Proof of a broken receipt
  The publisher signed a receipt for "S3: Keep Cold Harbour in the Central district"
  and a checkpoint whose entry 3 is "Register closed"
