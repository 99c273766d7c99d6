Readers require endorsements from 5 of 7 witnesses, which is safe if no more than 2 of them lie.
Publisher: gives a receipt for S2, and never publishes it
Dishonest witnesses: 6, 7
Lagging witnesses: 1, 2
Messages: 91 sent, 91 lost

Reader 1 accepted 0 checkpoints
  Receipts confirmed: none
  Receipts broken: none
  Receipts waiting: S1 to S3

Reader 2 accepted 0 checkpoints
  Receipts confirmed: none
  Receipts broken: none
  Receipts waiting: S1 to S3

Nobody holds proof of conflicting histories.

All accepted checkpoints are on one history.

Nobody holds proof of a broken receipt.
