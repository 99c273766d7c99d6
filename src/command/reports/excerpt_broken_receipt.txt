Readers require endorsements from 1 of 1 witnesses, which is safe if no more than 0 of them lie.
Publisher: gives a receipt for S3, and never publishes it
Dishonest witnesses: none
Lagging witnesses: none
  round 1: witness 1 endorses length 1
  round 1: reader 1 accepts length 1
  round 2: reader 1 already holds length 1
  round 2: witness 1 endorses length 2
  round 2: reader 1 accepts length 2
  round 3: reader 1 already holds length 2
  round 3: witness 1 endorses length 3
  round 4: reader 1 accepts length 3
  round 4: reader 1 already holds length 3
  round 5: reader 1 already holds length 3
  round 6: reader 1 already holds length 3
  round 7: reader 1 already holds length 3
  round 8: reader 1 already holds length 3
  round 9: reader 1 already holds length 3
  round 10: reader 1 already holds length 3
  round 11: reader 1 already holds length 3
  round 12: reader 1 already holds length 3
  round 13: reader 1 already holds length 3
Messages: 21 sent, 0 lost

Reader 1 accepted 3 checkpoints
  length 1, endorsed by 1
    1. S1: Keep...
  length 2, endorsed by 1
    2. S2: No
  length 3, endorsed by 1
    3. Register closed
  Receipts confirmed: S1 to S2
  Receipts broken: S3
  Receipts waiting: none

Nobody holds proof of conflicting histories.

All accepted checkpoints are on one history.

Proof of a broken receipt
  The publisher signed a receipt for "S3: Move..."
  and a checkpoint whose entry 3 is "Register closed"
