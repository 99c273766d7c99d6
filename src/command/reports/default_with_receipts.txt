Readers require endorsements from 5 of 7 witnesses, which is safe if no more than 2 of them lie.
Publisher: shows different nodes two versions of entry 3
Dishonest witnesses: 6, 7
Lagging witnesses: 1, 2
Messages: 152 sent, 12 lost

Reader 1 accepted 5 checkpoints
  length 1, endorsed by 1, 2, 4, 5, 6
    1. S1: Keep Ashford in the North district
  length 3, endorsed by 3, 4, 5, 6, 7
    2. S2: Keep Birch Vale in the South district
    3. S3: Keep Cold Harbour in the Central district
  length 5, endorsed by 3, 4, 5, 6, 7
    4. S4: Keep Dunmore in the North district
    5. S5: Keep Elm Park in the South district
  length 6, endorsed by 3, 4, 5, 6, 7
    6. S6: Keep Ashford in the Central district
  length 7, endorsed by 3, 4, 5, 6, 7
    7. Register closed
  Receipts confirmed: S1 to S6
  Receipts broken: none
  Receipts waiting: none

Reader 2 accepted 1 checkpoint
  length 1, endorsed by 1, 2, 4, 5, 6
    1. S1: Keep Ashford in the North district
  Receipts confirmed: S1
  Receipts broken: none
  Receipts waiting: S2 to S6

Proof of conflicting histories, from comparing reader 1 with reader 2
  The publisher signed two checkpoints that first differ at entry 3:
    length 7 has "S3: Keep Cold Harbour in the Central district"
    length 7 has "S3: Move Cold Harbour out of the Central district"

All accepted checkpoints are on one history.

Proof of a broken receipt
  The publisher signed a receipt for "S3: Keep Cold Harbour in the Central district"
  and a checkpoint whose entry 3 is "S3: Move Cold Harbour out of the Central district"
