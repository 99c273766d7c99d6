Readers require endorsements from 2 of 3 witnesses, which is safe if no more than 0 of them lie.
Publisher: publishes entry 2, and then removes it
Dishonest witnesses: none
Lagging witnesses: none
Messages: 71 sent, 0 lost

Reader 1 accepted 3 checkpoints
  length 1, endorsed by 2, 3
    1. S1: Keep Ashford in...
  length 2, endorsed by 2, 3
    2. S2: Keep Elm Park w...
  length 3, endorsed by 1, 2
    3. S3: Move the line e...
  Receipts confirmed: S1 to S3
  Receipts broken: none
  Receipts waiting: S4

Proof of conflicting histories, held by witness 1
  The publisher signed two checkpoints that first differ at entry 2:
    length 3 has "S2: Keep Elm Park w..."
    length 3 has "S3: Move the line e..."

Proof of conflicting histories, held by witness 2
  The publisher signed two checkpoints that first differ at entry 2:
    length 3 has "S2: Keep Elm Park w..."
    length 3 has "S3: Move the line e..."

Proof of conflicting histories, held by witness 3
  The publisher signed two checkpoints that first differ at entry 2:
    length 3 has "S2: Keep Elm Park w..."
    length 3 has "S3: Move the line e..."

Proof of conflicting histories, held by reader 1
  The publisher signed two checkpoints that first differ at entry 2:
    length 3 has "S2: Keep Elm Park w..."
    length 3 has "S3: Move the line e..."

All accepted checkpoints are on one history.

Proof of a broken receipt
  The publisher signed a receipt for "S2: Keep Elm Park w..."
  and a checkpoint whose entry 2 is "S3: Move the line e..."
