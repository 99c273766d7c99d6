Readers require endorsements from 3 of 4 witnesses, which is safe if no more than 1 of them lie.
Publisher: publishes entry 2, and then removes it
Dishonest witnesses: 4
Lagging witnesses: 1
Messages: 71 sent, 0 lost

Reader 1 accepted 3 checkpoints
  length 1, endorsed by 2, 3, 4
    1. S1: Keep Ashford in the North district
  length 2, endorsed by 2, 3, 4
    2. S2: Keep Birch Vale in the South district
  length 3, endorsed by 2, 3, 4
    3. Register closed
  Receipts confirmed: S1 to S2
  Receipts broken: none
  Receipts waiting: none

Proof of conflicting histories, held by witness 3
  The publisher signed two checkpoints that first differ at entry 2:
    length 3 has "S2: Keep Birch Vale in the South district"
    length 2 has "Register closed"

Proof of conflicting histories, held by witness 2
  The publisher signed two checkpoints that first differ at entry 2:
    length 3 has "S2: Keep Birch Vale in the South district"
    length 2 has "Register closed"

Proof of conflicting histories, held by reader 1
  The publisher signed two checkpoints that first differ at entry 2:
    length 3 has "S2: Keep Birch Vale in the South district"
    length 2 has "Register closed"

Proof of conflicting histories, held by witness 1
  The publisher signed two checkpoints that first differ at entry 2:
    length 3 has "S2: Keep Birch Vale in the South district"
    length 2 has "Register closed"

All accepted checkpoints are on one history.

Proof of a broken receipt
  The publisher signed a receipt for "S2: Keep Birch Vale in the South district"
  and a checkpoint whose entry 2 is "Register closed"
