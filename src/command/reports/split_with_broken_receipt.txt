Readers require endorsements from 3 of 4 witnesses, which is safe if no more than 1 of them lie.
Publisher: shows different nodes two versions of entry 2
Dishonest witnesses: 3, 4
Lagging witnesses: 1
Messages: 83 sent, 0 lost

Reader 1 accepted 4 checkpoints
  length 1, endorsed by 2, 3, 4
    1. S1: Keep Elm Park whole
  length 2, endorsed by 2, 3, 4
    2. S2: Keep Elm Park whole
  length 3, endorsed by 2, 3, 4
    3. S3: Move the line east
  length 4, endorsed by 2, 3, 4
    4. Register closed
  Receipts confirmed: S1 to S3
  Receipts broken: none
  Receipts waiting: none

Reader 2 accepted 4 checkpoints
  length 1, endorsed by 2, 3, 4
    1. S1: Keep Elm Park whole
  length 2, endorsed by 1, 3, 4
    2. S2: Keep Elm Park whole (amended)
  length 3, endorsed by 1, 3, 4
    3. S3: Move the line east
  length 4, endorsed by 1, 3, 4
    4. Register closed
  Receipts confirmed: S1, S3
  Receipts broken: S2
  Receipts waiting: none

Proof of conflicting histories, from comparing reader 1 with reader 2
  The publisher signed two checkpoints that first differ at entry 2:
    length 4 has "S2: Keep Elm Park whole"
    length 4 has "S2: Keep Elm Park whole (amended)"

READERS 1 AND 2 ACCEPTED CONFLICTING HISTORIES
  The publisher signed two checkpoints that first differ at entry 2:
    length 4 has "S2: Keep Elm Park whole"
    length 4 has "S2: Keep Elm Park whole (amended)"
  More witnesses are dishonest than was stated. At least these endorsed both histories: 3, 4

Proof of a broken receipt
  The publisher signed a receipt for "S2: Keep Elm Park whole"
  and a checkpoint whose entry 2 is "S2: Keep Elm Park whole (amended)"
