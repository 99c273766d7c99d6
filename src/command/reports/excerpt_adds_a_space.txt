Readers require endorsements from 3 of 4 witnesses, which is safe if no more than 1 of them lie.
Publisher: shows different nodes two versions of entry 1
Dishonest witnesses: 3, 4
Lagging witnesses: 1
Messages: 72 sent, 0 lost

Reader 1 accepted 3 checkpoints
  length 1, endorsed by 2, 3, 4
    1. S1: Keep Elm Park whole
  length 2, endorsed by 2, 3, 4
    2. S2: Move the line east, ...
  length 3, endorsed by 2, 3, 4
    3. Register closed
  Receipts confirmed: S1 to S2
  Receipts broken: none
  Receipts waiting: none

Reader 2 accepted 2 checkpoints
  length 2, endorsed by 1, 3, 4
    1. S1: Keep Elm Park whole ...
    2. S2: Move the line east, ...
  length 3, endorsed by 1, 3, 4
    3. Register closed
  Receipts confirmed: S2
  Receipts broken: S1
  Receipts waiting: none

Proof of conflicting histories, from comparing reader 1 with reader 2
  The publisher signed two checkpoints that first differ at entry 1:
    length 3 has "S1: Keep Elm Park whole"
    length 3 has "S1: Keep Elm Park whole (amended)"

READERS 1 AND 2 ACCEPTED CONFLICTING HISTORIES
  The publisher signed two checkpoints that first differ at entry 1:
    length 3 has "S1: Keep Elm Park whole"
    length 3 has "S1: Keep Elm Park whole (amended)"
  More witnesses are dishonest than was stated. At least these endorsed both histories: 3, 4

Proof of a broken receipt
  The publisher signed a receipt for "S1: Keep Elm Park whole"
  and a checkpoint whose entry 1 is "S1: Keep Elm Park whole (amended)"
