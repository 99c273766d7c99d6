Readers require endorsements from 1 of 1 witnesses, which is safe if no more than 0 of them lie.
Publisher: publishes entry 1, and then rewrites it
Dishonest witnesses: none
Lagging witnesses: 1
Messages: 23 sent, 12 lost

Reader 1 accepted 1 checkpoint
  length 1, endorsed by 1
    1. S1: Keep Ashford in the North district

Proof of conflicting histories, held by reader 1
  The publisher signed two checkpoints that first differ at entry 1:
    length 1 has "S1: Move Ashford out of the North district"
    length 1 has "S1: Keep Ashford in the North district"

Proof of conflicting histories, held by witness 1
  The publisher signed two checkpoints that first differ at entry 1:
    length 1 has "S1: Keep Ashford in the North district"
    length 1 has "S1: Move Ashford out of the North district"

Proof of conflicting histories, from comparing reader 1 with witness 1
  The publisher signed two checkpoints that first differ at entry 1:
    length 1 has "S1: Move Ashford out of the North district"
    length 1 has "S1: Keep Ashford in the North district"

All accepted checkpoints are on one history.
