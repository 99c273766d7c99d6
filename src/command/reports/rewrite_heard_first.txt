Readers require endorsements from 2 of 2 witnesses, which is safe if no more than 0 of them lie.
Publisher: publishes entry 2, and then rewrites it
Dishonest witnesses: none
Lagging witnesses: 1
  round 1: witness 2 endorses length 1
  round 2: length 2 is lost on its way to witness 2
  round 3: length 3 is lost on its way to witness 2
  round 4: altered length 3 is lost on its way to witness 2
  round 4: witness 1 endorses altered length 3
  round 4: witness 1's endorsement of altered length 3 is lost
  round 4: reader 1 refuses altered length 3: it has 0 real endorsers
  round 4: witness 1 refuses length 1: it holds a longer one
  round 4: witness 1 refuses length 2: entry 2 differs
  round 5: altered length 3 is lost on its way to witness 2
  round 5: reader 1 refuses altered length 3: it has 0 real endorsers
  round 5: witness 1 refuses length 3: entry 2 differs
  round 5: witness 1 endorses altered length 3
  round 6: altered length 3 is lost on its way to witness 2
  round 6: altered length 3 is lost on its way to reader 1
  round 7: witness 1 endorses altered length 3
  round 7: reader 1 refuses altered length 3: it has 1 real endorser
  round 7: witness 2 endorses altered length 3
  round 7: reader 1 accepts altered length 3
  round 8: altered length 3 is lost on its way to reader 1
  round 9: altered length 3 is lost on its way to reader 1
  round 10: reader 1 already holds altered length 3
  round 11: altered length 3 is lost on its way to reader 1
  round 12: reader 1 already holds altered length 3
  round 13: reader 1 already holds altered length 3
Messages: 29 sent, 10 lost

Reader 1 accepted 1 checkpoint
  length 3, endorsed by 1, 2
    1. S1: Keep Ashford in the North district
    2. S2: Move Birch Vale out of the South district
    3. S3: Keep Cold Harbour in the Central district

Proof of conflicting histories, held by witness 1
  The publisher signed two checkpoints that first differ at entry 2:
    length 3 has "S2: Move Birch Vale out of the South district"
    length 2 has "S2: Keep Birch Vale in the South district"

All accepted checkpoints are on one history.
