Readers require endorsements from 7 of 7 witnesses, which is safe if no more than 2 of them lie.
Warning: 1 silent witness would block every checkpoint.
Publisher: shows different nodes two versions of entry 3
Dishonest witnesses: 6, 7
Lagging witnesses: 1, 2
Messages: 121 sent, 10 lost

Reader 1 accepted 1 checkpoint
  length 6, endorsed by 1, 2, 3, 4, 5, 6, 7
    1. S1: Keep Ashford in the North district
    2. S2: Keep Birch Vale in the South district
    3. S3: Keep Cold Harbour in the Central district
    4. S4: Keep Dunmore in the North district
    5. S5: Keep Elm Park in the South district
    6. S6: Keep Ashford in the Central district

Reader 2 accepted 0 checkpoints

Proof of conflicting histories, from comparing reader 1 with reader 2
  The publisher signed two checkpoints that first differ at entry 3:
    length 6 has "S3: Keep Cold Harbour in the Central district"
    length 6 has "S3: Move Cold Harbour out of the Central district"

All accepted checkpoints are on one history.
