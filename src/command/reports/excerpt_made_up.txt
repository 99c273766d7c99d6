Readers require endorsements from 5 of 7 witnesses, which is safe if no more than 2 of them lie.
Publisher: shows different nodes two versions of entry 3
Dishonest witnesses: 6, 7
Lagging witnesses: 1, 2
Messages: 134 sent, 11 lost

Reader 1 accepted 4 checkpoints
  length 1, endorsed by 1, 2, 4, 5, 6
    1. S1: Keep Ashf...
  length 3, endorsed by 3, 4, 5, 6, 7
    2. S2: Keep Birc...
    3. S3: Keep Cold...
  length 5, endorsed by 3, 4, 5, 6, 7
    4. S4: Keep Dunm...
    5. S5: Keep Elm ...
  length 6, endorsed by 3, 4, 5, 6, 7
    6. S6: Keep Ashf...

Reader 2 accepted 1 checkpoint
  length 1, endorsed by 1, 2, 4, 5, 6
    1. S1: Keep Ashf...

Proof of conflicting histories, from comparing reader 1 with reader 2
  The publisher signed two checkpoints that first differ at entry 3:
    length 6 has "S3: Keep Cold..."
    length 6 has "S3: Move Cold..."

All accepted checkpoints are on one history.
