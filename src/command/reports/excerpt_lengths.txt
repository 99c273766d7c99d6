Readers require endorsements from 1 of 1 witnesses, which is safe if no more than 0 of them lie.
Publisher: honest
Dishonest witnesses: none
Lagging witnesses: none
Messages: 29 sent, 0 lost

Reader 1 accepted 5 checkpoints
  length 1, endorsed by 1
    1. S1: No change
  length 2, endorsed by 1
    2. S2: Keep Elm Par...
  length 3, endorsed by 1
    3. S3: Keep Ashford
  length 4, endorsed by 1
    4. S4: Keep Ashford...
  length 5, endorsed by 1
    5. S5: Please move ...

Nobody holds proof of conflicting histories.

All accepted checkpoints are on one history.
