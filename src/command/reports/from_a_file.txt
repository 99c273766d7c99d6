Readers require endorsements from 3 of 4 witnesses, which is safe if no more than 1 of them lie.
Publisher: honest
Dishonest witnesses: 4
Lagging witnesses: 1
Messages: 43 sent, 0 lost

Reader 1 accepted 3 checkpoints
  length 1, endorsed by 2, 3, 4
    1. S1: Keep Elm Park whole
  length 2, endorsed by 2, 3, 4
    2. S2: Cadwch Dŷ Croes yn "gyfan"
  length 3, endorsed by 2, 3, 4
    3. S3: Keep Elm Park whole

Nobody holds proof of conflicting histories.

All accepted checkpoints are on one history.
