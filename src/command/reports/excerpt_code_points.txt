Readers require endorsements from 1 of 1 witnesses, which is safe if no more than 0 of them lie.
Publisher: honest
Dishonest witnesses: none
Lagging witnesses: none
Messages: 37 sent, 0 lost

Reader 1 accepted 7 checkpoints
  length 1, endorsed by 1
    1. S1: Cadwch Dŷ...
  length 2, endorsed by 1
    2. S2: Thanks! 🙏...
  length 3, endorsed by 1
    3. S3: Re: ward ...
  length 4, endorsed by 1
    4. S4: Dŷ Croes!
  length 5, endorsed by 1
    5. S5: S9: Keep ...
  length 6, endorsed by 1
    6. S6: Register ...
  length 7, endorsed by 1
    7. Register closed
  Receipts confirmed: S1 to S6
  Receipts broken: none
  Receipts waiting: none

Nobody holds proof of conflicting histories.

All accepted checkpoints are on one history.

Nobody holds proof of a broken receipt.
