# Notes

## Open questions
- **May tellers record after the window has closed?** The spec closes the window only to remote
  votes. For now tellers may record and correct until the clerk publishes, since the lobbies can
  take longer to clear than the window lasts.
- **May a member change a remote vote?** For now they may while the window is open, and the last
  one counts.
- **Are tellers members?** For now each person has one role, and only members are counted. A member
  who also acts as a teller needs a second entry on the roll, with another address.
- **Does a result say whether the question was carried?** The spec gives no quorum, majority or
  casting vote. For now a result is the three totals and the list, and the chair declares the rest.

## Rules that must always hold
1. Nobody is on a division list twice, and nobody who voted is left off it.
2. Each side's total is the number of names listed under it.
3. A member whom the tellers recorded counts with that vote, whatever they cast remotely, and
   whenever they cast it.
4. No remote vote is accepted from a member whose address isn't confirmed, and nobody casts or
   changes a remote vote for someone else.
5. No remote vote is accepted after the window has closed, and no result is published before then.
6. A published result never changes.
