# Reviews

## 2027-01-07, at 3edd570

I ran the built server on Postgres, mostly as two copies. I tried odd lengths, ids, questions, names and
addresses, strangers and wrong roles, repeats by `idempotency-key`, a clock change for summer time, and
a relay that refuses or stalls some mail. I also tried 650 votes at once, one member's flood, killing a
copy in mid-vote, a list of 10,000, and 25 divisions in which votes, records, new closes and the
publication all raced. I found no lost vote, wrong total or panic, and no bug in correcting a window.

### Bugs
Both are minor, and need unusual text. `\u…` is a JSON escape.

1. **Some spellings of one address aren't taken as the same, so a member gets no code, or is enrolled
   and counted twice.**
   - Input: enrol `I\u0307pek@chamber.example`, which is İpek with its dot encoded separately. Send
     `POST /join/code` with that very text, and with `\u0130pek@chamber.example`. Then enrol the second.
   - Right: each request mails a code, and the second enrolment gets `email_taken`. NOTES.md says so of
     an address "in another case, with its accents encoded another way".
   - Seen: both requests got 202, and no mail was sent. The second enrolment got 201. Each entry then
     joined by the address that the roll shows and voted aye, and the list had 2 ayes, both Ipek.
   - These pairs also got 201 twice, and asking by the second mailed nothing to the first:
     `\u01f0an@chamber.example` and `J\u030can@chamber.example`, `\u0390@x.example` and
     `\u03aa\u0301@x.example`, and `z@οδός.example` and `z@ΟΔΌΣ.example`. The last is arguable, since
     a registry can tell ς from σ.
2. **A curly apostrophe or an invisible character puts a name out of order, for good.**
   - Input: record Oakes, `O\u2019Brien`, Owen, `\u200eAdam` and Zed as ayes, and publish. Phones type
     the first of those characters, and the second comes along unseen with pasted text.
   - Right: Adam first, and O’Brien before Owen, as O'Brien is. README.md promises alphabetical order,
     and makes an exception only of other *letters*.
   - Seen: Oakes, Owen, O’Brien, Zed, Adam. A leading U+FEFF does the same.

### For the owner to decide
README.md or NOTES.md allows each of these. I tried them, and each could hurt someone.

1. **One clerk can change a member's remote vote.** Ann voted no. The clerk gave her entry an address of
   their own, joined, voted aye and put her address back. Her vote then read aye, with no sign of the no.
   The log has both changes of address, and she is mailed a notice and has to join again. Should a new
   address be able to vote in a division that was already open?
2. **One clerk can see the remote votes, and end the window while their side leads.** With one aye in,
   600 seconds was cut to 1. The next member's no got `window_closed`, and the question was published as
   `carried`. The result doesn't show that the window changed. Should a new close have to give notice?
3. **A window that's too short can't be put right once it has closed.** That's the open question in
   NOTES.md, and it covers a slip in the correction too: after the cut to 1 second, going back to 600
   got `window_closed`. So did a vote and an extension that were sent in time, and queued past the close.
4. **People who are enrolled after the close can decide a division.** With 3 seats and a quorum of 4,
   four were enrolled after the close and recorded as ayes, and it was `carried` under `absolute`. The
   ticket settles this for those who become members after the opening. Did it mean after the close too?
5. **What's published may not be the count that the clerk saw.** A record was struck out between the
   two, and 1 aye was published as 0. With the database made to save slowly, the count also left out a
   vote that was accepted just before the close, and a division showed `closed` and then `open` again.
   Should publishing take the figures that the clerk expects?
6. **A dismissed teller's certificate still counts.** Tom made the only record, certified it and was made
   inactive. The result was then published on his certificate alone.
7. **Whoever can write to the database can cast a confirmed member's vote.** One that I inserted by hand
   in the window was published like any other.
