# Reviews

## 2027-01-07, at 3edd570

I ran the built server on Postgres, mostly as two copies. I tried odd lengths, ids, questions, names and
addresses, strangers and wrong roles, repeats by `idempotency-key`, a clock change for summer time, and
a relay that refuses or stalls some mail. I also tried 650 votes at once, one member's flood, killing a
copy in mid-vote, a list of 10,000, and 25 divisions in which votes, records, new closes and the
publication all raced. I found no lost vote, wrong total or panic, and no bug in correcting a window.

### Bugs
Both are minor, and need unusual text. `\u…` is a JSON escape.

1. **Some spellings of one address aren't taken as the same, so a member gets no code, or is enrolled
   and counted twice.**
   - Input: enrol `I\u0307pek@chamber.example`, which is İpek with its dot encoded separately. Send
     `POST /join/code` with that very text, and with `\u0130pek@chamber.example`. Then enrol the second.
   - Right: each request mails a code, and the second enrolment gets `email_taken`. NOTES.md says so of
     an address "in another case, with its accents encoded another way".
   - Seen: both requests got 202, and no mail was sent. The second enrolment got 201. Each entry then
     joined by the address that the roll shows and voted aye, and the list had 2 ayes, both Ipek.
   - These pairs also got 201 twice, and asking by the second mailed nothing to the first:
     `\u01f0an@chamber.example` and `J\u030can@chamber.example`, `\u0390@x.example` and
     `\u03aa\u0301@x.example`, and `z@οδός.example` and `z@ΟΔΌΣ.example`. The last is arguable, since
     a registry can tell ς from σ.
2. **A curly apostrophe or an invisible character puts a name out of order, for good.**
   - Input: record Oakes, `O\u2019Brien`, Owen, `\u200eAdam` and Zed as ayes, and publish. Phones type
     the first of those characters, and the second comes along unseen with pasted text.
   - Right: Adam first, and O’Brien before Owen, as O'Brien is. README.md promises alphabetical order,
     and makes an exception only of other *letters*.
   - Seen: Oakes, Owen, O’Brien, Zed, Adam. A leading U+FEFF does the same.

### For the owner to decide
README.md or NOTES.md allows each of these. I tried them, and each could hurt someone.

1. **One clerk can change a member's remote vote.** Ann voted no. The clerk gave her entry an address of
   their own, joined, voted aye and put her address back. Her vote then read aye, with no sign of the no.
   The log has both changes of address, and she is mailed a notice and has to join again. Should a new
   address be able to vote in a division that was already open?
2. **One clerk can see the remote votes, and end the window while their side leads.** With one aye in,
   600 seconds was cut to 1. The next member's no got `window_closed`, and the question was published as
   `carried`. The result doesn't show that the window changed. Should a new close have to give notice?
3. **A window that's too short can't be put right once it has closed.** That's the open question in
   NOTES.md, and it covers a slip in the correction too: after the cut to 1 second, going back to 600
   got `window_closed`. So did a vote and an extension that were sent in time, and queued past the close.
4. **People who are enrolled after the close can decide a division.** With 3 seats and a quorum of 4,
   four were enrolled after the close and recorded as ayes, and it was `carried` under `absolute`. The
   ticket settles this for those who become members after the opening. Did it mean after the close too?
5. **What's published may not be the count that the clerk saw.** A record was struck out between the
   two, and 1 aye was published as 0. With the database made to save slowly, the count also left out a
   vote that was accepted just before the close, and a division showed `closed` and then `open` again.
   Should publishing take the figures that the clerk expects?
6. **A dismissed teller's certificate still counts.** Tom made the only record, certified it and was made
   inactive. The result was then published on his certificate alone.
7. **Whoever can write to the database can cast a confirmed member's vote.** One that I inserted by hand
   in the window was published like any other.

## 2027-01-07, a second look, at c1d9c11

I ran the built server on Postgres, and looked where the review above didn't:
- **Upgrades.** I built the three earlier releases, and took one database through all four. Every list
  downloaded the same, byte for byte. This release started beside the last one while 40 members kept
  voting, and the old copy went by the new closes.
- **Failures.** I froze a copy that held a division's lock, cut the database's connections during votes
  and commits, killed copies, and hung up before the reply.
- **Strangers.** I flooded downloads, sign-ins and requests for codes while 650 members voted, and
  timed the routes for codes to see whether they give the roll away.
- **Input.** I tried 56 more addresses from enrolment to a new password, a code used ten times at once,
  the first clerk's settings, odd bodies for publishing, paging, a roll of 10,000 Cyrillic addresses,
  and text that a sheet could take for a formula.

I found no lost vote, wrong total or panic.

### Bugs
1. **A change can be saved and never logged, if the server or its connection fails at the commit.**
   - Input: open a division for 60 seconds, and send `PATCH /divisions/1` with
     `{"window_seconds":600}`. Have a proxy cut the database's connection in place of its answer to
     `COMMIT`. Then send the request again.
   - Right: the log has the clerk, the division and both closes. The ticket says "Each real change
     goes in the log", and README.md and NOTES.md make no exception.
   - Seen: 503 and then 200 with the new close, and no such line, with or without an
     `idempotency-key`. The audit lines give the caller and the route, but not the division or either
     close. Nothing that the clerk can see shows the old close.
   - The same cut lost the line for striking out a record, which is all that keeps its side, and the
     line for a change of address. Both changes were saved.
   - It needs no proxy. I killed a copy 30 times during a stream of window changes, and 7 saved
     changes had no line. No line was lost when a change's first try got 200, or its caller hung up.
2. **A first clerk whose address was changed comes back, if the setting is spelled another way.** This
   is minor, since only whoever runs the server can do it.
   - Input: start with `CLERK_EMAIL=clerk@müller.example`, and have a second clerk change that entry's
     address. Restart with `CLERK_EMAIL=clerk@xn--mller-kva.example`.
   - Right: nobody is added. NOTES.md says so of an address that "was theirs before a change", and
     counts those spellings as one address.
   - Seen: a new, active clerk was added, and `clerk@müller.example` signed in with its old password.
     With the setting as it first was, nobody is added.

Bug 1 of the review above has another case. `dee@chamber.example` and `dee@\uff43hamber.example`, with a
full-width c, both got 201, though IDNA makes them one domain.

### For the owner to decide
I tried each of these. None breaks a written rule, but each could hurt someone.

1. **One clerk can shrink the seats, or shut a member out, and the log doesn't say so.** Three of five
   members were made inactive just for the opening, so there were 2 seats. Under `absolute`, 2 ayes to
   1 no was then `carried`. Another member was made inactive in the window, and their no got 403. The
   log says only that the clerk called `PATCH /people/:id`, without the entry or the change. It's the
   same for a new role or name. Should those be logged as a new address is?
2. **One teller can overturn remote votes after the close, and certify that alone.** Five members voted
   no remotely. Tess then recorded three as ayes and gave the one certificate that the terms asked for,
   and it was `carried`, 3 to 2. The count doesn't say that any vote was overridden, and no member is
   mailed. Should the count list those whose record differs from their remote vote?
3. **A member whose address was mistyped can wait 12 minutes for a code after it's put right.** Ann was
   enrolled as `anm@`, and asked five times as `ann@`, which mailed nothing. The clerk corrected it. Her
   next 48 requests each got 202 and no mail, and the first code came after 720 seconds, which is longer
   than a ten-minute window. Should enrolling or correcting an address start its five an hour afresh?
4. **Behind a proxy, with only README.md's settings, a stranger can keep a member from signing in.**
   While one caller kept guessing Ann's password, her right one got 429 each time, from another
   forwarded address. After that caller's 5,000 requests for codes, another's got 429 too. With
   `STET_BEHIND_PROXY` set, neither happened. The log advises it, but README.md doesn't mention it.
5. **The sheet doesn't always have the question as it was put.** `That this House:\n- notes the report`
   downloads with `'- notes the report`, and the name True as `'True`. That keeps a spreadsheet from
   running or converting them, and the JSON is exact. But the sheet is for the official record, and
   README.md doesn't warn of it.
6. **A misspelled name is published even if it's corrected first.** Bea voted remotely as "Bae Wrong".
   The clerk mended the roll after the close and then published, and the list has "Bae Wrong" for good.
