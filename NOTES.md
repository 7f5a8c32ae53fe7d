# Notes

## Rules that must always hold
1. Nobody is on a division list twice, and nobody who voted is left off it.
2. Each side's total is the number of names listed under it.
3. A member whom the tellers recorded counts with that vote, whatever they cast remotely, and
   whenever they cast it. Only a teller makes or strikes out a record, and never their own.
4. A remote vote is accepted only if its member's present address is confirmed, and nobody casts or
   changes a remote vote for someone else.
5. No remote vote is accepted after the window has closed, and no result is published before then. So a
   window that has closed is never lengthened, and a close is never moved to or before a remote vote.
6. Only a clerk publishes. A published result never changes, and nor do the votes behind it. Old or
   new, it downloads the same for ever, byte for byte, with any outcome and certificates.
7. Once a clerk has been told that someone is inactive, or has another role, nothing more is changed
   by their old role, and they aren't recorded by it in a division that opens later. The clerk waits
   for a change that's under way.
8. Once a clerk has been told that an address has changed, its old sign-in can do nothing more.
9. A result with terms is published only with enough certificates, from different tellers who aren't
   on its list, each given since its records last changed.
10. The published outcome is what the terms give for the published list, and a casting vote only ever
    breaks a tie.
11. Only a clerk changes a window, and it always lasts from a second to a week. That alters no vote or
    record, and nothing else about the division.
12. Every saved change to the roll by a clerk, to a window, or by striking out is in the log, and
    nothing else is logged as one.
13. A count has every remote vote that's accepted, and is given only once the window has closed for
    good. From then on, only the tellers' records can change its totals.
14. No two entries are given spellings of one address. README.md says which those are.

## Other rules

### Divisions
- Several divisions may be open at once. None can be withdrawn, so one that was opened by mistake is
  left unpublished.
- A question has up to 10,000 characters, and `terms: null` gets 400.
- Votes, records, changes to a window and counts take turns at their division, and each is judged by
  the database's clock when its turn comes. If a longer window's turn comes just before the close, the
  division may show as `closed` for the moment that it takes to save.
- Giving a window the length that it has gets 200, even after the close or publication.
- Someone who becomes a member after a division opens counts toward its terms if they vote, but isn't
  one of its `seats`. So a list can have more names than there are seats.

### Votes and records
- A remote vote can be changed while the window is open, and the last one counts. A member whom the
  tellers have recorded may still cast one, which counts only if the record is struck out.
- Until publication, even after the close, tellers may record anyone who has been an active member at
  any moment since the division opened, whether or not they have joined. Anyone else gets 404, and so
  does someone who stopped being a member under the first release, which didn't note when.
- `GET /members` lists only active members. So a teller gets a former member's id from an earlier
  record, or from a clerk.
- Recording a member again on the same side changes nothing, and a record that's struck out is deleted.
  A teller who tries to make or strike out their own gets `own_record`.
- A vote or a certificate keeps the name that its giver had at the time, even if the certificate is sent
  again. It still counts if they leave or change role before the result is published.
- Until the result is published, a remote vote is seen only by its member and the clerks, and a
  record only by its member, the tellers and the clerks.

### Certifying and publishing
- A teller may certify records that they made themselves, and more tellers may certify than the terms
  ask for. Figures that are wrong, even negative ones, get `count_differs` and end no certificate.
- Someone whose certificate stands can't vote remotely in that division, and gets `window_closed`.
  That only matters if they're made a member, and the clock is put back into the window.
- With terms, a body for publishing that can't be read gets 400. Without them, the body is ignored
  unless it has a `casting_vote`. `casting_vote: null` is no casting vote.
- If another program changes a division's votes just as it's being published, the clerk may get a 409,
  and has to publish it again.

### The roll
- Each person has one role at a time, and only members vote. A clerk can make a member a teller for a
  sitting, and a member again afterward.
- An entry is never deleted. Someone who is inactive can't join or use any role, and has the same id if
  they're made active again.
- The last active clerk who has joined can't be made inactive, or given another role or address.
- On enrolling or amending, white space is dropped from both ends of a name. It's then refused if it
  has over 200 characters, a control character, U+2028, U+2029, U+202A to U+202E or U+2066 to U+2069, or
  only white space and Unicode's default ignorable characters. A name that's saved already isn't tested.

### Addresses
- A joining code is mailed only to someone who is active on the roll and has yet to join, but everyone
  who asks gets the same reply. It lasts an hour, and an address gets five an hour.
- Any spelling of an address works for asking for a code, joining, signing in and resetting a password,
  and they all share the address's limits. Mail goes to the roll's address, never to what was typed.
- Where an earlier release enrolled one address twice, both entries stay, and each spelling leads to the
  entry that it did then. If there was none, or it's inactive and hasn't joined, an active one comes first.
- Any one clerk may change any address, even their own or the first clerk's. The entry keeps its id and
  its votes, and is unconfirmed until the new address's owner joins. The old address is free for another
  entry, its sessions, password and codes never work again, and if it had joined, it's mailed a notice
  that doesn't give the new one. Another spelling of the same address changes nothing for someone who has
  joined. Anyone else's entry is respelled, and they have to ask for a new code.

### The first clerk
- A clerk from the settings is named "Clerk" until that's amended. They can vote remotely only by a new
  address, since no route confirms the one from the settings.
- They aren't added if their address, in any spelling, is on the roll already, or was theirs before a
  change. If one of the first four releases made that change, another spelling may add them again, but only
  if the old one had a rare form, such as a full-width letter, or É and é on the same side of its @.
