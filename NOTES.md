# Notes

## Open questions
- **Should a count keep a window closed even if the database's clock is put back into it?** For now it
  doesn't, since a count saves nothing. Rules 5 and 14 go by that clock, so until the result is published,
  putting it back to before the close lets members vote again.

## Rules that must always hold
1. Nobody is on a division list twice, and nobody who voted is left off it.
2. Each side's total is the number of names listed under it.
3. A member whom the tellers recorded counts with that vote, whatever they cast remotely, and
   whenever they cast it. Only a teller makes or strikes out a record, and never their own.
4. A remote vote is accepted only if its member's present address is confirmed, and nobody casts or
   changes a remote vote for someone else.
5. No remote vote is accepted after the window has closed, and no result is published before then. So a
   window that has closed is never lengthened, and a close is never moved to or before a remote vote.
6. Only a clerk publishes. A published result never changes, and nor do the votes behind it. Old or
   new, it downloads the same for ever, byte for byte, with any outcome and certificates.
7. Once a clerk has been told that someone is inactive, or has another role, nothing more is changed
   by their old role, and they aren't recorded by it in a division that opens later. The clerk waits
   for a change that's under way.
8. Once a clerk has been told that an address has changed, its old sign-in can do nothing more.
9. A result with terms is published only with enough certificates, from different tellers who aren't
   on its list, each given since its records last changed.
10. The published outcome is what the terms give for the published list, and a casting vote only ever
    breaks a tie.
11. Only a clerk changes a window, and it always lasts from a second to a week.
12. Changing a window alters no vote or record, and nothing else about the division.
13. Every saved change to the roll by a clerk, to a window, or by striking out is in the log, and
    nothing else is logged as one.
14. A count has every remote vote that's accepted, and is given only once the window has closed for
    good. From then on, only the tellers' records can change its totals.
15. No two entries are given spellings of one address. README.md says which those are.

## Other rules
- Several divisions may be open at once. A division's question, opening time, terms and seats can't be
  changed, and it can't be withdrawn, so one that was opened by mistake is left unpublished.
- Until publication, a window may be shortened even if it has closed, or if its new close has passed.
  Records and certificates don't stand in the way, and they stay as they are.
- Giving a window the length that it has gets 200 and isn't logged, even after the close or publication.
- A change to a window takes its turn with the votes. So a longer one that's asked for just before the
  close, and is still queued then, is refused. If its turn comes just in time, the division may show as
  `closed` for the moment that it takes to save.
- A count takes its turn with the votes too, so it waits for any change that's under way.
- Someone who becomes a member after a division opens counts toward its terms if they vote, but isn't
  one of its `seats`. So a list can have more names than there are seats.
- Each person has one role at a time, and only members vote. A clerk can make a member a teller for a
  sitting, and a member again afterward.
- The window closes only to remote votes. Tellers may record and correct until the clerk publishes.
- Until publication, tellers may record anyone who has been an active member at any moment since the
  division opened, whatever their entry says now. Anyone else gets 404, and so does someone who
  stopped being a member under the first release, which didn't note when.
- `GET /members` lists only active members. So a teller gets a former member's id from an earlier
  record, or from a clerk.
- A teller who tries to make or strike out their own record gets `own_record`, and another teller has
  to do it.
- Tellers may record an abstention, and may record a member who has never confirmed an address.
- A member whom the tellers have recorded may still vote remotely. That vote counts only if the
  record is struck out. A record that's struck out is deleted, and the log gives its side and who
  did it.
- A remote vote can be changed while the window is open, and the last one counts. It can't be
  withdrawn.
- A remote vote is made when it gets its turn at the division, by the database's clock. So one that's
  sent just before the close, and is still queued then, is refused.
- Without terms, a result is the three totals and the list. It doesn't say whether the question was
  carried, which the chair declares.
- Any new record or striking out ends all of that division's certificates, even if it's then undone.
  Nothing else ends one: not its teller's leaving, a change of role, or sending other figures.
- A certificate keeps the name that its teller had when they gave it, even if they send it again.
- A teller may certify records that they made themselves, and more tellers may certify than the terms
  ask for. Negative figures get `count_differs`, like any others that are wrong.
- Someone whose certificate stands can't vote remotely in that division, and gets `window_closed`.
  That only matters if they're made a member, and the clock is put back into the window.
- `terms: null` gets 400, but `casting_vote: null` is no casting vote. With terms, a body for publishing
  that can't be read gets 400. Without them, the body is ignored unless it has a `casting_vote`.
- Until the result is published, a remote vote is seen only by its member and the clerks, and a
  record only by its member, the tellers and the clerks.
- Anything else that writes to the database is trusted, within the limits in README.md.
- If another program changes a division's votes just as it's being published, the clerk may get a 409,
  and has to publish it again.
- Recording a member again on the same side changes nothing.
- A vote keeps the name that its member had when it was cast or recorded. It still counts if they
  leave or change role before the result is published.
- Each side's names are in the order that README.md gives, which is saved as part of the result. Two
  members may have the same name, and their ids tell them apart.
- An entry on the roll is never deleted. Someone who is inactive can't join or use any role, and has
  the same id if they're made active again.
- Any spelling of an address works for asking for a code, joining, signing in and resetting a password,
  and they all share the address's limits. Mail goes to the roll's address, never to what was typed.
- Where an earlier release enrolled one address twice, both entries stay, and each spelling leads to the
  entry that it did then. If there was none, or it's inactive and hasn't joined, an active one comes first.
- A code is mailed only to someone who is active on the roll and has yet to join, but everyone who
  asks gets the same reply. It lasts an hour, and an address gets five an hour.
- Any one clerk may change any address, even their own or the first clerk's, and the log gives the
  clerk, the entry and both addresses. Clerks are trusted to enter the right address, and to enter
  each person once.
- An entry whose address changes keeps its id and its votes, and is unconfirmed until the new
  address's owner joins. The old address is free for another entry, and its sessions, password and
  codes never work again.
- If the old address had joined, it's mailed a notice, which doesn't give the new one.
- For someone who has joined, another spelling of their address changes nothing. Anyone else's entry
  is respelled, and they have to ask for a new code.
- The last active clerk who has joined can't be made inactive, or given another role or address.
- The log has no line for someone's joining, or for adding a clerk from the settings, since no clerk
  does those.
- The first clerk is named "Clerk" until that's amended. A clerk from the settings isn't added if
  their address, in any spelling, is on the roll already, or was theirs before a change. They vote
  remotely only by a new address, since no route confirms the one from the settings.
- If an earlier release made that change, only a hash of the old setting is left. Another spelling may
  then add the clerk again, but only if the old one had a rare form, such as a full-width letter, or É
  and é on the same side of its @.
- On enrolling or amending, white space is dropped from both ends of a name. It's then refused if it
  has a control character, U+2028, U+2029, U+202A to U+202E or U+2066 to U+2069, or only white space
  and Unicode's default ignorable characters. Names that were saved earlier stay as they are.
- A name has up to 200 characters, and a question up to 10,000.
