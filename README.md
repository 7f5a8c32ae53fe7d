# Remote Division Ballots

This is an HTTP service for a chamber that sits partly in person and partly online. It runs the
chamber's divisions, which are its counted votes on a question, and gives results that its clerks can
defend. It keeps its data in Postgres 14 or later.

Everyone who takes part is on the chamber's roll, as a member, a teller or a clerk. A clerk opens a
division for a set time, which is its window. Members who have confirmed their mail address vote
remotely, while tellers record those who pass through the lobbies. A member who does both counts once,
with the in-person vote. After the close, a clerk publishes the result and the list of who voted on
each side. Anyone can download those, and they never change.

SPEC.md is the owner's brief. NOTES.md has the rules that must always hold, and the finer points that
this page leaves out.

## An example

This builds the server, and starts it on a new development database. It writes each mail to
server.log, and doesn't send it.

    stet build
    export CLERK_EMAIL=clerk@chamber.example CLERK_PASSWORD='choose a long one'
    SMTP=log MAIL_FROM=divisions@chamber.example kit/bin/with-database tmp/main 2> server.log

Once it says that it's ready, open another shell in the same folder, and define these helpers. `admit`
has the clerk enrol someone, and then has them join by the code that they're mailed.

    api() { curl -sw '\n' "127.0.0.1:8080$2" -X "$1" -H "Authorization: Bearer $3" ${4:+--json} ${4:+"$4"}; }
    token() { sed 's/.*"token":"\([^"]*\)".*/\1/'; }
    last_code() { sleep 2; sed -n 's/.* mail:   \([a-z0-9-]*\)$/\1/p' server.log | tail -n 1; }
    admit() {
      api POST /people "$CLERK" '{"name":"'"$1"'","email":"'"$2"'","role":"'"$3"'"}' >&2
      api POST /join/code '' '{"email":"'"$2"'"}' >&2
      api POST /join '' '{"email":"'"$2"'","code":"'"$(last_code)"'","password":"their own secret"}' | token
    }

The clerk signs in, and admits a teller and two members. They get the ids 2, 3 and 4.

    CLERK=$(api POST /login '' '{"email":"clerk@chamber.example","password":"choose a long one"}' | token)
    TESS=$(admit 'Tess Tate' tess@chamber.example teller)
    ANN=$(admit 'Ann Abara' ann@chamber.example member)
    BO=$(admit 'Bo Berg' bo@chamber.example member)

The clerk opens a division for ten seconds, so paste these lines together. Ann votes aye remotely. Bo
votes no remotely, but then walks through the aye lobby, where Tess records him.

    api POST /divisions "$CLERK" '{"question":"That the Bill be read a second time","window_seconds":10}'
    api PUT /divisions/1/vote "$ANN" '{"side":"aye"}'
    api PUT /divisions/1/vote "$BO" '{"side":"no"}'
    api PUT /divisions/1/lobby-votes/4 "$TESS" '{"side":"aye"}'
    sleep 10
    api POST /divisions/1/result "$CLERK"
    api GET /divisions/1/result.csv

It ends with this sheet, in which only the time will differ:

    Division,1,,
    Question,That the Bill be read a second time,,
    Published,2027-03-01T09:00:10.043672Z,,
    Ayes,2,,
    Noes,0,,
    Abstentions,0,,
    ,,,
    Side,Name,Member,Voted
    aye,Ann Abara,3,remotely
    aye,Bo Berg,4,in person

## Running it for a chamber

The server takes its settings from the environment. Any number of copies may share one database, and
`GET /healthz` shows that a copy is up.

| Setting | What it gives |
|-|-|
| `DATABASE_URL` | The chamber's database |
| `CLERK_EMAIL`, `CLERK_PASSWORD` | The first clerk, who is added once |
| `SMTP`, `MAIL_FROM` | The mail relay's HOST:PORT, and the sender's address |
| `SMTP_LOGIN` | user:password@HOST, if the relay needs a login |
| `HOST`, `PORT`, `HOSTS` | Where it listens (127.0.0.1:8080), and the names that it answers to |
| `STET_BEHIND_PROXY` | `https` or `http`, for how clients reach a proxy in front of it. Two proxies are `https,2` |

**Behind a proxy, `STET_BEHIND_PROXY` has to be set,** and the proxy has to add to `x-forwarded-for`.
Otherwise every caller seems to come from the proxy, so a stranger's guesses at a member's password can
keep that member from signing in.

## Running a division

1. **A clerk enrols each person once,** with a name, an address and a role. They join by a code that's
   mailed to that address, which confirms it, and they choose their own password.
2. **A clerk opens the division,** with a question, a window of a second to a week, and any
   [terms](#terms). The close can be [moved](#moving-the-close) afterward, but nothing else about the
   division can be changed.
3. **Members vote aye, no or abstain** while the window is open. They can change a remote vote, but
   can't withdraw it.
4. **Tellers record those who vote or abstain in person,** and may go on doing so until the result is
   published. To mend a mistake, they strike the record out, and then record that member again.
5. **After the close, a clerk can see the count.** If the division has terms, the tellers certify what
   they counted in the lobbies.
6. **A clerk publishes the result.** With terms, it gives the outcome. Without them, it has only the
   totals and the list, and the chair declares the outcome.

The count has one limit, which is that it saves nothing, and goes by the database's clock. So if that
clock is put back into the window, members can vote again until the result is published, even after a
count.

## Routes

Bodies are JSON, and a caller sends their `token` as `Authorization: Bearer`. A `side` is `aye`, `no` or
`abstain`, and a `role` is `member`, `teller` or `clerk`.

| Route | Who | What it does |
|-|-|-|
| `POST /join/code` | anyone | Mails a code to `email` |
| `POST /join` | anyone | Confirms `email` by `code`, sets `password`, and returns a `token` |
| `POST /login`, `POST /logout` | anyone | Returns a `token` for `email` and `password`, or ends the caller's |
| `POST /password/code`, `POST /password` | anyone | Mails a code to `email`, or sets a new `password` by that `code` |
| `POST /people`, `GET /people` | clerk | Enrols a `name`, `email` and `role`, or lists the roll |
| `PATCH /people/:id` | clerk | Changes any of those, or `is_active`. A new `email` signs the old one out, and has to join |
| `GET /members` | teller, clerk | Lists the members' ids and names |
| `POST /divisions` | clerk | Opens a division on `question` for `window_seconds`, with any `terms` |
| `PATCH /divisions/:id` | clerk | Changes the window's whole length to `window_seconds` |
| `GET /divisions`, `GET /divisions/:id` | anyone | Shows each as `open`, `closed` or `published`, with any `terms` and `seats` |
| `PUT`, `GET /divisions/:id/vote` | member | Casts a `side` remotely, or shows the caller's own votes |
| `PUT`, `DELETE /divisions/:id/lobby-votes/:member_id` | teller | Records a member's `side`, or strikes it out |
| `GET /divisions/:id/lobby-votes` | teller, clerk | Lists what was recorded, when and by whom, and with terms who it's `certified_by` |
| `GET /divisions/:id/remote-votes` | clerk | Lists the remote votes and their times, even those overridden |
| `PUT /divisions/:id/certificate` | teller | Certifies the lobbies' `ayes`, `noes` and `abstentions` |
| `GET /divisions/:id/count` | clerk | After the close, shows the totals and any `outcome` that would be published, or were. It waits for any change that's under way |
| `POST /divisions/:id/result` | clerk | Publishes the result, once the window has closed. A tie needs a `casting_vote` |
| `GET /divisions/:id/result`, `…/result.csv` | anyone | Shows the totals and the list, as JSON or a sheet |

A refusal has an `error`, and often a `code` such as `window_closed`. A change to the roll or to a
division is done only once if it's sent again with the same `idempotency-key` header.

Divisions are listed newest first, in pages of 100. People and members are listed by id, in pages of
1,000. If there are more, a page has a `next`, which you pass as `?after=` to get the following one.
`?limit=` asks for a smaller page, and gets 400 unless it's from 1 to that list's full size.

## Terms

A division may be opened with terms such as `{"majority":"simple","quorum":40,"certificates":2}`. All
three are needed, `quorum` is 0 to 10,000, and `certificates` is 0 to 4. Its `seats` are the number of
active members, joined or not, when it opened. Without terms, a division has no outcome, and a
certificate or a casting vote gets `no_terms` before any other 409.

Between the close and publication, tellers certify what they counted in the lobbies, without the remote
votes. The refusals are `window_open` or `published`, then `has_voted` for a teller who voted or is
recorded in that division, and then `count_differs`. A new record or a striking out ends all of the
division's certificates, even if it's then undone, and publishing with too few gets `uncertified`.

The outcome is `no_quorum` if the list has fewer names than `quorum`, abstentions included. Otherwise
it's `carried` or `not_carried`:

| `majority` | To be carried needs |
|-|-|
| `simple` | More ayes than noes |
| `two_thirds` | At least one aye, and at least twice as many ayes as noes |
| `absolute` | More ayes than noes, and more ayes than half of `seats` |

Under `simple` with a quorum, equal ayes and noes are `tied`, even if there are none. The clerk then
publishes with the chair's `casting_vote`, `aye` or `no`, which decides it and is in no total.
Publishing a tie without one gets `tied`, and giving one otherwise gets `not_tied`, both after
`uncertified`.

The result gains `outcome`, `terms`, `seats`, `certified_by` and any `casting_vote`. After Abstentions,
the sheet gains the rows Outcome, Majority, Quorum, Seats, any Casting vote, and a Certified by for
each teller.

## Moving the close

`PATCH /divisions/:id` with `{"window_seconds":600}` gives the window that length, counted from
`opened_at`, and returns the division. It may be 1 to 604,800 seconds, and any other field gets 400. If
the new close has already passed, the window closes at once. A window can be shortened until the result
is published, even if it has closed, and whatever has been recorded or certified. Each real change is
logged with the clerk, the division and both closes, and giving the length that it has changes nothing.

A change that can't be made gets 409, with the first of these codes that applies:

| `code` | Why |
|-|-|
| `published` | The result has been published |
| `window_closed` | The window has closed, and this would lengthen it. Give more time before it runs out |
| `voted_later` | A remote vote was cast at or after the new close. `GET /divisions/:id/remote-votes` has their times |

## The list and the sheet

The result comes as JSON, and as a sheet to open in a spreadsheet. The sheet puts `'` before text that a
spreadsheet would run as a formula or convert, such as the name True, or a line of the question that
starts with `- `. The JSON is exact, so use that for the very words that were entered.

Each side's names are in alphabetical order, ignoring case and accents such as those of é and ö, and
equal names go by id. Ø is sorted as O, Ł as L, Đ and Ð as D, ı as I, Æ as AE, Œ as OE, Þ as TH and ß
as SS. U+2018, U+2019 and U+02BC are sorted as `'`, U+2010 and U+2011 as `-`, and any white space as a
space. Unicode's default ignorable characters are skipped, and so is any space that's then at the start.
That's as far as it goes: other letters and marks, such as Ħ, Ŋ and those of other scripts, come after Z
in Unicode's order. None of that alters a name itself. A list keeps the order that it was
published in, so an earlier release's may still have Ø after Z, or O’Brien after Owen.

## Addresses

Addresses are one address if they differ only in case, in how their accents are encoded, or in whether
the domain is in punycode or in full-width letters. A second entry for one gets `email_taken`. That's as
far as it goes: ß isn't ss, İ and ı aren't i, a ligature isn't its letters, a full-width letter before
the @ isn't the plain one, and an alias such as ann+1@ is another address.

## The log

The log goes to standard error. Each of these changes has a line in it, written before the reply by
the copy that made the change:

    clerk 1 moved the close of division 4 from 2027-03-01T09:01:00.000Z to 2027-03-01T09:10:00.000Z
    teller 2 struck out member 3 in division 4, recorded as no
    clerk 1 enrolled entry 5, named Anne, with the address "anm@chamber.example" and the role member
    clerk 1 changed the name of entry 5 from Anne to "Ann Abara"
    clerk 1 changed the role of entry 5 from member to teller
    clerk 1 changed is_active of entry 5 from true to false
    clerk 1 changed the address of entry 5 from "anm@chamber.example" to "ann@chamber.example"

There's no such line for someone's joining, or for adding a clerk from the settings.

A line is saved with its change, and kept until it has been written. So after a lost connection or a
kill, it comes within a minute of any copy's having the database again. It may then be a repeat, or in
another copy's log, and it follows a line that says when it was saved. Keep every copy's log, and send
it to a file or to a reader that keeps up, since the server drops lines rather than wait for a full pipe.

## Upgrading

The server updates its database when it starts, and opens what any earlier release saved. The code and
NOTES.md refer to the releases by these names:

| Release | What it brought |
|-|-|
| first | The roll, divisions, votes and results |
| second | Changing an address, recording a former member, and saving a list's order |
| third | Terms, certificates and outcomes |
| fourth | Moving the close |
| fifth, which is this one | Log lines that outlast a failure, a count that waits its turn, and today's rules for addresses and for the order of names |

Stop every copy of the first or second release before you start this one. Such a copy would show a
result without its outcome and certificates. One of the first release would also list names in its own
order, and wouldn't note when someone stops being a member. A copy of the third or fourth can run beside
this one, but what's said here of the log, the count, addresses and order holds only once it has stopped.

## What's proved

The compiler proves what follows for every input, and `stet prove` checks it again.

These rules hold for every change that the program makes to a division's votes or window, including
those of a route that's added later (src/ledger.stet):

- The list that's saved has one entry for each member who voted, and no others. It's the tellers'
  record if there is one, and otherwise the remote vote.
- Each total that's saved is the number of entries on its side.
- A remote vote is cast or changed only by its own member, with a confirmed address, before the
  window closes. It's never deleted.
- Only a teller makes or strikes out a record, and never their own. A record is never overwritten,
  and it says which teller made it and when.
- Only a clerk publishes, and not before the window closes. After that, neither the result nor its
  votes and certificates change.
- A teller gives only their own certificate, under their name, after the close of a division with
  terms. It's never altered. Any change to the records ends every certificate, and nothing else does.
- A result with terms is published only if enough certificates already stand, from different tellers
  who aren't on its list.
- The outcome that's saved is what the terms give for the saved list. A casting vote is saved only for
  a tie, which it decides. Nothing is carried without a quorum, or against more noes than ayes.
- Only a clerk changes a window, and it then lasts from a second to a week. That change alters no vote,
  record or certificate, and none is made after publication.
- A window is never lengthened once it has closed, or while a certificate stands. Its close is never
  moved to or before a remote vote.
- A division's opening time, terms and seats stay as they were.
- Each change checks again that its caller still has their account and role. It then waits its turn at
  the division, and is judged by the time at which that turn comes.

Those rules also let through what they should (src/ballots.stet). Until the result is published:

- A confirmed member can vote while the window is open, unless they have certified that division.
- A teller can record someone else who has no record yet, and can strike out anyone else's record.
- A clerk can shorten a window to any close that's after every remote vote. They can lengthen it if it's
  still open and has no certificate. It gets just the length that they ask for.
- After the close of a division with terms, a teller can certify if they haven't voted and their
  figures match the records, and not otherwise.
- After the close, a clerk can publish, given enough certificates, and a casting vote only for a tie.
  A tie needs one.

These hold too (src/terms.stet, src/counts.stet, src/access.stet and src/main.stet):

- One more aye never loses a question that the terms would have carried.
- A count waits its turn at the division before it reads the close and the remote votes, and isn't made
  unless that close has passed. That its totals then stay as they are is only tested.
- A route that's for a member, a teller or a clerk admits only a caller whose entry on the roll has
  that role. The caller's id, name and confirmation come from that entry too.
- Joining marks an entry as confirmed only after a mailed code has been accepted.
- Apart from the library's own writes, such as sessions, only the eight functions that src/main.stet
  lists write to the database. The compiler checks that.

**Where the proofs stop.**

- **A member or a teller means an entry on the roll, and whoever is signed in to it.** So someone who is
  enrolled twice counts twice. A clerk who gives an entry an address of their own can join, and cast or
  change that member's vote.
- **A change's turn isn't when it was sent, or when it's saved.** A vote or a longer window that's sent
  in time is refused if it queues past the close. One whose turn comes just in time may be saved just
  after the close.
- **The proofs don't see SQL, or other programs.** They take as given the caller's entry, the
  database's clock and its locks, and that nothing else has written a division's rows. They trust the
  accounts library.
- **Signing in and the roll are only tested.** That includes refusing someone who is inactive, who may
  be recorded, that a code is for the address that it confirms, and that nothing else confirms one.
- **What goes in and comes out is only tested.** That includes a route's passing on the division,
  member, name, side, length, figures and casting vote that were meant, and a division's opening with
  the right window and seats. It also includes the log and every reply, such as the count, the
  downloaded list and the order of its names.

## What the database checks

The database checks these rules at each commit, even another program's or one that's typed by hand
(src/database.stet):

- A result isn't published before the close. Its list matches the votes, and its totals the list.
- Nothing is added to, changed in or deleted from a published result, its list, its certificates or
  the votes behind it. A division's question, opening time, terms and seats never change.
- A window lasts from a second to a week. Its close isn't moved after publication, or to or before a
  remote vote. It isn't lengthened once it's certified, or by a transaction that began after the close.
- A result has the outcome and any casting vote that its terms give, and enough certificates, none of
  them from someone who's listed.
- A certificate is added only after the close of a division with terms, and is never altered. No record
  is added or deleted while one stands.
- No remote vote is cast or changed for an unconfirmed member, or by a transaction that began after
  the close. None is deleted or moved, and no teller's record is overwritten.
- An entry whose address changes loses its confirmation and its account.

The database doesn't know who is calling. So someone who can write to it can still add or delete a
record or a certificate before publication, change a window as a clerk could, or cast a confirmed
member's vote in the window. By holding a transaction open from then, they can cast it, or lengthen the
window, after the close. The tables' owner can drop a rule. The rules on votes look only at changes,
and not at rows that were there before them.

## What's only tested

`stet test` runs the real server on a simulated network and clock. With `--scripts` it also runs
test/full_chamber.py, which drives two copies of the built program.

- **Routes.** Tests cover signing in, confirming an address, which roles each route is for, the pages,
  and reading the saved list back as JSON or a sheet. Generated divisions are compared with a plain model.
- **Terms.** Tests cover which terms are accepted, counting the seats, the order of the refusals, and
  showing the count, the outcome and the certificates. Generated divisions with terms are compared with a
  plain model.
- **Windows.** Tests cover which lengths are accepted, the refusals' codes, the log, and showing the new
  close. The generated divisions have their windows changed too.
- **Counts.** One that's asked for at any time around a slow vote or a slow new close is final, or is
  refused. The script holds up a vote on one copy, and counts on the other.
- **The log.** Generated changes to an entry are compared with their lines. A new close is logged just if
  it's saved, under each kind of fault. So is a record that's struck out, an enrolment, a new address or
  a dismissal, when an answer is lost or the server is killed. The script kills a copy ten times during a
  stream of new closes.
- **Who may be recorded.** Generated histories of an entry are compared with a plain model.
- **Addresses.** No two entries on the roll get different spellings of one address. Each spelling
  works on every route that takes one, shares the others' limits, and has mail sent to the roll's.
  Generated pairs are one address just if they should be, and every letter is tried in each case. No
  spelling in a set of twenty brings back a clerk from the settings.
- **Names.** Generated names are trimmed and saved, or refused, as NOTES.md says.
- **Order.** Generated lists are compared with a plain model, and lists that earlier releases published
  are compared byte for byte.
- **Privacy.** Before publication, no reply shows a remote vote to anyone but its member and the
  clerks, or a record to other members or strangers. None tells a stranger who is on the roll.
- **Races.** src/races.tests has 21 scenes, and `--thorough` runs each in over 200 timings.
- **Dismissal.** Each route that writes refuses a caller who is just then being made inactive, or
  given another role. A dismissal waits for a queued record of that teller's, or of that member.
- **A new address.** No route serves the old sign-in, even for a write that was already admitted, and
  its password and codes stay ended. The script changes an address during a flood of its writes.
- **Faults.** Under `--thorough`, a vote, a record, a new close and a publication each meet every single
  fault that the simulator offers for them. Faults in combination are only sampled.
- **The lock and the clock.** The script holds a vote at the lock until after the close. It also changes
  a window on both copies while the chamber votes, and restarts them.
- **Size.** The script takes 650 members through a division with terms and one without. Votes take
  turns, and each loads the whole division. On four cores, 650 members voting at once take about 6
  seconds, and 3,000 about 75, with a third of them being recorded too.
