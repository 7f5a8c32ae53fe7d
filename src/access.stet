// Who is calling, and which rows they may reach. A statement can name a table only through this
// module.
import error
import json { Json }
import sql { Row }
import server/db { Tx }
import server/http { SignedIn }
import server/jobs_sql
import server/row
import server/row_ids
import server/tables
import server/verbs

// ## Callers
// No role includes another, so a clerk can neither vote nor record votes. That's why roles are kept
// on the roll, and not as the ranks of server/members.

pub type Role = member | teller | clerk
pub Role is Json
pub Role is Row

pub fn not_on_roll() -> error.Error {
  error.forbidden("You aren't on the roll.", code: "not_on_roll")
}

pub fn wrong_role() -> error.Error {
  error.forbidden("Your role doesn't allow that.", code: "wrong_role")
}

// Whoever is making a request. Only `identify` makes one, so no route can pass its caller off as
// someone else, or give them another role.
pub check Actor {
  pub readonly id: Int,
  pub readonly name: Text,
  pub readonly role: Role,
  pub readonly is_confirmed: Bool,
  pub readonly account_id: Text,
}

data Entry is Row { id: Int, name: Text, role: Role, is_confirmed: Bool }

fn identify(edit tx: Tx, by: SignedIn<Text>, allowed: [Role]) -> Actor {
  // The actor is who their entry says, and is confirmed only if it is.
  claim if succeeds {
    last Tx.one<Entry> returned some(found)
      and result.id == found.id
      and result.name == found.name
      and result.role == found.role
      and result.is_confirmed == found.is_confirmed
      and result.account_id == by.id
  }

  entry = tx.one<Entry>("""
    select id, name, role, confirmed_at is not null as is_confirmed
    from {People.rows()} where account_id = {by.id} and is_active
    """)
    else fail not_on_roll()

  if not allowed.has(entry.role) { fail wrong_role() }
  Actor {
    id: entry.id,
    name: entry.name,
    role: entry.role,
    is_confirmed: entry.is_confirmed,
    account_id: by.id,
  }
}

data Held is Row { role: Role, account_id: Text? }

// A caller is admitted without a lock, so a clerk may be dismissing them or changing their address
// just then. This checks their entry again before they change anything, and keeps it as it is until
// the commit. The lock is exclusive, since a stream of shared ones could keep that clerk waiting
// for ever.
pub fn hold_entry(edit tx: Tx, actor: Actor) {
  claim if succeeds {
    last Tx.one<Held> returned some(found)
      and found.role == actor.role
      and found.account_id == some(actor.account_id)
  }

  held = tx.one<Held>("""
    select role, account_id from {People.rows()} where id = {actor.id} and is_active
    for no key update
    """)
    else fail not_on_roll()

  if held.account_id != some(actor.account_id) { fail not_on_roll() }
  if held.role != actor.role { fail wrong_role() }
}

pub check Member { pub readonly person: Actor }

pub Member is verbs.Caller<Text> {
  checks = ["member"]
  fn admit(take by: SignedIn<Text>, _: (), edit tx: Tx) -> Member {
    claim if succeeds { result.person.role == :member }

    Member { person: identify(edit tx, by, [:member]) }
  }
}

pub check Clerk { pub readonly person: Actor }

pub Clerk is verbs.Caller<Text> {
  checks = ["clerk"]
  fn admit(take by: SignedIn<Text>, _: (), edit tx: Tx) -> Clerk {
    claim if succeeds { result.person.role == :clerk }

    Clerk { person: identify(edit tx, by, [:clerk]) }
  }
}

pub check Officer { pub readonly person: Actor }

pub Officer is verbs.Caller<Text> {
  checks = ["officer"]
  fn admit(take by: SignedIn<Text>, _: (), edit tx: Tx) -> Officer {
    claim if succeeds { result.person.role is :teller | :clerk }

    Officer { person: identify(edit tx, by, [:teller, :clerk]) }
  }
}

pub fn Clerk.as_officer(self) -> Officer { Officer { person: @person } }

pub check Teller { pub readonly officer: Officer }

pub Teller is verbs.Caller<Text> {
  checks = ["officer", "teller"]
  fn admit(take by: SignedIn<Text>, _: (), edit tx: Tx) -> Teller {
    claim if succeeds { result.officer.person.role == :teller }

    Teller { officer: Officer { person: identify(edit tx, by, [:teller]) } }
  }
}

// ## The roll

pub type People {}

People is tables.Shared { name = "person" }

pub People is row_ids.Table {
  Key = Int
  fn column() -> row_ids.Column { People.whole().ids_in("id") }
}

pub fn roll(_: Clerk) -> sql.Rows<People> { People.rows().read_only() }

// Clerks take turns at the roll, so what one has checked stays true, and two who amend each other
// don't deadlock.
pub fn lock_roll(edit tx: Tx) {
  _ = tx.all<Int>(
    "select id from {People.rows()} where role = {Role.clerk} order by id for no key update"
  )
}

pub fn roll_to_change(edit tx: Tx, clerk: Clerk) -> sql.Writable<People, sql.Everyone> {
  lock_roll(edit tx)
  hold_entry(edit tx, clerk.person)
  People.rows()
}

fn is_active_member() -> sql.Fragment<People> { "role = {Role.member} and is_active" }

pub fn members(_: Officer) -> sql.Rows<People> {
  People.rows().where("{is_active_member()}").read_only()
}

pub fn count_members(edit tx: Tx, clerk: Clerk) -> Int {
  row.required(tx.one<Int>("select count(*) from {roll(clerk)} where {is_active_member()}"))
}

// Returns the name of someone who has been an active member since the division opened, and keeps
// their entry as it is until the commit. Fails with 404 for anyone else.
pub fn hold_member(edit tx: Tx, teller: Teller, division_id: Int, id: Int) -> Text {
  // They may be a teller by now, and be recording this one. So tellers are locked last, and by id.
  _ = tx.all<Int>("""
    select id from {People.rows()} where id in ({id}, {teller.officer.person.id})
    order by role = {Role.teller}, id for no key update
    """)

  error.found(tx.one<Text>("""
    select name from {People.rows()}
    where id = {id} and (({is_active_member()}) or last_division_id >= {division_id})
    """))
}

// The roll, for code that runs before its person can sign in. package.stet says who may call this.
pub fn roll_for_accounts() -> sql.Writable<People, sql.Everyone> { People.rows() }

// ## Clerks from the settings
// package.stet says who may call these.

pub type FirstClerks {}
FirstClerks is tables.Shared { name = "first_clerk" }

// The addresses that they were added with.
pub fn first_clerks() -> sql.Writable<FirstClerks, sql.Everyone> { FirstClerks.rows() }

pub type EarlierSettings {}
EarlierSettings is tables.Shared { name = "earlier_setting" }

// The hashes of those that the first four releases used.
pub fn earlier_settings() -> sql.Rows<EarlierSettings> { EarlierSettings.rows().read_only() }

// ## Divisions

pub type Divisions {}

// No statement may update a division. ledger.stet moves its close.
Divisions is tables.Shared {
  name = "division"
  fixed = ["question", "opened_at", "closes_at", "opened_by", "terms", "seats"]
}

pub Divisions is row_ids.Table {
  Key = Int
  fn column() -> row_ids.Column { Divisions.whole().ids_in("id") }
}

// Anyone may see which divisions have been called.
pub fn divisions() -> sql.Rows<Divisions> { Divisions.rows().read_only() }

pub fn divisions_to_open(edit tx: Tx, clerk: Clerk) -> sql.Writable<Divisions, sql.Everyone> {
  hold_entry(edit tx, clerk.person)
  Divisions.rows()
}

// Fails with 404 if there's no such division.
pub fn require_division(edit tx: Tx, id: Int) {
  _ = error.found(tx.one<Int>("select id from {divisions()} where id = {id}"))
}

// The same, and returns whether it has terms, which never changes.
pub fn has_terms(edit tx: Tx, id: Int) -> Bool {
  error.found(tx.one<Bool>("select terms is not null from {divisions()} where id = {id}"))
}

// Like `require_division`, and waits until no other transaction is changing its votes or window.
pub fn lock_division(edit tx: Tx, id: Int) {
  _ = error.found(tx.one<Int>("select id from {Divisions.rows()} where id = {id} for update"))
}

// ## Votes
// These can only be read here. ledger.stet writes them.

pub type RemoteVotes {}
RemoteVotes is tables.Shared { name = "remote_vote" }

pub fn remote_votes(_: Clerk) -> sql.Rows<RemoteVotes> { RemoteVotes.rows().read_only() }

pub fn own_remote_votes(member: Member) -> sql.Rows<RemoteVotes> {
  RemoteVotes.rows().where("member_id = {member.person.id}").read_only()
}

pub type LobbyVotes {}
LobbyVotes is tables.Shared { name = "lobby_vote" }

pub fn lobby_votes(_: Officer) -> sql.Rows<LobbyVotes> { LobbyVotes.rows().read_only() }

pub fn own_lobby_votes(member: Member) -> sql.Rows<LobbyVotes> {
  LobbyVotes.rows().where("member_id = {member.person.id}").read_only()
}

pub type Certificates {}
Certificates is tables.Shared { name = "certificate" }

pub fn certificates(_: Officer) -> sql.Rows<Certificates> { Certificates.rows().read_only() }

// ## The official record
// Anyone may read it, and ledger.stet writes it.

pub type Results {}
Results is tables.Shared { name = "result" }

pub fn results() -> sql.Rows<Results> { Results.rows().read_only() }

pub type ListedVotes {}
ListedVotes is tables.Shared { name = "listed_vote" }

pub fn listed_votes() -> sql.Rows<ListedVotes> { ListedVotes.rows().read_only() }

pub fn published_certificates() -> sql.Rows<Certificates> {
  Certificates.rows()
    .where("division_id in (select result.division_id from {results()})")
    .read_only()
}

// ## Changes that have yet to be logged
// package.stet says who may call these.

pub type Unlogged {}
Unlogged is tables.Shared { name = "unlogged_change" }

pub fn unlogged() -> sql.Writable<Unlogged, sql.Everyone> { Unlogged.rows() }

pub fn unlogged_times() -> jobs_sql.Times<Unlogged, tables.Nobody> {
  jobs_sql.times(Unlogged.whole(), "due_at", key: "id")
}
