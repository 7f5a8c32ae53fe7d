// How people on the roll confirm their address, and sign in. An account is only made as its address
// is confirmed, and its owner chooses the password. So no clerk ever holds a member's password, and
// no stranger can sign up with a member's address first.
import codec
import error
import json { Json }
import sha256
import sql { Row }
import server/account { Password }
import server/auth
import server/db
import server/email_codes
import server/http { Anyone, NoLimit, Request, Response, SignedIn }
import server/members
import server/members_sql
import server/password_reset
import server/verbs { Verbs }
import ./access { People, Role }
import ./account_mail { Mailer }
import ./addresses
import ./roll_lookup

// A whole chamber may join within an hour, from the one address of its building.
const max_hourly_per_ip = 5_000

const accounts = members_sql.Accounts {
  options: members.Options {
    names: :confirmed_emails,
    max_hourly_sign_ups_per_ip: max_hourly_per_ip,
  },
}

pub fn add_routes(edit router: http.Router<Text>, mailer: Mailer) {
  from mailer

  router.write("POST /join/code", request_confirmation_code)
  router.write("POST /password/code", request_reset_code)
  router.write("POST /logout", log_out)
  router.with(members.slow, group => {
    group.write("POST /join", join)
    group.write("POST /login", log_in)
    group.write("POST /password", reset_password)
  })

  router.background(() => email_codes.send_codes(accounts, (address, code) => {
    if is_expected_to_join(address.as_str()) {
      mailer.send_confirmation_code(address.as_str(), code)
    }
  }))

  router.background(() => send_reset_codes(mailer))
  router.background(() => mailer.send_notices())
}

pub fn sign_in(request: http.SignInRequest) -> auth.SignIn<Text> {
  members_sql.identify_caller(request, accounts)
}

// Somebody has to enrol the others, so the first clerk comes from the settings.
pub fn add_first_clerk() {
  members.add_admin_from_env_with("CLERK_EMAIL", "CLERK_PASSWORD", accounts, 1, (tx, clerk) => {
    use_setting_once(edit tx, clerk.name)
    access.lock_roll(edit tx)
    roll_lookup.require_free_address(edit tx, access.roll_for_accounts().read_only(), clerk.name)
    tx.must_change("""
      insert into {access.roll_for_accounts()} (name, email, role, account_id)
      values ('Clerk', {addresses.as_stored(clerk.name)}, {Role.clerk}, {clerk.id})
      """)
  })
}

// The library only refuses a spelling that it has used before, and this refuses any other. Copies
// that start together save the same key, so only one of them can commit.
fn use_setting_once(edit tx: db.Tx, email: Str) {
  key = addresses.mailbox(email)
  used = tx.all<Text>("select email from {access.first_clerks()}")
  if used.any(other => addresses.mailbox(other) == key) or was_used_before_upgrade(edit tx, email) {
    fail error.conflict("A clerk has been added with that address before.")
  }

  tx.must_change("insert into {access.first_clerks()} (email) values ({key})")
}

fn was_used_before_upgrade(edit tx: db.Tx, email: Str) -> Bool {
  hashes = tx.all<Text>("select hash from {access.earlier_settings()}")
  addresses.likely_spellings(email).any(spelling => hashes.has(codec.hex(sha256.sha256(spelling))))
}

// The library keeps codes, accounts and limits by an address's spelling, so it's only given this
// one.
fn roll_spelling(typed: Str) -> Text {
  roll_lookup.usual_spelling(access.roll_for_accounts().read_only(), typed)
}

// ## Joining

data CodeRequest is Json { email: Text }

// Whether to mail a code is only decided when it's due, so the reply can't show who is on the roll.
fn request_confirmation_code(_: Anyone<NoLimit>, request: Request, form: CodeRequest) -> Response {
  email_codes.request(request, roll_spelling(form.email), accounts, max_hourly_per_ip)
  http.empty(202)
}

// The entry that this address may still claim, if there is one.
fn unclaimed_entry(email: Str) -> sql.Writable<People, sql.Everyone> {
  access.roll_for_accounts()
    .where("email = {addresses.as_stored(email)} and is_active and account_id is null")
}

fn is_expected_to_join(email: Str) -> Bool {
  db.one<Int>("select id from {unclaimed_entry(email)}") is not none
}

data Join is Json { email: Text, code: Text, password: Password }
data Joined is Json, Row { id: Int, name: Text, role: Role }

fn join(_: Anyone<NoLimit>, request: Request, form: Join) -> Response {
  email = roll_spelling(form.email)

  // This comes first, or the sign-up's 409 would tell anyone who has joined.
  if not email_codes.is_valid(email, form.code, accounts) {
    fail error.forbidden("That code is wrong, or has expired.", code: "bad_code")
  }

  login = members.Login(email, form.password)
  members.sign_up_and_log_in(request, login, accounts, (tx, new) => {
    email_codes.confirm(edit tx, new.owner(), form.code, accounts)
    http.json(201, json.encode(claim_entry(edit tx, email, new.id)))
  })
}

fn claim_entry(edit tx: db.Tx, email: Str, account_id: Str) -> Joined {
  tx.execute_one<Joined>("""
    update {unclaimed_entry(email)} set account_id = {account_id}, confirmed_at = now() returning *
    """)
    else fail access.not_on_roll()
}

// A code is kept by its address alone. So call this when an entry is given an address, or one that
// was mailed for an earlier entry would claim it.
pub fn end_joining_codes(edit tx: db.Tx, email: Str) {
  email_codes.end_all(edit tx, email, accounts)
}

// ## Losing an address

// Waits for the account's writes that are under way, and keeps out any more.
pub fn end_sessions(edit tx: db.Tx, account_id: Str) {
  // It's not found if another clerk has just closed it.
  permission = members.allowed_by_app()
  members.end_sessions(
    edit tx,
    account_id,
    permission,
    accounts,
  ) catch error.Error { status: 404, .. } {}
}

// Ends an account's sessions, password and codes, frees its address, and tells its owner. Take it
// off its entry first.
pub fn close_account(edit tx: db.Tx, entry_id: Int, account_id: Str, email: Text) {
  members.remove_account(edit tx, account_id, members.allowed_by_app(), accounts)
  end_joining_codes(edit tx, email)
  account_mail.queue_notice(edit tx, entry_id, email)
}

// ## Signing in

data Login is Json { email: Text, password: Password }

// The library adds the session's `token` to the reply, and slows down anyone who is guessing.
fn log_in(_: Anyone<NoLimit>, request: Request, form: Login) -> Response {
  login = members.Login(roll_spelling(form.email), form.password)
  members.log_in(request, login, accounts, (_, _) => http.json(200, json.object().finish()))
}

fn log_out(caller: SignedIn<Text>, request: Request) -> Response {
  members.log_out(request, caller, accounts)
}

// ## A forgotten password
// Without this, a clerk would have to enrol the member again, under a second id.

fn request_reset_code(_: Anyone<NoLimit>, request: Request, form: CodeRequest) -> Response {
  password_reset.request_code(request, roll_spelling(form.email), accounts, max_hourly_per_ip)
  http.empty(202)
}

// Runs until the server stops. An old account's name is in the case that its owner typed, so this
// mails the roll's address instead.
fn send_reset_codes(mailer: Mailer) {
  password_reset.send_codes(accounts, goes_to_name: true, (account, code) => {
    entry = access.roll_for_accounts().where("account_id = {account.id}")
    address = db.one<Text>("select email from {entry}") else return
    mailer.send_reset_code(address, code)
  })
}

data NewPassword is Json { code: Text, password: Password }

fn reset_password(_: Anyone<NoLimit>, request: Request, form: NewPassword) -> Response {
  password_reset.finish(request, form.code, form.password, accounts, (_, _) => http.empty(204))
}
