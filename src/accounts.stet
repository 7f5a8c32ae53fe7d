// How people on the roll confirm their address, and sign in. An account is only made as its address
// is confirmed, and its owner chooses the password. So no clerk ever holds a member's password, and
// no stranger can sign up with a member's address first.
import error
import json { Json }
import sql { Row }
import server/account { Password }
import server/auth
import server/db
import server/email_codes
import server/http { Anyone, NoLimit, Request, Response, SignedIn }
import server/members
import server/members_sql
import server/password_reset
import server/verbs { Verbs }
import ./access { People, Role }
import ./account_mail { Mailer }
import ./addresses
import ./roll_lookup

// A whole chamber may join within an hour, from the one address of its building.
const max_hourly_per_ip = 5_000

// How the accounts library is set up, which each call to it is given.
pub const library = members_sql.Accounts {
  options: members.Options {
    names: :confirmed_emails,
    max_hourly_sign_ups_per_ip: max_hourly_per_ip,
  },
}

pub fn add_routes(edit router: http.Router<Text>, mailer: Mailer) {
  from mailer

  router.write("POST /join/code", request_confirmation_code)
  router.write("POST /password/code", request_reset_code)
  router.write("POST /logout", log_out)
  router.with(members.slow, group => {
    group.write("POST /join", join)
    group.write("POST /login", log_in)
    group.write("POST /password", reset_password)
  })

  router.background(() => email_codes.send_codes(library, (address, code) => {
    if is_expected_to_join(address.as_str()) {
      mailer.send_confirmation_code(address.as_str(), code)
    }
  }))

  router.background(() => send_reset_codes(mailer))
  router.background(() => mailer.send_notices())
}

pub fn sign_in(request: http.SignInRequest) -> auth.SignIn<Text> {
  members_sql.identify_caller(request, library)
}

// The library keeps codes, accounts and limits by an address's spelling, so it's only given this
// one.
fn roll_spelling(typed: Str) -> Text {
  roll_lookup.usual_spelling(access.roll_for_accounts().read_only(), typed)
}

// ## Joining

data CodeRequest is Json { email: Text }

// Whether to mail a code is only decided when it's due, so the reply can't show who is on the roll.
fn request_confirmation_code(_: Anyone<NoLimit>, request: Request, form: CodeRequest) -> Response {
  email_codes.request(request, roll_spelling(form.email), library, max_hourly_per_ip)
  http.empty(202)
}

// The entry that this address may still claim, if there is one.
fn unclaimed_entry(email: Str) -> sql.Writable<People, sql.Everyone> {
  access.roll_for_accounts()
    .where("email = {addresses.as_stored(email)} and is_active and account_id is null")
}

fn is_expected_to_join(email: Str) -> Bool {
  db.one<Int>("select id from {unclaimed_entry(email)}") is not none
}

data Join is Json { email: Text, code: Text, password: Password }
data Joined is Json, Row { id: Int, name: Text, role: Role }

fn join(_: Anyone<NoLimit>, request: Request, form: Join) -> Response {
  email = roll_spelling(form.email)

  // This comes first, or the sign-up's 409 would tell anyone who has joined.
  if not email_codes.is_valid(email, form.code, library) {
    fail error.forbidden("That code is wrong, or has expired.", code: "bad_code")
  }

  login = members.Login(email, form.password)
  members.sign_up_and_log_in(request, login, library, (tx, new) => {
    email_codes.confirm(edit tx, new.owner(), form.code, library)
    http.json(201, json.encode(claim_entry(edit tx, email, new.id)))
  })
}

fn claim_entry(edit tx: db.Tx, email: Str, account_id: Str) -> Joined {
  tx.execute_one<Joined>("""
    update {unclaimed_entry(email)} set account_id = {account_id}, confirmed_at = now() returning *
    """)
    else fail access.not_on_roll()
}

// A code is kept by its address alone. So call this when an entry is given an address, or one that
// was mailed for an earlier entry would claim it.
pub fn end_joining_codes(edit tx: db.Tx, email: Str) {
  email_codes.end_all(edit tx, email, library)
}

// ## Losing an address

// Waits for the account's writes that are under way, and keeps out any more.
pub fn end_sessions(edit tx: db.Tx, account_id: Str) {
  // It's not found if another clerk has just closed it.
  permission = members.allowed_by_app()
  members.end_sessions(
    edit tx,
    account_id,
    permission,
    library,
  ) catch error.Error { status: 404, .. } {}
}

// Ends an account's sessions, password and codes, frees its address, and tells its owner. Take it
// off its entry first.
pub fn close_account(edit tx: db.Tx, entry_id: Int, account_id: Str, email: Text) {
  members.remove_account(edit tx, account_id, members.allowed_by_app(), library)
  end_joining_codes(edit tx, email)
  account_mail.queue_notice(edit tx, entry_id, email)
}

// ## Signing in

data Login is Json { email: Text, password: Password }

// The library adds the session's `token` to the reply, and slows down anyone who is guessing.
fn log_in(_: Anyone<NoLimit>, request: Request, form: Login) -> Response {
  login = members.Login(roll_spelling(form.email), form.password)
  members.log_in(request, login, library, (_, _) => http.json(200, json.object().finish()))
}

fn log_out(caller: SignedIn<Text>, request: Request) -> Response {
  members.log_out(request, caller, library)
}

// ## A forgotten password
// Without this, a clerk would have to enrol the member again, under a second id.

fn request_reset_code(_: Anyone<NoLimit>, request: Request, form: CodeRequest) -> Response {
  password_reset.request_code(request, roll_spelling(form.email), library, max_hourly_per_ip)
  http.empty(202)
}

// Runs until the server stops. An old account's name is in the case that its owner typed, so this
// mails the roll's address instead.
fn send_reset_codes(mailer: Mailer) {
  password_reset.send_codes(library, goes_to_name: true, (account, code) => {
    entry = access.roll_for_accounts().where("account_id = {account.id}")
    address = db.one<Text>("select email from {entry}") else return
    mailer.send_reset_code(address, code)
  })
}

data NewPassword is Json { code: Text, password: Password }

fn reset_password(_: Anyone<NoLimit>, request: Request, form: NewPassword) -> Response {
  password_reset.finish(request, form.code, form.password, library, (_, _) => http.empty(204))
}
