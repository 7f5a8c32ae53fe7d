// How people on the roll sign in and out.
import json { Json }
import server/account { Password }
import server/auth
import server/http { Anyone, NoLimit, Request, Response, SignedIn }
import server/members
import server/members_sql
import server/verbs { Verbs }
import ./access { Role }

const accounts = members_sql.Accounts { options: members.Options { names: :confirmed_emails } }

pub fn add_routes(edit router: http.Router<Text>) {
  router.with(members.slow, group => group.write("POST /login", log_in))
  router.write("POST /logout", log_out)
}

pub fn sign_in(request: http.SignInRequest) -> auth.SignIn<Text> {
  members_sql.identify_caller(request, accounts)
}

// Somebody has to enrol the others, so the first clerk comes from the settings.
pub fn add_first_clerk() {
  members.add_admin_from_env_with("CLERK_EMAIL", "CLERK_PASSWORD", accounts, 1, (tx, clerk) => {
    tx.must_change("""
      insert into {access.roll_for_accounts()} (name, email, role, account_id)
      values ('Clerk', {clerk.name.lower_ascii()}, {Role.clerk}, {clerk.id})
      """)
  })
}

data Login is Json { email: Text, password: Password }

// The library adds the session's `token` to the reply, and slows down anyone who is guessing.
fn log_in(_: Anyone<NoLimit>, request: Request, form: Login) -> Response {
  login = members.Login(form.email, form.password)
  members.log_in(request, login, accounts, (_, _) => http.json(200, json.object().finish()))
}

fn log_out(caller: SignedIn<Text>, request: Request) -> Response {
  members.log_out(request, caller, accounts)
}
