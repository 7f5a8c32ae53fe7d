// The mail that shows that an address is someone's, or says that it has been taken off the roll.
import error
import settings
import smtp
import server/config
import server/db { Tx }
import server/jobs
import server/jobs_sql
import server/mail
import server/members_sql
import server/password_reset

pub type Mailer { relay: mail.Relay, sender: smtp.Address }

// Fails if a setting is missing or wrong, with a message that names it.
pub fn Mailer.from_settings() -> Mailer {
  sender = smtp.Address.parse(Env.get("MAIL_FROM") else "")
    else fail config.invalid("MAIL_FROM", "it has to be the sender's address")

  Mailer { relay: relay_from_settings(), sender }
}

fn relay_from_settings() -> mail.Relay {
  if settings.has("SMTP_LOGIN") { return mail.relay("SMTP").with_login_from_env("SMTP_LOGIN") }

  // Only a relay on this machine may go without TLS, so relay_plain fails for any other.
  mail.relay_plain("SMTP") catch _ { mail.relay("SMTP") }
}

pub fn Mailer.send_confirmation_code(self, to: smtp.Address, code: Str) {
  // Each try has a new code, so there's no key by which a mailbox could hide it as a repeat.
  subject = "Confirm your address for the chamber's divisions"
  @send(to, subject, code_text(code, "confirm your address"), key: "")
}

fn Mailer.send(self, to: smtp.Address, subject: Str, text: Str, key: Str) {
  message = smtp.Mail {
    sender: smtp.Mailbox { name: "", address: @sender },
    to: [smtp.Mailbox { name: "", address: to }],
    subject,
    text,
  }

  jobs.require_sent(mail.try_send_smtp(@relay, key, message))
}

// Runs until the server stops.
pub fn Mailer.send_reset_codes(self, accounts: members_sql.Accounts) {
  with mail.Transport = @relay {
    password_reset.mail_codes(
      @sender.as_str(),
      accounts,
      code => code_text(code, "choose a new password"),
    )
  }
}

fn code_text(code: Str, purpose: Str) -> Text {
  "{code}\n\nUse that code within an hour to {purpose}. If you didn't ask for it, ignore this mail.\n"
}

// ## The notice to an old address

// A job's value is the address, since the roll no longer has it.
type Notices {}
Notices is jobs_sql.Queue<Text> { name = "address_notices" }

// Its reader may be a stranger, so it gives neither the entry's name nor its new address.
const notice_text = """
  A clerk has changed the address of your entry on the chamber's roll. You can no longer sign in or
  vote with this one. If you didn't expect that, tell the clerks.

  """

pub fn queue_notice(edit tx: Tx, entry_id: Int, old_email: Text) {
  Notices {}.add(edit tx, "{entry_id}", old_email)
}

// Runs until the server stops.
pub fn Mailer.send_notices(self) {
  Notices {}.run_calls(:one_peer, (_: Text, job: jobs.Job<Text>) => {
    to = smtp.Address.parse_international(job.value)
      else fail jobs.give_up(error.other("the old address can't be mailed"))

    @send(to, "Your address on the chamber's roll has changed", notice_text, job.idempotency_key)
  })
}
