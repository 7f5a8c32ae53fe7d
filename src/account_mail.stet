// The mail that shows that an address is someone's, or says that it has been taken off the roll.
import error
import settings
import smtp
import server/config
import server/db { Tx }
import server/jobs
import server/jobs_sql
import server/mail

pub type Mailer { relay: mail.Relay, sender: smtp.Address }

// Fails if a setting is missing or wrong, with a message that names it.
pub fn Mailer.from_settings() -> Mailer {
  sender = smtp.Address.parse(Env.get("MAIL_FROM") else "")
    else fail config.invalid("MAIL_FROM", "it has to be the sender's address")

  Mailer { relay: relay_from_settings(), sender }
}

fn relay_from_settings() -> mail.Relay {
  if settings.has("SMTP_LOGIN") { return mail.relay("SMTP").with_login_from_env("SMTP_LOGIN") }

  // Only a relay on this machine may go without TLS, so relay_plain fails for any other.
  mail.relay_plain("SMTP") catch _ { mail.relay("SMTP") }
}

fn Mailer.send(self, to: Str, subject: Str, text: Str, key: Str) {
  address = smtp.Address.parse_international(to)
    else fail jobs.give_up(error.other("the address can't be mailed"))

  message = smtp.Mail {
    sender: smtp.Mailbox { name: "", address: @sender },
    to: [smtp.Mailbox { name: "", address }],
    subject,
    text,
  }

  jobs.require_sent(mail.try_send_smtp(@relay, key, message))
}

// ## Codes
// Each try has a new code, so there's no key by which a mailbox could hide it as a repeat.

pub fn Mailer.send_confirmation_code(self, to: Str, code: Str) {
  subject = "Confirm your address for the chamber's divisions"
  @send(to, subject, code_text(code, "confirm your address"), key: "")
}

pub fn Mailer.send_reset_code(self, to: Str, code: Str) {
  @send(to, "Reset your password", code_text(code, "choose a new password"), key: "")
}

fn code_text(code: Str, purpose: Str) -> Text {
  "{code}\n\nUse that code within an hour to {purpose}. If you didn't ask for it, ignore this mail.\n"
}

// ## The notice to an old address

// A job's value is the address, since the roll no longer has it.
type Notices {}
Notices is jobs_sql.Queue<Text> { name = "address_notices" }

// Its reader may be a stranger, so it gives neither the entry's name nor its new address.
const notice_text = """
  A clerk has changed the address of your entry on the chamber's roll. You can no longer sign in or
  vote with this one. If you didn't expect that, tell the clerks.

  """

pub fn queue_notice(edit tx: Tx, entry_id: Int, old_email: Text) {
  Notices {}.add(edit tx, "{entry_id}", old_email)
}

// Runs until the server stops.
pub fn Mailer.send_notices(self) {
  Notices {}.run_calls(:one_peer, (_: Text, job: jobs.Job<Text>) => {
    subject = "Your address on the chamber's roll has changed"
    @send(job.value, subject, notice_text, job.idempotency_key)
  })
}
