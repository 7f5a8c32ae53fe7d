// The mail that shows that an address is someone's.
import settings
import smtp
import server/config
import server/jobs
import server/mail
import server/members_sql
import server/password_reset

pub type Mailer { relay: mail.Relay, sender: smtp.Address }

// Fails if a setting is missing or wrong, with a message that names it.
pub fn Mailer.from_settings() -> Mailer {
  sender = smtp.Address.parse(Env.get("MAIL_FROM") else "")
    else fail config.invalid("MAIL_FROM", "it has to be the sender's address")

  Mailer { relay: relay_from_settings(), sender }
}

fn relay_from_settings() -> mail.Relay {
  if settings.has("SMTP_LOGIN") { return mail.relay("SMTP").with_login_from_env("SMTP_LOGIN") }

  // Only a relay on this machine may go without TLS, so relay_plain fails for any other.
  mail.relay_plain("SMTP") catch _ { mail.relay("SMTP") }
}

pub fn Mailer.send_confirmation_code(self, to: smtp.Address, code: Str) {
  message = smtp.Mail {
    sender: smtp.Mailbox { name: "", address: @sender },
    to: [smtp.Mailbox { name: "", address: to }],
    subject: "Confirm your address for the chamber's divisions",
    text: code_text(code, "confirm your address"),
  }

  // Each try has a new code, so there's no key by which a mailbox could hide it as a repeat.
  jobs.require_sent(mail.try_send_smtp(@relay, "", message))
}

// Runs until the server stops.
pub fn Mailer.send_reset_codes(self, accounts: members_sql.Accounts) {
  with mail.Transport = @relay {
    password_reset.mail_codes(
      @sender.as_str(),
      accounts,
      code => code_text(code, "choose a new password"),
    )
  }
}

fn code_text(code: Str, purpose: Str) -> Text {
  "{code}\n\nUse that code within an hour to {purpose}. If you didn't ask for it, ignore this mail.\n"
}
