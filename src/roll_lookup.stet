// Finding an address on the roll, however it's spelled. Each caller passes the entries that it may
// see.
import error
import sql { Row }
import unicode
import server/db { Tx }
import ./access { People }
import ./addresses { Email, as_stored, mailbox }
import ./punycode

// Fails if one of `entries` has this address, in any spelling. The table's unique index only finds
// the same spelling.
pub fn require_free_address(edit tx: Tx, entries: sql.Rows<People>, email: Str) {
  wanted = mailbox(email)
  if tx.all<Text>("select email from {entries}").any(other => mailbox(other) == wanted) {
    fail error.conflict("That address is already on the roll.", code: "email_taken")
  }
}

data Candidate is Row { email: Text, is_in_use: Bool }

// Returns an address as `entries` spell it. One that they don't have gets a single spelling too, so
// that a limit which its spellings share doesn't show who is on the roll.
pub fn usual_spelling(entries: sql.Rows<People>, typed: Str) -> Text {
  wanted = mailbox(typed)
  if Email.of(typed) is none and Email.of(wanted) is none { return typed }

  // Anyone can ask for this, so it doesn't read the whole roll. A name that's ASCII is stored just
  // as it is in its key.
  candidates = db.all<Candidate>("""
    select email, is_active or account_id is not null as is_in_use
    from {entries}, lateral (select split_part(person.email, '@', 1) as local_part) parts
    where local_part = {wanted.cut('@').0} or octet_length(local_part) > length(local_part)
    order by is_active desc, email = {as_stored(typed)} desc, id
    """)

  same = candidates.filter(entry => mailbox(entry.email) == wanted)
  if earlier_choice(same, typed) is some(email) { return email }
  if same.first() is some(entry) { return entry.email }
  if Email.of(wanted) is none { typed } else { wanted }
}

// ## For a roll from the first four releases
// They told some spellings apart, so it may have one address twice.

// A spelling keeps to the entry that it led to then, unless that's of no use to anyone.
fn earlier_choice(same: [Candidate], typed: Str) -> Text? {
  entry = try same.first_where(other => earlier_key(other.email) == earlier_key(typed))
  if entry.is_in_use { entry.email } else { none }
}

// What those releases had in place of `mailbox`. It decides who signs in to which entry, so it must
// never change.
fn earlier_key(email: Str) -> Text {
  (name, domain) = email.cut_last('@')
  unicode.fold_simple(unicode.nfc("{name}@{punycode.encode_domain(domain else "")}"))
}
