// Somebody has to enrol the others, so the first clerk comes from the settings. An address there
// adds a clerk only once, however it's spelled, and even if they have since been given another.
import codec
import error
import sha256
import unicode
import server/db { Tx }
import server/members
import ./access { Role }
import ./accounts { library }
import ./addresses { as_stored, mailbox }
import ./punycode
import ./roll_lookup

pub fn add_from_settings() {
  members.add_admin_from_env_with("CLERK_EMAIL", "CLERK_PASSWORD", library, 1, (tx, clerk) => {
    use_setting_once(edit tx, clerk.name)
    access.lock_roll(edit tx)
    roll_lookup.require_free_address(edit tx, access.roll_for_accounts().read_only(), clerk.name)
    tx.must_change("""
      insert into {access.roll_for_accounts()} (name, email, role, account_id)
      values ('Clerk', {as_stored(clerk.name)}, {Role.clerk}, {clerk.id})
      """)
  })
}

// The library only refuses a spelling that it has used before, and this refuses any other. Copies
// that start together save the same key, so only one of them can commit.
fn use_setting_once(edit tx: Tx, email: Str) {
  key = mailbox(email)
  used = tx.all<Text>("select email from {access.first_clerks()}")
  if used.any(other => mailbox(other) == key) or was_earlier_setting(edit tx, email) {
    fail error.conflict("A clerk has been added with that address before.")
  }

  tx.must_change("insert into {access.first_clerks()} (email) values ({key})")
}

// ## For a setting that one of the first four releases used
// They kept only the accounts library's hash of it. That can't be compared by `mailbox`, so this
// hashes the spellings that it's likely to have had.

fn was_earlier_setting(edit tx: Tx, email: Str) -> Bool {
  hashes = tx.all<Text>("select hash from {access.earlier_settings()}")
  likely_spellings(email).any(spelling => hashes.has(codec.hex(sha256.sha256(spelling))))
}

// The address with each side of its @ in either case and either encoding of accents, and with its
// domain in punycode. Their ASCII letters are in lower case, as they were when the library hashed
// them.
fn likely_spellings(email: Str) -> List<Text> {
  key = mailbox(email)
  (name, some(domain)) = key.cut_last('@') else panic("a key has an @")
  domains = forms(domain) + [punycode.encode_domain(domain)]
  forms(name).flat_map(left => domains.map(right => "{left}@{right}".lower_ascii()))
}

fn forms(text: Str) -> List<Text> {
  capitals = text.char_list().map(c => "{unicode.upper_char(c)}").join("")
  [text, unicode.nfd(text), unicode.nfc(capitals), unicode.nfd(capitals)]
}
