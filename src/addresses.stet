// What a mail address is, how it's stored, and which spellings are the same address.
import smtp
import unicode
import server/account
import ./punycode

// Both the accounts and the mail have to accept it, or its owner could never confirm it.
pub type Email = Text
  where account.is_email(it) and smtp.Address.parse_international(it) is not none,
    "isn't a mail address"

// The spelling that the roll keeps, shows and sends mail to. Only its ASCII letters are put in
// lower case, since a mail server may not know it by any other. So two that differ can still be one
// address, and `mailbox` is what tells.
pub fn as_stored(email: Str) -> Text { email.lower_ascii() }

// A key for comparing addresses, which is itself a spelling. It ignores case, how an accent is
// encoded, and whether the domain is in punycode or in full-width letters.
pub fn mailbox(email: Str) -> Text {
  (name, domain) = email.cut_last('@')
  labels = (domain else "").split('.').map(label => plain_label(label))
  "{fold(name)}@{labels.join(".")}"
}

// The accents come off first, since a letter such as İ or ǰ has one built in for only one case.
fn fold(text: Str) -> Text {
  if text.is_ascii() { return text.lower_ascii() }
  unicode.nfc(unicode.fold_simple(unicode.nfd(text)))
}

fn plain_label(label: Str) -> Text {
  plain = fold(narrow(label))
  decoded = punycode.decode_label(plain) else return plain
  fold(narrow(decoded))
}

// Puts ASCII in place of its full-width forms.
fn narrow(text: Str) -> Text {
  var plain = ""
  for c in text.chars {
    plain.push_char(if c is '\u{ff01}'..='\u{ff5e}' { Char(u8(Int(c) - 0xfee0)) } else { c })
  }

  plain
}
