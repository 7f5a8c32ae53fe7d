// Which spellings of a mail address are the same address.
import smtp
import unicode
import ./punycode

// A key for comparing addresses, which is itself a spelling. It ignores case, how an accent is
// encoded, and whether the domain is in punycode or in full-width letters.
pub fn mailbox(email: Str) -> Text {
  (name, domain) = email.cut_last('@')
  labels = (domain else "").split('.').map(label => plain_label(label))
  "{fold(name)}@{labels.join(".")}"
}

// The accents come off first, since a letter such as İ or ǰ has one built in for only one case.
fn fold(text: Str) -> Text {
  if text.is_ascii() { return text.lower_ascii() }
  unicode.nfc(unicode.fold_simple(unicode.nfd(text)))
}

fn plain_label(label: Str) -> Text {
  plain = fold(narrow(label))
  decoded = punycode.decode_label(plain) else return plain
  fold(narrow(decoded))
}

// Puts ASCII in place of its full-width forms.
fn narrow(text: Str) -> Text {
  var plain = ""
  for c in text.chars {
    plain.push_char(if c is '\u{ff01}'..='\u{ff5e}' { Char(u8(Int(c) - 0xfee0)) } else { c })
  }

  plain
}

// The address with each side of its @ in either case and either encoding of accents, and with its
// domain in punycode. Their ASCII letters are in lower case.
pub fn likely_spellings(email: Str) -> List<Text> {
  key = mailbox(email)
  (name, some(domain)) = key.cut_last('@') else panic("a key has an @")
  domains = forms(domain) + [in_punycode(domain)]
  forms(name).flat_map(left => domains.map(right => "{left}@{right}".lower_ascii()))
}

fn forms(text: Str) -> List<Text> {
  capitals = text.char_list().map(c => "{unicode.upper_char(c)}").join("")
  [text, unicode.nfd(text), unicode.nfc(capitals), unicode.nfd(capitals)]
}

// The key that earlier releases went by, which tells some spellings apart. It decides which entry a
// spelling signs in to if they enrolled one address twice, so it must never change.
pub fn earlier_key(email: Str) -> Text {
  (name, domain) = email.cut_last('@')
  unicode.fold_simple(unicode.nfc("{name}@{in_punycode(domain else "")}"))
}

// smtp only converts the domain of an address whose name is ASCII, so this makes one up.
fn in_punycode(domain: Str) -> Text {
  address = smtp.Address.parse_international("x@{domain}") else return domain
  address.with_ascii_domain().as_str().trim_prefix("x@")
}
