import smtp

expect decode_label("xn--mller-kva") == "müller"
expect decode_label("xn--bcher--1wa6f") == "bücher-ñ"
expect decode_label("xn--ihqwcrb4cv8a8dqg056pqjye") == "他们为什么不说中文"

test "what isn't punycode isn't read" {
  label =
    each("mller-kva", "xn--", "xn--plain-", "xn---kva", "xn--mller-kv", "xn--ü-kva", "xn--a_a")
  expect decode_label(label) is none
}

// Both ends of each range of digits, and the delimiter.
type Symbol = Int where 0 <= it < 5

test "no label panics, and one that's read isn't ASCII" (symbols: List<Symbol>) {
  label = "xn--" + symbols.map(symbol => ["a", "z", "0", "9", "-"][symbol]).join("")
  if decode_label(label) is some(text) { expect not text.is_ascii() }
}

type Letter = Int where 0 <= it < 9

test "it reads back what smtp writes" (drawn: [Letter; 10]) {
  label = "é" + drawn.map(i => ["a", "z", "7", "ü", "ß", "ς", "я", "例", "𠮷"][i]).join("")
  address = smtp.Address.parse_international("x@{label}.example") else panic("it's an address")
  written = address.with_ascii_domain()
  expect decode_label(written.as_str().trim_prefix("x@").trim_suffix(".example")) == label
}
