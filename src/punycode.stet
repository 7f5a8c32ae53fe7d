// The ASCII form of a domain, as RFC 3492 gives it. smtp can write it, but can't read it.
import smtp

const max_label_bytes = 63
const max_code = 0x10ffff

// The RFC's parameters, by its names.
const base = 36
const tmin = 1
const tmax = 26
const skew = 38
const damp = 700

// Returns a domain that smtp refuses as it is. smtp only converts the domain of an address whose
// name is ASCII, so this makes one up.
pub fn encode_domain(domain: Str) -> Text {
  address = smtp.Address.parse_international("x@{domain}") else return domain
  address.with_ascii_domain().as_str().trim_prefix("x@")
}

// Returns none unless the label is the punycode, in lower case, of one that isn't ASCII.
pub fn decode_label(label: Str) -> Text? {
  encoded = try label.strip_prefix("xn--")
  if label.size > max_label_bytes or not label.is_ascii() { return none }
  (plain, digits) = match encoded.bytes.find_last('-') {
    some(at) if at > 0 => (encoded[..at], encoded[at + 1..])
    else => ("", encoded)
  }

  if digits.is_empty() { return none }
  var chars = plain.char_list(), code = 0x80, place = 0, bias = 72, at = 0
  while at < digits.size {
    is_first = at == 0
    delta = try read_number(digits, edit at, bias)
    places = chars.size + 1
    bias = adapt(delta, places, is_first)
    code += (place + delta) / places
    place = (place + delta) % places
    chars.insert(place, try Char.of(try u32.of(code)))
    place += 1
  }

  chars.map(c => "{c}").join("")
}

fn read_number(digits: Str, edit at: Int, bias: Int) -> Int? {
  var number = 0, weight = 1, k = base
  loop {
    digit = try digit_value(try digits.get(at))
    at += 1
    number += digit * weight
    if number > max_code * max_label_bytes { return none }  // It would skip past every character.
    threshold = (k - bias).clamp(tmin, tmax)
    if digit < threshold { return number }
    weight *= base - threshold
    k += base
  }
}

table digit_value(byte: u8) -> Int? {
  'a'..='z' => Int(byte - 'a')
  '0'..='9' => Int(byte - '0') + 26
  else      => none
}

fn adapt(delta: Int, places: Int, is_first: Bool) -> Int {
  var scaled = if is_first { delta / damp } else { delta / 2 }, k = 0
  scaled += scaled / places
  while scaled > (base - tmin) * tmax / 2 {
    scaled /= base - tmin
    k += base
  }

  k + (base - tmin + 1) * scaled / (scaled + skew)
}
