import unicode

// The dotless ı is left out, since its capital is also that of i.
test "every letter is the same address in each case and with its accents encoded either way" {
  for code in 0x80..0x20000 {
    letter = Char.of(u32(code)) else continue
    if letter == '\u{131}' or not (unicode.is_lower(letter) or unicode.is_upper(letter)) {
      continue
    }

    parts = unicode.nfd("{letter}").char_list()
    capitals = parts.map(part => "{unicode.upper_char(part)}").join("")
    smalls = parts.map(part => "{unicode.lower_char(part)}").join("")
    wanted = mailbox("{letter}@{letter}.example")
    for spelling in [capitals, smalls, unicode.nfc(capitals), unicode.nfc(smalls)] {
      expect mailbox("{spelling}@{spelling}.example") == wanted
    }
  }
}
