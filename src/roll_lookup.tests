// Otherwise someone who could sign in by a spelling wouldn't be found by it.
test "spellings that the first four releases took for one address are still one" {
  for code in 0x80..0x20000 {
    c = Char.of(u32(code)) else continue
    email = "a{c}@a{c}.example"
    expect mailbox(earlier_key(email)) == mailbox(email)
  }
}
