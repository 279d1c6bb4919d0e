expect trim("") == ""

test "a character is taken off just when it's blank, and only at the ends" {
  for code in 0..=0x10ffff {
    char = Char.of(u32(code)) else continue
    padded = "{char}a{char}b{char}"
    expect trim(padded) == if "{char}".is_blank() { "a{char}b" } else { padded }
  }
}
