test "a character is trimmed from both ends if it's blank, and otherwise from neither" {
  for code in 0..=0x10ffff {
    c = Char.of(u32(code)) else continue
    text = "{c}a{c}b{c}"
    expect trim_spaces(text) == if "{c}".is_blank() { "a{c}b" } else { text }
  }
}
