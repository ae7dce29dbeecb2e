fn every_char() -> List<Char> {
  List.filled_by(0x110000, code => u32(code)).filter_map(Char.of)
}

test "just the spaces and the invisible characters are ignored, and a space parts two digits" {
  set_time_limit(120s)
  for char in every_char() {
    is_control = char is '\u{0}'..='\u{1f}' | '\u{7f}'..='\u{9f}'
    is_invisible = (is_control or unicode.is_default_ignorable(char)) and not char.is_space()
    expect read_the_same("a{char}b", "ab") == (is_invisible or char.is_space())
    expect read_the_same("1{char}2", "12") == is_invisible
    if is_invisible or char.is_space() { expect read_the_same("1{char} {char}2", "1 2") }
  }
}
