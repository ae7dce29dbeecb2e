fn every_char() -> List<Char> {
  List.filled_by(0x110000, code => u32(code)).filter_map(Char.of)
}

test "just the spaces and the invisible characters are ignored, and a space parts two digits" {
  set_time_limit(120s)
  for char in every_char() {
    is_control = char is '\u{0}'..='\u{1f}' | '\u{7f}'..='\u{9f}'
    is_invisible = (is_control or unicode.is_default_ignorable(char)) and not char.is_space()
    expect read_the_same("a{char}b", "ab") == (is_invisible or char.is_space())
    expect read_the_same("1{char}2", "12") == is_invisible
    if is_invisible or char.is_space() { expect read_the_same("1{char} {char}2", "1 2") }
  }
}

test "every character reads the same in either case, and however it's encoded" {
  set_time_limit(120s)
  for char in every_char() {
    text = "{char}"
    expect read_the_same(text, "{unicode.upper_char(char)}")
    expect read_the_same(text, "{unicode.lower_char(char)}")
    expect read_the_same(text, unicode.nfd(text))
  }
}

test "the dot of İ is part of the letter, and any other dot is an accent" {
  expect read_the_same("ị", each("İ\u{323}", "I\u{307}\u{323}", "ı\u{323}"))
  expect read_the_same("í", each("İ\u{301}", "ı\u{301}"))
  expect not read_the_same("í", "í\u{307}")
  expect not read_the_same("iz", "iż")
}

test "an accent counts on every letter that isn't Greek, and on none that is" {
  set_time_limit(120s)

  // These are the acute, grave, circumflex and diaeresis, and the two breathings.
  accents = "\u{301}\u{300}\u{342}\u{308}\u{313}\u{314}"
  for letter in every_char().filter(unicode.is_letter) {
    // The micro sign is a μ in another encoding.
    is_greek = unicode.script(letter) == :greek or letter == '\u{b5}'
    for accent in accents.chars {
      expect read_the_same("{letter}{accent}", "{letter}") == is_greek
    }
  }
}

test "an iota subscript is an iota, and not an accent" {
  expect read_the_same("ᾄδω", each("ΑΙΔΩ", "αιδω"))
  expect not read_the_same("ᾄδω", "αδω")
}
