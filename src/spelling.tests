fn every_char() -> List<Char> {
  List.filled_by(0x110000, code => u32(code)).filter_map(Char.of)
}

test "just the spaces and the invisible characters are ignored, and a space parts two digits" {
  set_time_limit(120s)
  for char in every_char() {
    is_control = char is '\u{0}'..='\u{1f}' | '\u{7f}'..='\u{9f}'
    is_invisible = (is_control or unicode.is_default_ignorable(char)) and not char.is_space()
    expect read_the_same("a{char}b", "ab") == (is_invisible or char.is_space())
    expect read_the_same("1{char}2", "12") == is_invisible
    if is_invisible or char.is_space() { expect read_the_same("1{char} {char}2", "1 2") }
  }
}

test "every character reads the same in either case, and however it's encoded" {
  set_time_limit(120s)
  for char in every_char() {
    text = "{char}"
    expect read_the_same(text, "{unicode.upper_char(char)}")
    expect read_the_same(text, "{unicode.lower_char(char)}")
    expect read_the_same(text, unicode.nfd(text))
  }
}

test "the dot of İ is part of the letter, and any other dot is an accent" {
  expect read_the_same("ị", each("İ\u{323}", "I\u{307}\u{323}", "ı\u{323}"))
  expect read_the_same("í", each("İ\u{301}", "ı\u{301}"))
  expect not read_the_same("í", "í\u{307}")
  expect not read_the_same("iz", "iż")
}

test "an accent counts on every letter that isn't Greek, and on none that is" {
  set_time_limit(120s)

  // These are the acute, grave, circumflex and diaeresis, and the two breathings.
  accents = "\u{301}\u{300}\u{342}\u{308}\u{313}\u{314}"
  for letter in every_char().filter(unicode.is_letter) {
    // The micro sign is a μ in another encoding.
    is_greek = unicode.script(letter) == :greek or letter == '\u{b5}'
    for accent in accents.chars {
      expect read_the_same("{letter}{accent}", "{letter}") == is_greek
    }
  }
}

test "an iota subscript is an iota, and not an accent" {
  expect read_the_same("ᾄδω", each("ΑΙΔΩ", "αιδω"))
  expect not read_the_same("ᾄδω", "αδω")
}

// Evens out only case, the width of a gap, Unicode's invisible characters and how an accent is
// encoded. That's the part of the rule that `unicode` does by itself, with none of `key`'s loops,
// so the next two tests use it to check those loops from both sides. They must never part texts
// that this joins, and may change a character further only where README.md says so.
fn plainly(text: Str) -> Text {
  visible = Text.from_chars(text.char_list().filter(char => not unicode.is_default_ignorable(char)))
  unicode.fold_simple(unicode.nfd(unicode.words(visible).join(" ")))
}

// Each of these is treated specially by some step, or changes how its neighbors are.
const awkward = "a1iİıαᾳΪ \t\u{0}\u{200b}\u{301}\u{307}\u{323}\u{345}"

test "texts that are plainly the same read the same, whatever meets in them" {
  set_time_limit(120s)
  var texts: List<Text> = [""]
  for _ in 0..4 {
    texts = texts.flat_map(text => awkward.char_list().map(char => "{text}{char}"))
  }

  for text in texts { expect read_the_same(text, plainly(text)) }
}

test "no character is taken for another, but for the Turkish i and accented Greek" {
  set_time_limit(120s)
  for char in every_char() {
    plain = plainly("{char}").char_list()
    first = plain.first() else continue
    if unicode.category(char) == :control { continue }

    expected: Text = if char is 'ı' | 'İ' {
      "i"
    } else if unicode.script(first) == :greek and unicode.is_letter(first) {
      Text.from_chars(plain.filter(unicode.is_letter))
    } else {
      Text.from_chars(plain)
    }

    expect key("{char}") == expected
  }
}
