// Generated ways of typing a word, for the tests of which texts read the same.
import unicode

// These all read differently, though some come close.
pub table Word  | text: Str {
  road_signs    | "road signs"
  road_sign     | "road sign"
  speed         | "50 km/h"
  mixed_number  | "1 1/2"
  fraction      | "11/2"
  arabic_12     | "١٢"
  arabic_1_2    | "١ ٢"
  pave          | "pave"
  cobble        | "pavé"
  mass          | "masse"
  sizes         | "maße"
  twenty_two    | "22"
  two_squared   | "2²"
  first_aid     | "ilk yardım"
  if_only       | "si"
  yes           | "sí"
  dot_below     | "sị"
  cyrillic_b    | "б"
  short_i       | "й"
  cyrillic_i    | "и"
  may           | "Μάιος"
  mixed_scripts | "ά é"
  mixed_plain   | "ά e"
  yield         | "δώσε προτεραιότητα"
}

// Ways of typing or pasting a word that leave it the same word.
pub type Quirk =
  | capitals
  | greek_capitals
  | other_i(LetterI)
  | loose_accents
  | no_break_space
  | double_space
  | extra_space(Space, at: u8)
  | missing_space(at: u8)
  | invisible(Hidden, at: u8)

pub table LetterI | char: Char {
  small           | 'i'
  dotless         | 'ı'
  capital         | 'I'
  dotted_capital  | 'İ'
}

pub table Space | char: Char {
  plain         | ' '
  tab           | '\t'
  new_line      | '\n'
  next_line     | '\u{85}'
  narrow        | '\u{202f}'
  ideographic   | '\u{3000}'
}

pub table Hidden   | char: Char {
  nul              | '\u{0}'
  unit_separator   | '\u{1f}'
  delete           | '\u{7f}'
  soft_hyphen      | '\u{ad}'
  zero_width_space | '\u{200b}'
  direction_mark   | '\u{200f}'
  byte_order_mark  | '\u{feff}'
}

pub data Typed { word: Word, quirks: List<Quirk> }

pub fn Typed.text(self) -> Text {
  var text: Text = @word.text
  for quirk in @quirks {
    text = match quirk {
      :capitals => Text.from_chars(text.char_list().map(unicode.upper_char))
      :greek_capitals => in_greek_capitals(text)
      :other_i(other) => Text.from_chars(unicode.nfd(text).char_list().map(char => {
        if LetterI.all.any(each => each.char == char) { other.char } else { char }
      }))
      :loose_accents => unicode.nfd(text)
      :no_break_space => text.replace(" ", "\u{a0}")
      :double_space => text.replace("  ", " ").replace(" ", "  ")
      :extra_space(space, at) => with_extra_space(text.char_list(), space, at)
      :missing_space(at) => with_missing_space(text.char_list(), at)
      :invisible(hidden, at) => {
        var chars = text.char_list()
        chars.insert(Int(at) % (chars.size + 1), hidden.char)
        Text.from_chars(chars)
      }
    }
  }

  text
}

// Capitals have no stress accent, and may gain a diaeresis in its place.
fn in_greek_capitals(text: Str) -> Text {
  var written = unicode.nfc(text)
  for (small, capital) in [("άι", "ΑΪ"), ("ά", "Α"), ("ό", "Ο"), ("ώ", "Ω")] {
    written = written.replace(small, capital)
  }

  Text.from_chars(written.char_list().map(unicode.upper_char))
}

// A space beside such a character isn't one between two digits.
fn keeps_digits_apart(char: Char) -> Bool {
  unicode.is_printable(char) and not char.is_space() and not unicode.is_digit(char)
}

fn with_extra_space(take chars: List<Char>, space: Space, near: u8) -> Text {
  at = Int(near) % chars.size
  if at > 0 and chars[at - 1..at + 1].any(keeps_digits_apart) { chars.insert(at, space.char) }
  Text.from_chars(chars)
}

fn with_missing_space(take chars: List<Char>, near: u8) -> Text {
  at = Int(near) % chars.size
  if chars[at].is_space() and chars[at - 1..at + 2].any(keeps_digits_apart) { _ = chars.remove(at) }
  Text.from_chars(chars)
}
