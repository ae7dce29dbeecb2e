import time { Date }
import unicode

// Day 1 is 2027-01-01.
pub fn day(number: Int) -> Date {
  Date { year: 2027, month: 1, day: 1 }.plus_days(number - 1) else panic("that's a date")
}

// These all read differently, though some come close.
pub table Word | text: Str {
  road_signs   | "road signs"
  roads_igns   | "roads igns"
  pave         | "pave"
  cobble       | "pavé"
  mass         | "masse"
  sizes        | "maße"
  twenty_two   | "22"
  two_squared  | "2²"
  cyrillic_b   | "б"
  yield        | "δώσε προτεραιότητα"
}

// Ways of typing or pasting a word that leave it the same word.
pub type Quirk =
  | capitals
  | loose_accents
  | no_break_space
  | double_space
  | invisible(Hidden, at: u8)

pub table Hidden   | char: Char {
  soft_hyphen      | '\u{ad}'
  zero_width_space | '\u{200b}'
  direction_mark   | '\u{200f}'
  byte_order_mark  | '\u{feff}'
}

pub data Typed { word: Word, quirks: List<Quirk> }

pub fn Typed.text(self) -> Text {
  var text: Text = @word.text
  for quirk in @quirks {
    text = match quirk {
      :capitals => Text.from_chars(text.char_list().map(unicode.upper_char))
      :loose_accents => unicode.nfd(text)
      :no_break_space => text.replace(" ", "\u{a0}")
      :double_space => text.replace("  ", " ").replace(" ", "  ")
      :invisible(hidden, at) => {
        var chars = text.char_list()
        chars.insert(Int(at) % (chars.size + 1), hidden.char)
        Text.from_chars(chars)
      }
    }
  }

  text
}
