// Which texts a reader would take to be the same.
import unicode

// Texts have the same key if they differ only in case, spacing, invisible characters, or whether an
// accent was typed apart from its letter. `unicode.name_key` won't do: it keeps invisible
// characters, and merges different words such as "Maße" and "Masse".
pub fn key(text: Str) -> Text {
  visible = unicode.split_where(text, unicode.is_default_ignorable).join("")

  // Folding comes first, since it turns a Greek iota subscript from a mark into a letter, and
  // closing a gap could reorder the marks around it. The second NFD orders those that have met.
  folded = unicode.fold_simple(unicode.nfd(visible))
  unicode.nfd(without_gaps(folded))
}

// Drops spaces and control characters. Between two digits one space is kept, since "1 1/2" isn't
// "11/2".
fn without_gaps(text: Str) -> Text {
  var kept = "", follows_digit = false, follows_space = false
  for char in text.chars {
    if char.is_space() {
      follows_space = true
    } else if unicode.category(char) != :control {
      is_digit = unicode.is_digit(char)
      if follows_digit and follows_space and is_digit { kept.push(' ') }
      kept.push_char(char)
      follows_digit = is_digit
      follows_space = false
    }
  }

  kept
}

pub fn read_the_same(one: Str, other: Str) -> Bool {
  claim result == (key(one) == key(other))

  one == other or key(one) == key(other)
}
