// Which texts a reader would take to be the same.
import unicode

const dot_above: Char = '\u{307}'

// Texts have the same key if they read the same, by the rule in README.md. `unicode.name_key` won't
// do: it keeps invisible characters, and merges different words such as "Maße" and "Masse".
pub fn key(text: Str) -> Text {
  visible = unicode.split_where(text, unicode.is_default_ignorable).join("")

  // Folding comes first, since it turns a Greek iota subscript from a mark into a letter, and
  // closing a gap could reorder the marks around it. The second NFD orders those that have met.
  folded = unicode.fold_simple(unicode.nfd(visible))
  closed_up = without_gaps(folded)
  if closed_up.is_ascii() { return closed_up }  // The last steps would only take time.
  without_greek_accents(with_one_i(unicode.nfd(closed_up)))
}

// Drops spaces and control characters. Between two digits one space is kept, since "1 1/2" isn't
// "11/2".
fn without_gaps(text: Str) -> Text {
  var kept = "", follows_digit = false, follows_space = false
  for char in text.chars {
    if char.is_space() {
      follows_space = true
    } else if unicode.category(char) != :control {
      is_digit = unicode.is_digit(char)
      if follows_digit and follows_space and is_digit { kept.push(' ') }
      kept.push_char(char)
      follows_digit = is_digit
      follows_space = false
    }
  }

  kept
}

// The text is folded and in NFD, so an İ is an i and then a dot, with any marks below in between.
fn with_one_i(text: Str) -> Text {
  var kept = "", is_on_i = false
  for char in text.chars {
    if is_on_i and char == dot_above { continue }
    is_on_i = char is 'i' | 'ı' or is_on_i and goes_before_the_dot(char)
    kept.push_char(if char == 'ı' { 'i' } else { char })
  }

  kept
}

// NFD sorts a letter's marks by their combining class, so one of a lower class, such as a dot
// below, ends up between an İ's i and its dot. `unicode` doesn't give the class, so this writes the
// mark after the dot, and sees whether NFD swaps them.
fn goes_before_the_dot(char: Char) -> Bool {
  is_mark(char) and unicode.nfd("{dot_above}{char}") == "{char}{dot_above}"
}

// Greek capitals are written without accents or breathings. The text is in NFD.
fn without_greek_accents(text: Str) -> Text {
  var kept = "", base: Char = ' '
  for char in text.chars {
    if is_accent(char) and is_greek_letter(base) { continue }
    if not is_mark(char) { base = char }
    kept.push_char(char)
  }

  kept
}

fn is_greek_letter(char: Char) -> Bool {
  unicode.script(char) == :greek and unicode.is_letter(char)
}

// This is Unicode's block of Combining Diacritical Marks, which has every Greek accent and
// breathing. Other marks, such as an enclosing circle, count even on a Greek letter.
fn is_accent(char: Char) -> Bool { char is '\u{300}'..='\u{36f}' }

// This is wider than `is_accent`, so that an accent which follows any mark is still on its letter.
fn is_mark(char: Char) -> Bool {
  unicode.category(char) is :nonspacing_mark | :spacing_mark | :enclosing_mark
}

pub fn read_the_same(one: Str, other: Str) -> Bool {
  claim result == (key(one) == key(other))

  one == other or key(one) == key(other)
}
