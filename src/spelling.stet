// Which texts a reader would take to be the same.
import unicode

// Texts have the same key if they differ only in case, spacing, invisible characters, or whether an
// accent was typed apart from its letter. `unicode.name_key` won't do: it keeps invisible
// characters, and merges different words such as "Maße" and "Masse".
pub fn key(text: Str) -> Text {
  visible = unicode.split_where(text, unicode.is_default_ignorable).join("")
  unicode.fold_simple(unicode.nfd(unicode.words(visible).join(" ")))
}

pub fn read_the_same(one: Str, other: Str) -> Bool {
  claim result == (key(one) == key(other))

  one == other or key(one) == key(other)
}
