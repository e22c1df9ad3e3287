// Gives each of a file's names one spelling. Otherwise "Leeds" and "LEEDS" would be two offices,
// and seem to save lines by sharing.
import unicode
import ./filter { Facet }

const not_given = "Not given"

pub type Spellings { first_by_key: Map<(Facet, Text), Text> = Map() }

pub fn Spellings.new() -> Spellings { Spellings {} }

// The first spelling that this facet had for the name.
pub fn Spellings.settle(edit self, facet: Facet, name: Str) -> Text {
  key = key_of(name)
  if key.is_empty() { return @settle(facet, not_given) }
  @first_by_key.get_or_insert((facet, key), name)
}

// A file may spell it out, as a download does, and its empty names may then get that spelling.
pub fn is_not_given(name: Str) -> Bool { key_of(name) == key_of(not_given) }

fn key_of(name: Str) -> Text {
  visible = unicode.split_where(name, unicode.is_default_ignorable).join("")
  unicode.name_key(unicode.words(visible).join(" "))
}
