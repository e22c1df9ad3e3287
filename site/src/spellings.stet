// Gives each of a file's names one spelling. Otherwise "Leeds" and "LEEDS" would be two offices,
// and seem to save lines by sharing.
import unicode
import ./filter { Facet }

pub type Spellings { first_by_key: Map<(Facet, Text), Text> = Map() }

pub fn Spellings.new() -> Spellings { Spellings {} }

// The first spelling that this facet had for the name.
pub fn Spellings.settle(edit self, facet: Facet, name: Str) -> Text {
  key = key_of(name)
  if key.is_empty() { return @settle(facet, "Not given") }
  @first_by_key.get_or_insert((facet, key), name)
}

fn key_of(name: Str) -> Text {
  visible = unicode.split_where(name, unicode.is_default_ignorable).join("")
  unicode.name_key(unicode.words(visible).join(" "))
}
