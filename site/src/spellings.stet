// Gives each of a file's names one spelling. Otherwise "Leeds" and "LEEDS" would be two offices,
// and seem to save lines by sharing.
import csv
import unicode
import ./filter { Facet }

const not_given = "Not given"

pub type Spellings { first_by_key: Map<(Facet, Text), Text> = Map() }

pub fn Spellings.new() -> Spellings { Spellings {} }

// The first spelling that this facet had for the name in a cell.
pub fn Spellings.settle(edit self, facet: Facet, cell: Str) -> Text {
  // A download puts a ' before a name such as "@Home", so that a spreadsheet won't run it. The key
  // drops that last of all, or "'90s Desk" and "’90s Desk" would be two names.
  key = csv.unescape_formula(key_of(cell))
  if key.is_empty() { return @settle(facet, not_given) }
  @first_by_key.get_or_insert((facet, key), csv.unescape_formula(cell))
}

// A file may spell it out, as a download does, and its empty names may then get that spelling.
pub fn is_not_given(name: Str) -> Bool { key_of(name) == key_of(not_given) }

fn key_of(name: Str) -> Text {
  visible = unicode.split_where(name, unicode.is_default_ignorable).join("")
  var key = "", is_latin_or_greek = false
  for char in unicode.nfd(unicode.name_key(unicode.words(visible).join(" "))).chars {
    if unicode.mark_category(char) is none {
      is_latin_or_greek = unicode.script(char) is :latin | :greek or char == 'ʾ'  // ẚ folds to aʾ.
      key.push_char(plain(char))
    } else if not is_latin_or_greek {
      // In other scripts a mark makes another letter, as it makes й of и.
      key.push_char(char)
    }
  }

  key
}

// Unicode doesn't split a stroke from its letter, as it does other accents and the dot of İ.
table plain(char: Char) -> Char {
  'ı'               => 'i'
  'ø'               => 'o'
  'ł'               => 'l'
  'đ'               => 'd'
  'ħ'               => 'h'
  'ŧ'               => 't'
  '’' or '‘' or 'ʼ' => '\''
  else              => char
}
