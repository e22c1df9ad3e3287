import ./call_file { read_calls }
import ./calls { Call }
import ./file_helpers { header }
import ./helpers { call }

// Each row has the ways to write one letter. Outside Latin and Greek, a mark makes another letter.
const alphabet: List<List<Text>> = [
  ["i", "I", "İ", "ı", "i\u{307}", "I\u{307}", "í", "Î"],
  ["e", "E", "é", "É", "e\u{301}", "ệ", "e\u{ad}\u{301}"],
  ["o", "O", "ö", "Ő", "ø", "Ǿ"],
  ["l", "L", "ľ", "ł", "Ł"],
  ["d", "D", "ď", "đ", "Đ"],
  ["h", "H", "ħ", "Ħ"],
  ["t", "T", "ț", "ŧ", "Ŧ"],
  ["ss", "SS", "ß", "şŠ"],
  ["ae", "AE"],
  ["æ", "Æ", "ǽ"],
  ["ο", "Ο", "ό", "Ό", "ὄ"],
  ["ι", "Ι", "ΐ", "Ϊ"],
  ["σ", "ς", "Σ"],
  ["'", "’", "‘", "ʼ"],
  ["и", "И"],
  ["й", "Й", "и\u{306}"],
  ["か"],
  ["が", "か\u{3099}"],
  ["क"],
  ["कु"],
  ["9"],
  ["-"],
  ["–"],
  ["="],
]

// A person would take each row's spellings for one name, and no two rows for the same name.
const alike: List<List<Text>> = [
  ["Leeds", "LEEDS", "leeds\u{a0}", "\u{200e}Leeds", "Le\u{ad}eds"],
  ["Leeds 2", "Leeds  2", "leeds\u{a0}2", "Leeds \u{200b} 2"],
  ["Z\u{fc}rich", "Zu\u{308}rich", "Z\u{dc}RICH", "Zurich"],
  ["Zuerich"],
  ["NULL", "null"],
  ["", " ", "\u{a0}", "\u{200b}", "not given"],
  ["az"],
] + alphabet.map(ways => ways.map(way => "a{way}z"))

// Each name is a call's office, department and type. The calls are spread over an hour, so that
// there are never too many at once.
fn calls_named(names: [Text]) -> List<Call> {
  var text: Text = header
  for index, name in names {
    text.add("{name},{name},{name},9:{index % 60},9:{index % 60}:30\n")
  }

  read_calls(text).calls
}

// Every spelling is in the file. Some are drawn to come first, or more than once.
test "calls share a name just when a person would say so" (drawn: List<(u8, u8)>, facet: Facet) {
  var rows = drawn.map(((row, _)) => Int(row) % alike.size)
  var names = List.filled_by(rows.size, n => alike[rows[n]][Int(drawn[n].1) % alike[rows[n]].size])
  for row, spellings in alike {
    rows.grow_by(spellings.size, row)
    names.extend(spellings)
  }

  calls = calls_named(names)
  for later, row in rows {
    for earlier in 0..later {
      expect (facet.of(calls[earlier]) == facet.of(calls[later])) == (rows[earlier] == row)
    }
  }
}

test "however a name is respelled, its calls read as they do under its first spelling" (
  drawn: List<(u8, u8, u8)>,
) {
  var first = "", second = ""
  for (letter, one_way, another) in drawn {
    ways = alphabet[Int(letter) % alphabet.size]
    first.add(ways[Int(one_way) % ways.size])
    second.add(ways[Int(another) % ways.size])
  }

  expect calls_named([first, second]) == calls_named([first, first])
}

// A spreadsheet may put a straight one before such a name, so that it's kept as text.
test "a name may begin with either apostrophe" {
  rest = each("s-Hertogenbosch", "90s Desk", "=Sales", "'=Sales", "True")
  expect calls_named(["’{rest}", "'{rest}"]) == calls_named(["’{rest}", "’{rest}"])
}

test "a name is shown as its own column first spells it" {
  calls =
    read_calls("{header}Leeds\u{a0},LEEDS,Inbound,0:00,0:01\nLEEDS,Leeds,inbound,0:00,0:01").calls
  expect calls == List.filled(2, call(0, 60, office: "Leeds", department: "LEEDS"))
}

fn are_one_name(first: Str, second: Str) -> Bool {
  var spellings = Spellings()
  spellings.settle(:office, first) == spellings.settle(:office, second)
}

// No character past these has a case, or an accent built in.
fn characters() -> List<Char> {
  List.filled_by(0x2_0000, n => u32(n)).filter_map(n => Char.of(n))
}

test "every letter is one with its capital and its small form" {
  for char in characters().filter(it => unicode.is_upper(it) or unicode.is_lower(it)) {
    name = "{char}"
    expect are_one_name(name, unicode.upper(name)) and are_one_name(name, unicode.lower(name))
  }
}

test "every Latin or Greek letter is one with itself accented, and no other letter is" {
  set_time_limit(120s)
  accent = each("\u{301}", "\u{327}\u{308}")
  for char in characters()
      .filter(it => unicode.is_lower(it) and unicode.category(it) == :lowercase_letter) {
    is_latin_or_greek = unicode.script(unicode.fold_char(char)) is :latin | :greek
    expect are_one_name("{char}", unicode.nfc("{char}{accent}")) == is_latin_or_greek
  }
}
