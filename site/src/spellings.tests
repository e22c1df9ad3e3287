fn are_one_name(first: Str, second: Str) -> Bool {
  var spellings = Spellings()
  spellings.settle(:office, first) == spellings.settle(:office, second)
}

// No character past these has a case, or an accent built in.
fn characters() -> List<Char> {
  List.filled_by(0x2_0000, n => u32(n)).filter_map(n => Char.of(n))
}

test "every letter is one with its capital and its small form" {
  for char in characters().filter(it => unicode.is_upper(it) or unicode.is_lower(it)) {
    name = "{char}"
    expect are_one_name(name, unicode.upper(name)) and are_one_name(name, unicode.lower(name))
  }
}

test "every Latin or Greek letter is one with itself accented, and no other letter is" {
  set_time_limit(120s)
  accent = each("\u{301}", "\u{327}\u{308}")
  for char in characters()
      .filter(it => unicode.is_lower(it) and unicode.category(it) == :lowercase_letter) {
    is_latin_or_greek = unicode.script(unicode.fold_char(char)) is :latin | :greek
    expect are_one_name("{char}", unicode.nfc("{char}{accent}")) == is_latin_or_greek
  }
}
