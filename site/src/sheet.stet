// Reads CSV by its headings, and skips empty rows wherever they are. `csv.named_reader` would take
// one for the header, or refuse it for its number of cells.
import csv
import unicode

pub type Sheet {
  reader: csv.Reader,
  pub readonly headings: List<Text>,
  column_by_name: Map<Text, Int>,
}

// The headings are in the first row that isn't empty.
pub fn Sheet.new(text: Str, separator: csv.Separator) -> Sheet {
  var reader = csv.reader(text, separator), column_by_name = Map<Text, Int>()
  headings: List<Text> = if next_filled_row(edit reader) { reader.row } else { [] }
  for column, heading in headings {
    name = unicode.name_key(heading)
    if name.is_empty() { continue }
    if column_by_name.has(name) {
      fail csv.ParseError { line: reader.line, kind: :duplicate_column }
    }

    column_by_name[name] = column
  }

  Sheet { reader, headings, column_by_name }
}

// Returns false if no row is left.
pub fn Sheet.next(edit self) -> Bool {
  if not next_filled_row(edit @reader) { return false }
  if @reader.row.size != @headings.size {
    fail csv.ParseError { line: @reader.line, kind: :wrong_cell_count }
  }

  true
}

fn next_filled_row(edit reader: csv.Reader) -> Bool {
  while reader.next() {
    if reader.row.any(cell => not unicode.trim(cell).is_empty()) { return true }
  }

  false
}

// Rows are numbered as in a spreadsheet, which counts the headings and any empty rows.
pub fn Sheet.row_number(self) -> Int { @reader.row_number }

pub fn Sheet.cell_at(self, column: Int) -> Str { unicode.trim(@reader.row[column]) }

// The heading is given in lower case. It's none if the sheet has no such column.
pub fn Sheet.cell_under(self, heading: Str) -> Str? { @cell_at(try @column_by_name.get(heading)) }

// The guess goes by the first rows, so it's shown none that might be empty.
pub fn guess_separator(text: Str) -> csv.Separator {
  var kept = "", start = 0, is_quoted = false
  for at, byte in text.bytes {
    if byte == '"' { is_quoted = not is_quoted }
    if byte is '\n' | '\r' and not is_quoted {
      if not may_be_empty(text[start..at]) { kept.add("{text[start..at]}\n") }
      start = at + 1
    }
  }

  if not may_be_empty(text[start..]) { kept.add(text[start..]) }
  csv.guess_separator(kept)
}

fn may_be_empty(row: Str) -> Bool {
  unicode
    .trim_where(row, it => it.is_space() or it is ',' | ';' | '|' | '"' | '\u{feff}')
    .is_empty()
}
