// Watches a file's rows for a mix of dated and undated calls, and for dates that would go unread.
import unicode
import ./call_row { undated_start }
import ./sheet { Sheet }

// The first row settles whether a file has dates.
pub type Dating = no_rows | dated | undated(first_row: Int, hints: List<DateHint>)

// A column whose heading suggests dates, with up to two of its values.
pub type DateHint { column: Int, heading: Text, values: Set<Text> = Set() }

// Takes in the sheet's present row. In a file that mixes the two, the first undated row is refused.
pub fn Dating.note(edit self, sheet: Sheet, is_dated: Bool) {
  if self is :no_rows {
    self = if is_dated { :dated } else { :undated(sheet.row_number(), date_hints(sheet.headings)) }
  }

  if self is :dated and not is_dated { fail undated_start(sheet.row_number()) }
  if edit self is :undated(first_row, hints) {
    if is_dated { fail undated_start(first_row) }
    for edit hint in hints { hint.note(sheet.cell_at(hint.column)) }
  }
}

// The heading of the first column that may hold several dates, if the calls have none.
pub fn Dating.unread_dates(self) -> Text? {
  :undated(_, hints) = self else return none
  hints.first_where(hint => hint.values.size > 1)?.heading
}

fn date_hints(headings: [Text]) -> List<DateHint> {
  var hints = List<DateHint>()
  for column, heading in headings {
    name = unicode.name_key(heading)
    if name.contains("date") or name.contains("day") {
      hints.push(DateHint { column, heading: unicode.trim(heading) })
    }
  }

  hints
}

fn DateHint.note(edit self, value: Str) {
  if @values.size < 2 and not value.is_empty() { _ = @values.add(value) }
}
