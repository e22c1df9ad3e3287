// A table of calls, for Records and for the calls of a replay. Only their last columns differ.
import fields
import time { Date }
import extra/data_table { Column }
import ../calls { Call }
import ../words { dated_clock, file_clock }

// The times are text, so that a search for "14:50" finds them. Their columns sort by `start` and
// `end`, which are in the order of time. Only a replayed call has a `line`.
pub data CallRow {
  id: Int,
  office: Text,
  department: Text,
  kind: Text,
  start: Text,
  end: Text,
  shown_start: Text,
  shown_end: Text,
  seconds: Int,
  line: Text?,
}

pub CallRow is fields.Fields

pub fn call_row(id: Int, call: Call, first_date: Date?, take line: Text? = none) -> CallRow {
  CallRow {
    id,
    office: call.office,
    department: call.department,
    kind: call.kind,
    start: file_clock(first_date, call.start),
    end: file_clock(first_date, call.end),
    shown_start: dated_clock(first_date, call.start),
    shown_end: dated_clock(first_date, call.end),
    seconds: call.end - call.start,
    line,
  }
}

pub fn call_columns(last: Column) -> List<Column> {
  [
    data_table.column("office", "Office"),
    data_table.column("department", "Department"),
    data_table.column("kind", "Type"),
    data_table.column("start", "Start", also_shows: ["shown_start"]),
    data_table.column("end", "End", also_shows: ["shown_end"]),
    last,
  ]
}

pub view CallTable(table: data_table.table<CallRow>, label: Str, empty: Str) {
  <data_table.Table table={table} label={label} empty={empty} cards={false} style.max-height="50vh">
    view cell(row, field) {
      match field {
        "start" => "{row.shown_start}"
        "end" => "{row.shown_end}"
        else => "{table.cell_text(row, field)}"
      }
    }
  </data_table.Table>
  <data_table.Footer table={table}/>
}
