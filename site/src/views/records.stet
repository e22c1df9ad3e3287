// The selected calls themselves, to look through or download.
import browser
import fields
import icons { Icon }
import time { Date }
import extra/data_table
import widgets/dialog
import ../advice { scope }
import ../call_file { write_calls }
import ../calls { Call }
import ../study
import ../words { dated_clock, file_clock }

// The times are text, so that a search for "14:50" finds them. Their columns sort by `start` and
// `end`, which are in the order of time.
pub data Record {
  id: Int,
  office: Text,
  department: Text,
  kind: Text,
  start: Text,
  end: Text,
  shown_start: Text,
  shown_end: Text,
  seconds: Int,
}

pub Record is fields.Fields

fn record_of(id: Int, call: Call, first_date: Date?) -> Record {
  Record {
    id,
    office: call.office,
    department: call.department,
    kind: call.kind,
    start: file_clock(first_date, call.start),
    end: file_clock(first_date, call.end),
    shown_start: dated_clock(first_date, call.start),
    shown_end: dated_clock(first_date, call.end),
    seconds: call.end - call.start,
  }
}

pub view RecordsButton() {
  var is_open = false

  <button class="ghost" on.click={@is_open = true}><Icon name={icons.list}/>"Records"</button>
  if @is_open { <RecordsDialog on.close={@is_open = false}/> }
}

view RecordsDialog(on.close) {
  live selected = study.picked.select(study.in_chosen_time).sorted_by(call => call.start)
  live rows = List.filled_by(@selected.size, id => record_of(id, @selected[id], study.first_date))
  live columns = [
    data_table.column("office", "Office"),
    data_table.column("department", "Department"),
    data_table.column("kind", "Type"),
    data_table.column("start", "Start", also_shows: ["shown_start"]),
    data_table.column("end", "End", also_shows: ["shown_end"]),
    data_table.column("seconds", "Seconds"),
  ]
  live table = data_table.table(@rows, row => "{row.id}", @columns)

  <dialog.Dialog class="wide" aria-labelledby="records-title" on.close={on.close()}>
    <h2 id="records-title">"Call records"</h2>
    <div class="row">
      <span class="muted">{scope(study.sized)}</span>
      <div class="end"><data_table.Search table={@table}/></div>
    </div>
    <data_table.Table
      table={@table}
      label="Call records"
      empty="No call matches this selection."
      cards={false}
      style.max-height="50vh"
    >
      view cell(row, field) {
        match field {
          "start" => "{row.shown_start}"
          "end" => "{row.shown_end}"
          else => "{@table.cell_text(row, field)}"
        }
      }
    </data_table.Table>
    <data_table.Footer table={@table}/>
    <footer>
      <button
        disabled={@selected.is_empty()}
        on.click={Files.download(File([write_calls(@selected, study.first_date)], "calls.csv"))}
      >
        <Icon name={icons.download}/>"Download {@selected.size.with_noun("call")}"
      </button>
      <button on.click={on.close()}>"Close"</button>
    </footer>
  </dialog.Dialog>
}
