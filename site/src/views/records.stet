// The selected calls themselves, to look through or download.
import browser
import icons { Icon }
import extra/data_table
import widgets/dialog
import ../advice { scope }
import ../call_file { write_calls }
import ../study
import ./call_table { CallTable, call_columns, call_row }

pub view RecordsButton() {
  var is_open = false

  <button class="ghost" on.click={@is_open = true}><Icon name={icons.list}/>"Records"</button>
  if @is_open { <RecordsDialog on.close={@is_open = false}/> }
}

view RecordsDialog(on.close) {
  live selected = study.picked.select(study.in_chosen_time).sorted_by(call => call.start)
  live rows = List.filled_by(@selected.size, id => call_row(id, @selected[id], study.first_date))
  live columns = call_columns(data_table.column("seconds", "Seconds"))
  live table = data_table.table(@rows, row => "{row.id}", @columns)

  <dialog.Dialog class="wide" aria-labelledby="records-title" on.close={on.close()}>
    <h2 id="records-title">"Call records"</h2>
    <div class="row">
      <span class="muted">{scope(study.plan)}</span>
      <div class="end"><data_table.Search table={@table}/></div>
    </div>
    <CallTable table={@table} label="Call records" empty="No call matches this selection."/>
    <footer>
      <button
        disabled={@selected.is_empty()}
        on.click={Files.download(File([write_calls(@selected, study.first_date)], "calls.csv"))}
      >
        <Icon name={icons.download}/>"Download {@selected.size.with_noun("call")}"
      </button>
      <button on.click={on.close()}>"Close"</button>
    </footer>
  </dialog.Dialog>
}
