// One hour of a replay, with a row for each line and a bar for each call.
import extra/data_table
import widgets/dialog
import ../calls { Call, hour }
import ../replay { Outcome }
import ../skyline { percent_of }
import ../study
import ../words { axis_clock, dated_clock, dated_hour }
import ./call_table { CallTable, call_columns, call_row }

pub view Switchboard(outcomes: List<Outcome>, lines: Int, start: Int) {
  var is_listing = false

  live end = start + hour
  live period = dated_hour(study.first_date, start)
  live time_of_day = study.chosen_days.time_of_day(start)
  live refused = outcomes.filter(outcome => outcome.is_refused_between(start, @end))
  live in_view = outcomes.filter(outcome => outcome.call.start < @end and start < outcome.call.end)

  <div
    class="switchboard"
    role="img"
    aria-label="The calls on each line in {@period}, with {@refused.size} turned away"
  >
    if study.first_date is not none { <span class="dates">{@period}</span> }
    <span class="busy-label">"{@refused.size} busy"</span>
    <div class="busy-signals">
      for index, outcome in @refused key index {
        <i
          class="refused"
          style.left="{percent_of(outcome.call.start - start, hour)}%"
          data-tip="Busy signal: {describe(outcome.call)}"
        ></i>
      }
    </div>
    <div class="line-labels">
      if lines > 1 { <span>"Line {lines}"</span> }
      <span>"Line 1"</span>
    </div>
    <div class="lines" style.height="{min(lines * 18, 320)}px">
      for index, outcome in @in_view key index {
        line = outcome.line else continue
        <CallBar call={outcome.call} line={line} lines={lines} start={start}/>
      }
    </div>
    <div class="times">
      for quarter in 0..=4 {
        <span>{axis_clock(@time_of_day + quarter * hour / 4)}</span>
      }
    </div>
  </div>
  <button class="link listing" on.click={@is_listing = true}>"List these calls"</button>
  if @is_listing {
    <Listing
      title="{@period} on {lines.with_noun("line")}"
      outcomes={@refused + @in_view.filter(outcome => outcome.line is not none)}
      on.close={@is_listing = false}
    />
  }
}

view CallBar(call: Call, line: Int, lines: Int, start: Int) {
  <i
    class="call office-{study.color_of(call.office)}"
    style.left="{percent_of(call.start - start, hour)}%"
    style.width="{percent_of(call.end - call.start, hour)}%"
    style.bottom="{percent_of(line, lines)}%"
    style.height="{percent_of(1, lines) * 0.75}%"
    data-tip={describe(call)}
  ></i>
}

fn describe(call: Call) -> Text {
  (start, end) =
    (dated_clock(study.first_date, call.start), dated_clock(study.first_date, call.end))
  "{call.office}, {call.department}, {call.kind}, {start}–{end}"
}

fn line_name(outcome: Outcome) -> Text {
  if outcome.line is some(line) { "{line + 1}" } else { "Busy signal" }
}

// All that the drawing's tooltips say, for someone who has no mouse.
view Listing(title: Text, outcomes: List<Outcome>, on.close) {
  live rows = List.filled_by(
    outcomes.size,
    id => call_row(id, outcomes[id].call, study.first_date, line_name(outcomes[id])),
  )
  live columns = call_columns(data_table.column("line", "Line"))
  live table = data_table.table(@rows, row => "{row.id}", @columns)

  <dialog.Dialog class="wide" aria-labelledby="listing-title" on.close={on.close()}>
    <h2 id="listing-title">{title}</h2>
    <CallTable table={@table} label="Replayed calls" empty="No call is drawn in this hour."/>
    <footer><button on.click={on.close()}>"Close"</button></footer>
  </dialog.Dialog>
}
