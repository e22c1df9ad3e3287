// One hour of a replay, with a row for each line and a bar for each call.
import ../calls { Call, hour }
import ../replay { Outcome }
import ../skyline { percent_of }
import ../study
import ../words { clock, exact_clock, period }

pub view Switchboard(outcomes: List<Outcome>, lines: Int, start: Int) {
  live end = start + hour
  live refused = outcomes.filter(outcome => outcome.is_refused_between(start, @end))
  live in_view = outcomes.filter(outcome => outcome.call.start < @end and start < outcome.call.end)

  <div
    class="switchboard"
    role="img"
    aria-label="The calls on each line in {period(start, @end)}, with {@refused.size} turned away"
  >
    <span class="busy-label">"{@refused.size} busy"</span>
    <div class="busy-signals">
      for index, outcome in @refused key index {
        <i
          class="refused"
          style.left="{percent_of(outcome.call.start - start, hour)}%"
          data-tip="Busy signal: {describe(outcome.call)}"
        ></i>
      }
    </div>
    <div class="line-labels">
      if lines > 1 { <span>"Line {lines}"</span> }
      <span>"Line 1"</span>
    </div>
    <div class="lines" style.height="{min(lines * 18, 320)}px">
      for index, outcome in @in_view key index {
        line = outcome.line else continue
        <CallBar call={outcome.call} line={line} lines={lines} start={start}/>
      }
    </div>
    <div class="times">
      for quarter in 0..=4 { <span>{clock(start + quarter * hour / 4)}</span> }
    </div>
  </div>
}

view CallBar(call: Call, line: Int, lines: Int, start: Int) {
  <i
    class="call office-{study.color_of(call.office)}"
    style.left="{percent_of(call.start - start, hour)}%"
    style.width="{percent_of(call.end - call.start, hour)}%"
    style.bottom="{percent_of(line, lines)}%"
    style.height="{percent_of(1, lines) * 0.75}%"
    data-tip={describe(call)}
  ></i>
}

fn describe(call: Call) -> Text {
  "{call.office}, {call.department}, {call.kind}, {exact_clock(call.start)}–{exact_clock(call.end)}"
}
