// One day's calls in progress, stacked by office, with the lines that they need drawn over them.
import icons { Icon }
import time { Date }
import ../brush
import ../calls { hour }
import ../chosen_time { ChosenTime }
import ../days { midnight_of }
import ../hours { HourOfDay }
import ../skyline { Column, axis_step, column_seconds, layer, outline, percent_of }
import ../study
import ../words { axis_clock, dated_clock, day_name }

live day_start = midnight_of(study.shown_day)

pub view DayChart() {
  var pointed_column: Int? = none
  var focused_column: Int? = none
  live stack = skyline.columns(study.traffic, @day_start)

  // The scale suits whole days, so that the chart holds still while hours are being chosen. Only a
  // day that's left out can need a taller one.
  live whole_days = study.traffic.size_pool(
    ChosenTime { days: study.chosen_days, hours: study.day_hours },
    study.target,
    study.expected_growth,
  )
  live shown_peak = study.traffic.pool.peak(@day_start, @day_start + study.day_hours.end())
  live top = max(@whole_days.lines, max(@whole_days.peak.calls, @shown_peak.calls)) * 9 / 8 + 1

  fn move_readout(column: Int) {
    @focused_column = column
    @pointed_column = none
  }

  <section class="panel" aria-labelledby="day-title">
    <header>
      <hgroup>
        <h2 id="day-title">"Calls in progress"</h2>
        <p>"The busiest second of every five minutes. Drag across the chart to choose hours."</p>
      </hgroup>
      if study.first_date is some(first_date) { <DateChoice first_date={first_date}/> }
      <ul class="legend offices">
        for office in study.traffic.offices key office.name {
          <li class="keyed office-{study.color_of(office.name)}">{office.name}</li>
        }
      </ul>
    </header>
    <div
      class="plot"
      on.pointerdown={if event.button == 0 { brush.begin(hour_under(event), event.id) }}
      on.pointermove={
        brush.extend(hour_under(event), event.id)
        @pointed_column = part_under(event, @stack.size)
      }
      on.pointerup={brush.finish(event.id)}
      on.pointercancel={brush.cancel()}
      on.pointerleave={@pointed_column = none}
    >
      <Axes top={@top}/>
      <Layers stack={@stack} top={@top}/>
      <Shades/>
      if study.plan.has_calls() { <Findings top={@top}/> }
      // This slider isn't seen. It lets the keys move the readout as the pointer does.
      <input
        type="range"
        aria-label="Time to read on the chart"
        aria-valuetext={calls_at(@stack[@focused_column else 0])}
        min="0"
        max={@stack.size - 1}
        value={@focused_column else 0}
        on.focus={move_readout(peak_column(@stack))}
        on.input={move_readout(value)}
        on.blur={@focused_column = none}
      />
      if (@pointed_column else @focused_column) is some(index) and not brush.is_dragging {
        <Readout column={@stack[index]}/>
      }
    </div>
  </section>
}

view DateChoice(first_date: Date) {
  count = study.chosen_days.count()

  <div class="date-choice">
    <button
      class="icon"
      aria-label="Previous date"
      on.click={study.look_at((study.shown_day - 1).floor_mod(count))}
    >
      <Icon name={icons.chevron_left}/>
    </button>
    <select aria-label="Date to show" value={study.shown_day} on.change={study.look_at(value)}>
      for index, is_chosen in study.chosen_days.is_chosen key index {
        <option value="{index}">
          "{day_name(first_date, index)}{if is_chosen { "" } else { " (left out)" }}"
        </option>
      }
    </select>
    <button
      class="icon"
      aria-label="Next date"
      on.click={study.look_at((study.shown_day + 1) % count)}
    >
      <Icon name={icons.chevron_right}/>
    </button>
    <button class="link" aria-label="Busiest date" on.click={study.look_at(none)}>"Busiest"</button>
  </div>
}

// The first of the tallest columns in the chosen hours.
fn peak_column(stack: [Column]) -> Int {
  var tallest = brush.chosen_hours.start() / column_seconds
  for index in tallest..brush.chosen_hours.end() / column_seconds {
    if stack[index].peak.calls > stack[tallest].peak.calls { tallest = index }
  }

  tallest
}

// Which of some equal parts of the chart's width the pointer is in. A drag may leave the chart.
fn part_under(pointer: PointerEvent, parts: Int) -> Int {
  (pointer.x / pointer.width * F64(parts)).floor().to_int_clamped(0, parts - 1)
}

fn hour_under(pointer: PointerEvent) -> HourOfDay { part_under(pointer, study.day_hours.to) }

view Axes(top: Int) {
  step = axis_step(top)
  tick_hours = if study.day_hours.to <= 30 { 3 } else { 6 }

  for index in 0..=top / step {
    <div class="gridline" style.bottom="{percent_of(index * step, top)}%">
      <span>{index * step}</span>
    </div>
  }
  for index in 0..=study.day_hours.to / tick_hours {
    <span
      class="tick"
      class.wide-only={index % 2 == 1}
      style.left="{percent_of(index * tick_hours, study.day_hours.to)}%"
    >
      {axis_clock(index * tick_hours * hour)}
    </span>
  }
}

view Layers(stack: List<Column>, top: Int) {
  <svg
    class="upright"
    viewBox="0 0 {stack.size} {top}"
    preserveAspectRatio="none"
    role="img"
    aria-label="Calls in progress through the day, stacked by office"
  >
    // Each layer is filled down to zero, so the tallest is drawn first.
    for index, office in reverse study.traffic.offices key office.name {
      <path class="layer office-{study.color_of(office.name)}" d={outline(layer(stack, index))}/>
    }
  </svg>
}

view Findings(top: Int) {
  (pool, width) = (study.plan.pool, study.day_hours.end())

  // Some or all of the busiest hour may be on another date, and so may the peak.
  (from, to) = (max(pool.busy.start - @day_start, 0), min(pool.busy.end() - @day_start, width))
  peak_at = pool.peak.at - @day_start

  if from < to {
    <div
      class="busy-hour"
      style.left="{percent_of(from, width)}%"
      style.width="{percent_of(to - from, width)}%"
    >
      <span>"Busiest hour"</span>
    </div>
  }
  <div class="level" style.bottom="{percent_of(pool.lines, top)}%">
    <span>{pool.lines.with_noun("line")} " to rent"</span>
  </div>
  if 0 <= peak_at < width {
    <div
      class="peak"
      style.left="{percent_of(peak_at, width)}%"
      style.bottom="{percent_of(pool.peak.calls, top)}%"
    >
      <span>"Peak {pool.peak.calls}"</span>
    </div>
  }
}

// Fades the time that isn't chosen.
view Shades() {
  hours = brush.chosen_hours

  if not study.chosen_days.is_chosen[study.shown_day] {
    <div class="shade whole"><span>"This day is left out"</span></div>
    return
  }
  if hours.from > 0 {
    <div class="shade before" style.width="{percent_of(hours.from, study.day_hours.to)}%"></div>
  }
  if hours.to < study.day_hours.to {
    <div
      class="shade after"
      style.width="{percent_of(study.day_hours.to - hours.to, study.day_hours.to)}%"
    ></div>
  }
}

fn calls_at(column: Column) -> Text {
  "{column.peak.calls.with_noun("call")} at {dated_clock(study.first_date, column.peak.at)}"
}

view Readout(column: Column) {
  <div
    class="readout"
    class.late={column.peak.at - @day_start > study.day_hours.end() / 2}
    style.left="{percent_of(column.peak.at - @day_start, study.day_hours.end())}%"
  >
    <ul>
      <li><b>{calls_at(column)}</b></li>
      for index, office in study.traffic.offices key office.name {
        count = column.by_office[index]
        if count > 0 {
          <li class="keyed office-{study.color_of(office.name)}">"{count} in {office.name}"</li>
        }
      }
    </ul>
  </div>
}
