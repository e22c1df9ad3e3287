// The day's calls in progress, stacked by office, with the lines that they need drawn over them.
import ../calls { day, hour }
import ../hours { whole_day }
import ../skyline { Column, axis_step, column_count, layer, outline, percent_of }
import ../study
import ../words { clock, exact_clock }

pub view DayChart() {
  live stack = skyline.columns(study.traffic)

  // The scale suits the whole day, so that the chart holds still while hours are being chosen.
  live day_plan = study.traffic.plan(whole_day, study.target)
  live top = max(@day_plan.pool.lines, @day_plan.pool.peak.calls) * 9 / 8 + 1

  <section class="panel" aria-labelledby="day-title">
    <header>
      <hgroup>
        <h2 id="day-title">"Calls in progress"</h2>
        <p>"The busiest second of every five minutes."</p>
      </hgroup>
      <ul class="legend">
        for office in study.traffic.offices key office.name {
          <li class="keyed office-{study.color_of(office.name)}">{office.name}</li>
        }
      </ul>
    </header>
    <div class="plot">
      <Axes top={@top}/>
      <Layers stack={@stack} top={@top}/>
      if study.sized.has_calls() { <Findings top={@top}/> }
    </div>
  </section>
}

view Axes(top: Int) {
  step = axis_step(top)

  for index in 0..=top / step {
    <div class="gridline" style.bottom="{percent_of(index * step, top)}%">
      <span>{index * step}</span>
    </div>
  }
  for index in 0..=8 {
    <span class="tick" class.wide-only={index % 2 == 1} style.left="{percent_of(index, 8)}%">
      {clock(index * 3 * hour)}
    </span>
  }
}

view Layers(stack: List<Column>, top: Int) {
  <svg
    class="upright"
    viewBox="0 0 {column_count} {top}"
    preserveAspectRatio="none"
    role="img"
    aria-label="Calls in progress through the day, stacked by office"
  >
    // Each layer is filled down to zero, so the tallest is drawn first.
    for index, office in reverse study.traffic.offices key office.name {
      <path class="layer office-{study.color_of(office.name)}" d={outline(layer(stack, index))}/>
    }
  </svg>
}

view Findings(top: Int) {
  pool = study.sized.pool

  <div class="busy-hour" style.left="{percent_of(pool.busy.start, day)}%">
    <span>"Busiest hour"</span>
  </div>
  <div class="level" style.bottom="{percent_of(pool.lines, top)}%">
    <span>{pool.lines.with_noun("line")} " to rent"</span>
  </div>
  <div
    class="peak"
    style.left="{percent_of(pool.peak.at, day)}%"
    style.bottom="{percent_of(pool.peak.calls, top)}%"
  >
    <span>"Peak {pool.peak.calls}"</span>
  </div>
}
