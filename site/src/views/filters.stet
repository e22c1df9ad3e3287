// Bars to click for offices, departments and call types, and a slider for the hours.
import icons { Icon }
import ../brush
import ../filter { Facet, Tally }
import ../skyline { percent_of }
import ../study
import ../words { period }

pub view Filters() {
  // A narrow screen keeps the filters behind a button, so that the answer comes first.
  var is_unfolded = false

  <button class="unfold" aria-expanded={@is_unfolded} on.click={@is_unfolded = not @is_unfolded}>
    <Icon name={icons.sliders_horizontal}/>"Filter the calls"
  </button>
  <div class="filters" class.folded={not @is_unfolded}>
    // The hours come first, where no number of bars can push them out of view.
    <HoursChoice/>
    for facet in Facet.all { <FacetBars facet={facet}/> }
  </div>
}

view FacetBars(facet: Facet) {
  // Offices stay in the order of the chart's layers.
  live found = facet.names_in(study.records)
  live names = if facet == :office { @found } else { @found.sorted() }
  live tallies = study.picked.tally(study.in_chosen_time, facet, @names)
  live most = @tallies.map(tally => tally.calls).max() else 0

  <section class="facet-{facet.name}" aria-label={facet.title} tabindex="-1">
    <header>
      <h2>{facet.title}</h2>
      if study.picked.narrows(facet) {
        <button class="link" on.click={study.clear(facet)}>"All {facet.plural}"</button>
      } else {
        <span class="muted">"calls"</span>
      }
    </header>
    for tally in @tallies { <Bar facet={facet} tally={tally} most={@most}/> }
  </section>
}

view Bar(facet: Facet, tally: Tally, most: Int) {
  <button
    class="plain choice office-{study.color_of(tally.name)}"
    class.left-out={not study.picked.allows(facet, tally.name)}
    aria-label={tally.name}
    aria-description={tally.calls.with_noun("call")}
    aria-pressed={study.picked.has(facet, tally.name)}
    on.click={study.toggle(facet, tally.name)}
  >
    <span class="name">{tally.name}</span>
    <span class="count">{tally.calls.with_commas()}</span>
    <span class="bar" style.width="{percent_of(tally.calls, most)}%"></span>
  </button>
}

view HoursChoice() {
  <section aria-label="Hours" tabindex="-1">
    <header>
      <h2>"Hours"</h2>
      if not brush.is_whole_day {
        <button class="link" on.click={brush.clear()}>"Whole day"</button>
      }
    </header>
    <brush.Slider/>
    <p class="period">{period(brush.chosen_hours.start(), brush.chosen_hours.end())}</p>
  </section>
}
