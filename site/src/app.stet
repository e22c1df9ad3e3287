import icons { Icon }
import ./samples { Sample }
import ./study
import ./views/day_chart { DayChart }

view Page() {
  <div class="app">
    <header class="masthead">
      <h1><Icon name={icons.phone_call}/>"Phone Lines at Peak"</h1>
    </header>
    <aside aria-label="Which calls to count">
      <Customer/>
    </aside>
    <main>
      <DayChart/>
    </main>
  </div>
}

view Customer() {
  <div class="customer">
    <label>
      "Customer"
      <select value={study.sample} on.change={study.open_sample(value)}>
        for sample in Sample.all { <option value={sample.name}>{sample.title}</option> }
      </select>
    </label>
    <small class="muted">{study.sample.story}</small>
  </div>
}
