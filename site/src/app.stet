import icons { Icon }
import widgets/toasts
import widgets/tooltips
import ./brush
import ./study
import ./views/comparison { Comparison }
import ./views/customer { Customer, OpenButton }
import ./views/day_by_day { DayByDay }
import ./views/day_chart { DayChart }
import ./views/filters { Filters }
import ./views/method { Method }
import ./views/records { RecordsButton }
import ./views/trial { Trial }
import ./views/verdict { CopyButton, Verdict }

view Page() {
  <div class="app" on.keydown.escape={brush.cancel()}>
    <header class="masthead">
      <h1><Icon name={icons.phone_call}/>"Phone Lines at Peak"</h1>
      <div class="row">
        <RecordsButton/>
        <OpenButton/>
        <CopyButton/>
      </div>
    </header>
    <aside aria-label="Which calls to count">
      <Customer/>
      <Filters/>
    </aside>
    <main>
      <Verdict/>
      if study.first_date is some(first_date) {
        <DayByDay key={study.traffic.day_count} first_date={first_date}/>
      }
      // The key drops the readout, whose time may not be in another day.
      <DayChart key={study.day_hours.to}/>
      <Comparison/>
      if study.plan.has_calls() { <Trial pool={study.plan.pool}/> }
      <Method/>
    </main>
    <toasts.ToastList/>
    <tooltips.Tooltips/>
  </div>
}
