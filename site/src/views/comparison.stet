// A row for each office, one for their total and one for the pool, and where the saving comes from.
import fields
import locale
import extra/data_table { Column, Query }
import ../days { midnight_of }
import ../plan { OfficePlan, Sizing }
import ../skyline { column_count, column_peaks, outline, percent_of }
import ../study
import ../timeline { Timeline }
import ../words { erlangs }
import ./busy_hour { BusyHourText }

type Usd = Decimal(2)
type Price = Usd where 0 <= it <= 100_000, "Enter a price from 0 to 100,000."

// What's shown of an office or of the pool. The outline is of the day on which its own busiest hour
// starts, and `height` is that day's peak.
pub data Figures { busy_start: Int, load: Int, peak: Int, lines: Int, outline: Text, height: Int }

// Only the lines add up. Peaks don't, and nor do hours that came at different times.
pub type Row = office(name: Text, figures: Figures) | total(lines: Int) | pool(figures: Figures)

pub Figures is fields.Fields
pub Row is fields.Fields

// An office may have the same name as the total or the pool.
fn Row.id(self) -> Text {
  match self {
    :office(name, _) => "office {name}"
    :total(_) => "total"
    :pool(_) => "pool"
  }
}

fn Row.height(self) -> Int? {
  match self {
    :office(_, figures) | :pool(figures) => figures.height
    :total(_) => none
  }
}

fn figures_of(sizing: Sizing, timeline: Timeline) -> Figures {
  midnight = midnight_of(study.chosen_days.day_of(sizing.busy.start))
  heights = column_peaks(timeline, study.day_hours, midnight).map(peak => peak.calls)
  Figures {
    busy_start: sizing.busy.start,
    load: sizing.busy.load,
    peak: sizing.peak.calls,
    lines: sizing.lines,
    outline: outline(heights),
    height: heights.max() else panic("a day has columns"),
  }
}

fn office_row(office: OfficePlan) -> Row {
  timeline = study.traffic.timeline_of(office.name) else panic("a plan has its traffic's offices")
  :office(office.name, figures_of(office.sizing, timeline))
}

live rows = study.plan.offices.map(office => office_row(office)) + [
  Row.total(study.plan.separate_lines()),
  Row.pool(figures_of(study.plan.pool, study.traffic.pool)),
]

live tallest = max(1, @rows.filter_map(row => row.height()).max() else panic("the pool has a row"))

// Its cells are drawn below. Nothing sorts, so that the pool stays below the offices.
fn drawn_column(field: Str, label: Str, numeric: Bool = true) -> Column {
  data_table.column(field, label, sortable: false, numeric: numeric, has_data: false)
}

pub view Comparison() {
  live day_title = if study.first_date is none { "Its day" } else { "The day of its busiest hour" }
  live columns = [
    drawn_column("name", "Office", numeric: false),
    drawn_column("outline", @day_title, numeric: false),
    drawn_column("busy_start", "Busiest hour"),
    drawn_column("load", "Erlangs"),
    drawn_column("peak", "Peak"),
    drawn_column("lines", "Lines"),
  ]
  live table = data_table.table(@rows, row => row.id(), @columns, Query { page_size: 100 })

  <section class="panel comparison" aria-labelledby="comparison-title">
    <header>
      <hgroup>
        <h2 id="comparison-title">"Separate or shared"</h2>
        <p>
          "Each row is counted from its own calls. The pool's peak is recounted, and never added up."
        </p>
      </hgroup>
    </header>
    <data_table.Table table={@table} label="Lines for each office, and for one pool" cards={false}>
      view cell(row, field) {
        match row {
          :office(name, figures) => <Cell name={name} figures={figures} field={field}/>
          :total(lines) => <TotalCell lines={lines} field={field}/>
          :pool(figures) => <Cell
            name="One shared pool"
            figures={figures}
            field={field}
            is_pool={true}
          />
        }
      }
    </data_table.Table>
    <Saving/>
  </section>
}

view TotalCell(lines: Int, field: Str) {
  if field == "name" { <span class="total">"Separate total"</span> }
  if field == "lines" { <b>{lines}</b> }
}

view Cell(name: Str, figures: Figures, field: Str, is_pool: Bool = false) {
  match field {
    "name" => <span class="keyed office-{study.color_of(name)}" class.pool={is_pool}>{name}</span>
    "outline" => <div
      class="sparkline office-{study.color_of(name)}"
      class.pool={is_pool}
      aria-hidden="true"
    >
      <Sparkline figures={figures}/>
    </div>
    "busy_start" => if figures.load > 0 {
      <BusyHourText start={figures.busy_start}/>
    } else {
      "None"
    }
    "load" => "{erlangs(figures.load)}"
    "peak" => "{figures.peak}"
    else => <b>{figures.lines}</b>
  }
}

view Sparkline(figures: Figures) {
  busy_time = study.chosen_days.time_of_day(figures.busy_start)

  if figures.load > 0 {
    <span
      style.left="{percent_of(busy_time, study.day_hours.end())}%"
      style.width="{percent_of(1, study.day_hours.to)}%"
    ></span>
  }
  <svg
    class="upright"
    viewBox="0 0 {column_count(study.day_hours)} {@tallest}"
    preserveAspectRatio="none"
  >
    <path d={figures.outline}/>
  </svg>
}

view Saving() {
  var price: Price? = 25

  live saved = study.plan.saved_lines()
  live split = study.plan.split_saving()

  <dl class="figures saving">
    <div>
      <dt>"Saved by timing"</dt>
      <dd>{@split.by_timing.with_noun("line")}</dd>
      <dd>"One office can use the lines that another needs at a different hour."</dd>
    </div>
    <div>
      <dt>"Saved by size"</dt>
      <dd>{@split.by_size.with_noun("line")}</dd>
      <dd>"Bursts even out in a larger group, so it needs fewer spare lines."</dd>
    </div>
    <div>
      <dt>"Saved in a year"</dt>
      <dd>
        if @price is some(price) {
          {locale.money(price * (@saved * 12), "USD")}
        } else {
          "Enter a price"
        }
      </dd>
      <dd class="price">
        "at $"
        <input aria-label="Monthly price of a line" inputmode="decimal" value={edit @price}/>
        "a line a month"
      </dd>
    </div>
  </dl>
}
