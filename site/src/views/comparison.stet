// A row for each office, one for their total and one for the pool, and where the saving comes from.
import fields
import locale
import extra/data_table { Query }
import ../days { midnight_of }
import ../plan { Sizing }
import ../skyline { column_count, column_peaks, outline, percent_of }
import ../study
import ../timeline { Timeline }
import ../words { erlangs }
import ./busy_hour { BusyHourText }

type Usd = Decimal(2)
type Price = Usd where 0 <= it <= 100_000, "Enter a price from 0 to 100,000."

pub data Row {
  name: Text,
  is_pool: Bool = false,
  is_total: Bool = false,
  busy_start: Int = 0,
  load: Int = 0,
  peak: Int = 0,
  lines: Int,
  outline: Text = "",
  height: Int = 0,
}

pub Row is fields.Fields

fn row_for(name: Str, sizing: Sizing, timeline: Timeline, is_pool: Bool = false) -> Row {
  // Each row draws the day on which its own busiest hour starts.
  day_start = midnight_of(study.chosen_days.day_of(sizing.busy.start))
  Row {
    name,
    is_pool,
    busy_start: sizing.busy.start,
    load: sizing.busy.load,
    peak: sizing.peak.calls,
    lines: sizing.lines,
    outline: outline(column_peaks(timeline, study.day_hours, day_start).map(peak => peak.calls)),
    height: timeline.peak(day_start, day_start + study.day_hours.end()).calls,
  }
}

live office_rows = List.filled_by(
  study.sized.offices.size,
  index => row_for(
    study.sized.offices[index].name,
    study.sized.offices[index].sizing,
    study.traffic.offices[index].timeline,
  ),
)

live rows = @office_rows + [
  Row { name: "Separate total", is_total: true, lines: study.sized.separate_lines() },
  row_for("One shared pool", study.sized.pool, study.traffic.pool, is_pool: true),
]

live tallest = max(1, @rows.map(row => row.height).max() else panic("the pool has a row"))

pub view Comparison() {
  live day_title = if study.first_date is none { "Its day" } else { "The day of its busiest hour" }

  // Nothing sorts, so that the pool stays below the offices.
  live columns = [
    data_table.column("name", "Office", sortable: false),
    data_table.column("outline", @day_title, sortable: false),
    data_table.column("busy_start", "Busiest hour", sortable: false),
    data_table.column("load", "Erlangs", sortable: false),
    data_table.column("peak", "Peak", sortable: false),
    data_table.column("lines", "Lines", sortable: false),
  ]
  live table = data_table.table(
    @rows,
    row => "{row.is_pool} {row.is_total} {row.name}",
    @columns,
    Query { page_size: 100 },
  )

  <section class="panel comparison" aria-labelledby="comparison-title">
    <header>
      <hgroup>
        <h2 id="comparison-title">"Separate or shared"</h2>
        <p>
          "Each row is counted from its own calls. The pool's peak is recounted, and never added up."
        </p>
      </hgroup>
    </header>
    <data_table.Table table={@table} label="Lines for each office, and for one pool" cards={false}>
      view cell(row, field) {
        if row.is_total {
          <TotalCell row={row} field={field}/>
        } else {
          <Cell row={row} field={field}/>
        }
      }
    </data_table.Table>
    <Saving/>
  </section>
}

// Only the lines add up. Peaks don't, and nor do hours that came at different times.
view TotalCell(row: Row, field: Str) {
  if field == "name" { <span class="total">{row.name}</span> }
  if field == "lines" { <b>{row.lines}</b> }
}

view Cell(row: Row, field: Str) {
  match field {
    "name" => <span class="keyed office-{study.color_of(row.name)}" class.pool={row.is_pool}>
      {row.name}
    </span>
    "outline" => <Sparkline row={row}/>
    "busy_start" => if row.load > 0 {
      <BusyHourText start={row.busy_start}/>
    } else {
      "None"
    }
    "load" => "{erlangs(row.load)}"
    "peak" => "{row.peak}"
    else => <b>{row.lines}</b>
  }
}

view Sparkline(row: Row) {
  <div
    class="sparkline office-{study.color_of(row.name)}"
    class.pool={row.is_pool}
    aria-hidden="true"
  >
    if row.load > 0 {
      <span
        style.left="{percent_of(study.chosen_days.time_of_day(row.busy_start), study.day_hours.end())}%"
        style.width="{percent_of(1, study.day_hours.to)}%"
      ></span>
    }
    <svg
      class="upright"
      viewBox="0 0 {column_count(study.day_hours)} {@tallest}"
      preserveAspectRatio="none"
    >
      <path d={row.outline}/>
    </svg>
  </div>
}

view Saving() {
  var price: Price? = 25

  live saved = study.sized.saved_lines()
  live split = study.sized.split_saving()

  <dl class="figures saving">
    <div>
      <dt>"Saved by timing"</dt>
      <dd>{@split.by_timing.with_noun("line")}</dd>
      <dd>"One office can use the lines that another needs at a different hour."</dd>
    </div>
    <div>
      <dt>"Saved by size"</dt>
      <dd>{@split.by_size.with_noun("line")}</dd>
      <dd>"Bursts even out in a larger group, so it needs fewer spare lines."</dd>
    </div>
    <div>
      <dt>"Saved in a year"</dt>
      <dd>
        if @price is some(price) {
          {locale.money(price * (@saved * 12), "USD")}
        } else {
          "Enter a price"
        }
      </dd>
      <dd class="price">
        "at $"
        <input aria-label="Monthly price of a line" inputmode="decimal" value={edit @price}/>
        "a line a month"
      </dd>
    </div>
  </dl>
}
