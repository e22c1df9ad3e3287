// The page's state: whose calls are open, what's selected, and what follows from that.
import time { Date }
import ./advice
import ./brush
import ./calls { Call }
import ./chosen_time { ChosenTime }
import ./days { Days }
import ./erlang { Target }
import ./filter { Facet, Filter }
import ./growth { Growth, read_percent }
import ./plan { Traffic }
import ./replay { Demand }
import ./samples { Sample }

pub data Upload { name: Text, calls: List<Call>, first_date: Date? }

// With no sample, the page shows the upload. That's kept while a sample is open, to come back to.
pub var sample: Sample? = Sample.insurer
pub var upload: Upload? = none
pub var picked = Filter {}
pub var chosen_days = Days.all(1)
var looked_at: Int? = none
pub var target: Target = 100
pub var expected_growth = Growth {}

// This is what was typed. While it isn't a percent, the last good one stays in use.
pub var growth_entry = "0"

pub live customer: Text = if @sample is some(open) {
  open.title
} else {
  @upload?.name else panic("with no sample, there's an upload")
}

pub live is_narrowed =
  not @picked.picks.is_empty() or not brush.is_whole_day or not @chosen_days.are_all_chosen()

pub live records: List<Call> =
  @sample?.calls() else (@upload?.calls else panic("with no sample, there's an upload"))

// Undated records have none.
pub live first_date: Date? = if @sample is none {
  @upload?.first_date
} else {
  @sample?.first_date()
}

pub live chosen = ChosenTime { days: @chosen_days, hours: brush.chosen_hours }
pub live in_chosen_time = @records.filter(call => @chosen.overlaps(call))
pub live traffic = Traffic(@records, @picked, @first_date)
pub live day_hours = @traffic.day_hours
pub live plan = @traffic.plan(@chosen, @target, @expected_growth)
pub live demand = Demand(@traffic.pool.calls)

// The page, the copied advice and the lines to try all take this one list, so they can't disagree.
pub live cautions = advice.cautions(@traffic, @plan, @demand)

// The chart follows the busiest hour until a date is picked, but never changes date under a drag.
pub live shown_day =
  (@looked_at else brush.dragged_day_index) else @chosen_days.day_of(@plan.pool.busy.start)

pub live office_names = Facet.office.names_in(@records)

// A Plan's figures are proved right for what it was made for. These check, after every event of
// every page test, that it was made for the present customer, filter, days, hours, target and
// growth.
tested claim match @sample {
  some(open) => @customer == open.title
    and @plan.selection.records == open.calls()
    and @plan.selection.first_date == open.first_date()
  none => @upload is some(file)
    and @customer == file.name
    and @plan.selection.records == file.calls
    and @plan.selection.first_date == file.first_date
}

tested claim @plan.selection.filter == @picked
tested claim @plan.chosen.hours == brush.chosen_hours
tested claim @plan.chosen.days == @chosen_days and @chosen_days.count() == @traffic.day_count
tested claim @plan.target == @target
tested claim @plan.growth == @expected_growth

// The chosen hours never lie outside the present customer's day, nor the chart outside their days.
tested claim brush.chosen_hours.to <= @day_hours.to
tested claim 0 <= @shown_day < @traffic.day_count

// The chart, the replay and the cautions are of the same calls as the plan.
tested claim @traffic.selection == @plan.selection
tested claim @demand.calls == @traffic.pool.calls

// No call is hidden by a pick that has no bar to click.
tested claim @picked.picks.all(pick => pick.facet.names_in(@records).has(pick.name))

// The growth in use is the one that its controls show.
tested claim @expected_growth.percent == (read_percent(@growth_entry) else @expected_growth.percent)
tested claim if @expected_growth.office is some(name) { @office_names.has(name) }

const color_count = 8

// An office keeps its color whatever is selected. The style sheet has a class for each number.
pub fn color_of(office: Str) -> Int {
  (@office_names.find_where(name => name == office) else 0) % color_count
}

// One customer's selection and growth mean nothing for another, so they're cleared.
pub fn switch_to(wanted: Sample?) {
  @sample = wanted
  @expected_growth = Growth {}
  @growth_entry = "0"
  clear_selection()
}

pub fn clear_selection() {
  @picked = Filter {}
  @looked_at = none
  brush.clear()
  choose_all_days()
}

pub fn choose_all_days() { @chosen_days = Days.all(@traffic.day_count) }

// Returns false if it's the only chosen day, which stays.
pub fn toggle_day(index: Int) -> Bool { @chosen_days.toggle(index) }

pub fn choose_day_alone(index: Int) {
  @chosen_days = Days.alone(index, @traffic.day_count)
  @looked_at = none
}

pub fn open_upload(take opened: Upload) {
  @upload = opened
  switch_to(none)
}

// With none, the chart goes back to the busiest hour's date.
pub fn look_at(index: Int?) { @looked_at = index }

pub fn aim_for(chance: Target) { @target = chance }

pub fn enter_growth(entry: Str) {
  @growth_entry = entry
  if read_percent(entry) is some(percent) { @expected_growth.percent = percent }
}

// With none, all the offices grow.
pub fn grow_in(office: Text?) { @expected_growth.office = office }

pub fn toggle(facet: Facet, name: Str) { @picked.toggle(facet, name) }

pub fn clear(facet: Facet) { @picked = @picked.without(facet) }
