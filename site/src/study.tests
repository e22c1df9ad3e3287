// Clicks about on the page, and compares what it says with the slow model after every step.
import random
import test_tabs { BrowserTab, css, open_tab }
import ./call_file { write_calls }
import ./helpers { at, call }
import ./slow_model { day_end, figures_for, lines_for }
import ./views/page_helpers { figures, headline, open_file }
import ./words { erlangs, exact_clock, period }

with test_tabs

const offices: List<Text> = ["Leeds", "York", "Hull"]
const departments: List<Text> = ["Sales", "Support"]
const kinds: List<Text> = ["Inbound", "Outbound"]

table Chance | label: Str | hundredths: Int {
  strictest  | "0.1%"     | 10
  strict     | "0.5%"     | 50
  usual      | "1%"       | 100
  easy       | "2%"       | 200
  easier     | "5%"       | 500
  easiest    | "10%"      | 1000
}

// Every day has the same names and as many calls, so only its figures tell it from another.
fn made_up_day(number: Int) -> List<Call> {
  List.filled_by(60, n => {
    start = at(0, (n * n * 7 + n * number) % 144 * 10)
    call(
      start,
      start + at(0, (n * 5 + number) % 11 * 10 + 10),
      office: offices[n % 3],
      department: departments[n / 3 % 2],
      kind: kinds[n / 7 % 2],
    )
  })
}

// What someone who had made these clicks would believe was chosen.
type Choices {
  customer: Text = "",
  calls: List<Call> = [],
  file: List<Call> = [],
  offices: List<Text> = [],
  departments: List<Text> = [],
  kinds: List<Text> = [],
  first: Int = 0,
  last: Int = 23,
  chance: Chance = :usual,
  percent: Int = 0,
  growing: Text? = none,
}

fn Choices.show(edit self, customer: Str, take calls: List<Call>) {
  self = Choices { customer, last: day_end(calls) - 1, calls, file: @file, chance: @chance }
}

fn Choices.selected(self) -> List<Call> {
  @calls.filter(
    it => (@offices.is_empty() or @offices.has(it.office))
      and (@departments.is_empty() or @departments.has(it.department))
      and (@kinds.is_empty() or @kinds.has(it.kind))
  )
}

type Step =
  | office
  | department
  | kind
  | all_offices
  | all_departments
  | all_kinds
  | first_hour
  | last_hour
  | whole_day
  | show_all
  | target
  | percent
  | growing_office
  | all_growing
  | sample
  | back_to_file
  | new_file

fn click_name(tab: BrowserTab, edit names: List<Text>, name: Str) {
  tab.click(name)
  if names.has(name) { names.retain(other => other != name) } else { names.push(name) }
}

// A button that undoes a choice is there just when there's something to undo.
fn undo(tab: BrowserTab, label: Str, is_chosen: Bool) {
  expect tab.is_visible(css("button", text: label)) == is_chosen
  if is_chosen { tab.click(label) }
}

// `number` chooses the name, the hour, the target or the day.
fn take_step(tab: BrowserTab, edit model: Choices, step: Step, number: Int) {
  example = copy model.calls[number % model.calls.size]
  last_hour = day_end(model.calls) - 1
  is_brushed = (model.first, model.last) != (0, last_hour)
  match step {
    :office => click_name(tab, edit model.offices, example.office)
    :department => click_name(tab, edit model.departments, example.department)
    :kind => click_name(tab, edit model.kinds, example.kind)
    :all_offices => undo(tab, "All offices", replace(edit model.offices, []) != [])
    :all_departments => undo(tab, "All departments", replace(edit model.departments, []) != [])
    :all_kinds => undo(tab, "All call types", replace(edit model.kinds, []) != [])
    :first_hour => {
      model.first = number % (model.last + 1)
      tab.type("First hour", "{model.first}")
    }
    :last_hour => {
      model.last = last_hour - number % (last_hour + 1 - model.first)
      tab.type("Last hour", "{model.last}")
    }
    :whole_day => {
      undo(tab, "Whole day", is_brushed)
      (model.first, model.last) = (0, last_hour)
    }
    :show_all => {
      undo(tab, "Show all", is_brushed or model.offices + model.departments + model.kinds != [])
      kept = (model.percent, model.growing)
      model.show(copy model.customer, model.calls)
      (model.percent, model.growing) = kept
    }
    :target => {
      model.chance = Chance.all[number % Chance.all.size]
      tab.click(css(".target button", text: model.chance.label))
    }
    :percent => {
      model.percent = number % 101
      tab.type("Growth", "{model.percent}")
    }
    :growing_office | :all_growing => {
      model.growing = if step == :all_growing { none } else { example.office }
      tab.type("Growth in", model.growing else "All offices")
    }
    :sample => if model.customer == "day.csv" {
      tab.type("Customer", "Elm Valley Clinics")
      model.show("Elm Valley Clinics", Sample.clinics.calls())
    }
    :back_to_file => if model.customer != "day.csv" {
      tab.type("Customer", "day.csv")
      model.show("day.csv", model.file)
    }
    :new_file => open_day(tab, edit model, number)
  }
}

fn open_day(tab: BrowserTab, edit model: Choices, number: Int) {
  model.file = made_up_day(number)
  open_file(tab, write_calls(model.file), name: "day.csv")
  model.show("day.csv", model.file)
}

fn expect_labels(tab: BrowserTab, model: Choices) {
  var parts = [model.offices, model.departments, model.kinds].map(names => names.join(", "))
  if (model.first, model.last) != (0, day_end(model.calls) - 1) {
    parts.push(period(at(model.first), at(model.last + 1)))
  }

  parts.retain(part => not part.is_empty())
  scope = if parts.is_empty() { "All calls, all day" } else { "Only {parts.join(" · ")}" }
  expect tab.texts(css(".scope span")) == ["{model.customer} · {scope}"]
  expect tab.texts(css(".target [aria-pressed=true]")) == [model.chance.label]
  expect tab.value("Growth") == "{model.percent}"
  expect tab.value("Growth in") == (model.growing else "")
}

fn expect_figures(tab: BrowserTab, model: Choices) {
  (calls, from, to, chance) =
    (model.selected(), model.first, model.last + 1, model.chance.hundredths)
  pool = figures_for(calls, from, to, chance, model.percent, model.growing)
  var rows = List<Text>(), separate = 0, load_at_once = 0
  for name in Set.of(model.calls.map(it => it.office)) {
    if not model.offices.is_empty() and not model.offices.has(name) { continue }
    alone = figures_for(
      calls.filter(it => it.office == name),
      from,
      to,
      chance,
      model.percent,
      model.growing,
    )
    rows.append([name, "{alone.peak}", "{alone.lines}"])
    separate += alone.lines
    load_at_once += alone.load
  }

  expect tab.texts(css(".comparison tbody tr > :is(:first-child, :nth-child(n+5))"))
    == rows + ["Separate total", "", "{separate}", "One shared pool", "{pool.peak}", "{pool.lines}"]

  (saved, at_once) = (separate - pool.lines, lines_for(load_at_once, chance))
  expect tab.texts(css(".line-bars b"))
    == [separate.with_noun("line"), "{pool.lines.with_noun("line")}, {saved} saved"]
  expect tab.texts(css(".saving dt + dd")) == [
    (at_once - pool.lines).with_noun("line"),
    (separate - at_once).with_noun("line"),
    "${(saved * 25 * 12).with_commas()}.00",
  ]

  if pool.load == 0 {
    expect headline(tab) == "No calls, so no lines"
    return
  }

  shared = "{pool.lines.with_noun("shared line")} instead of {separate}"
  expect headline(tab) == "Rent {if saved > 0 { shared } else { separate.with_noun("line") }}"
  expect figures(tab) == [
    period(pool.busy_start, pool.busy_start + at(1)),
    "{erlangs(pool.load)} erlangs",
    pool.peak.with_noun("call"),
    "at {exact_clock(pool.peak_at)}",
  ]
  expect tab.has_text(css(".verdict p"), "misses the {model.chance.label} target")
}

test "after any run of clicks, the page shows the plan for what's chosen" {
  set_time_limit(120s)
  var rng = random.new(each(1, 2, 3)), model = Choices {}
  tab = open_tab("/")
  open_day(tab, edit model, 0)

  // Each run has every kind of step, and more that narrow the selection than clear it.
  narrowing: List<Step> = [:office, :office, :department, :kind, :first_hour, :last_hour, :target]
  var steps = Step.all[..] + Step.all + narrowing + narrowing + narrowing
  for _ in 0..3 { steps.append([:percent, :growing_office]) }
  rng.shuffle(edit steps)
  for step in steps {
    take_step(tab, edit model, step, rng.below(10_000))
    expect_labels(tab, model)
    expect_figures(tab, model)
  }
}
