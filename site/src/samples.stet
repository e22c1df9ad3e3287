// Makes up a day of calls for each of three customers, and four weeks for a fourth. The seed is
// fixed, so everyone sees the same calls.
import random
import time { Date }
import ./calls { Call, day, hour }

pub table Sample | title: Str           | story: Str {
  insurer        | "Harbor Mutual"      | "An insurer with five offices from coast to coast. Times are Eastern."
  clinics        | "Elm Valley Clinics" | "Seven small clinics, whose patients all ring as the doors open."
  travel         | "Meridian Travel"    | "A travel agency whose five desks follow the sun. Times are UTC."
  water          | "Calder Water"       | "Four weeks at a water company with a night desk. A main burst on 18 Nov."
}

// `hours_behind` is how far the office's own clock is behind the one in the records.
data Office { name: Text, calls: Int, hours_behind: F64 = 0.0, is_night_desk: Bool = false }

// A department's calls cluster around a few times of day, which are in hours on the local clock.
data Cluster { at: F64, spread: F64, share: F64 }

type Habit = mornings | afternoons | at_opening | all_day | nights

// `share` is the department's part of an office's calls. `outbound` and `conference` are parts of
// its own, and the rest of those are inbound.
table Department | label: Str | share: F64 | habit: Habit | seconds: F64 | outbound: F64
    | conference: F64 {
  claims       | "Claims"       | 0.40 | :mornings   | 230.0 | 0.25 | 0.02
  sales        | "Sales"        | 0.27 | :afternoons | 170.0 | 0.70 | 0.03
  support      | "Support"      | 0.20 | :all_day    | 200.0 | 0.10 | 0.01
  billing      | "Billing"      | 0.13 | :mornings   | 130.0 | 0.35 | 0.00
  appointments | "Appointments" | 0.60 | :at_opening | 130.0 | 0.05 | 0.00
  nurses       | "Nurses"       | 0.22 | :afternoons | 260.0 | 0.75 | 0.02
  pharmacy     | "Pharmacy"     | 0.18 | :mornings   | 100.0 | 0.30 | 0.00
  bookings     | "Bookings"     | 0.55 | :mornings   | 280.0 | 0.15 | 0.00
  corporate    | "Corporate"    | 0.25 | :afternoons | 300.0 | 0.50 | 0.05
  repairs      | "Repairs"      | 0.35 | :mornings   | 240.0 | 0.20 | 0.01
  emergencies  | "Emergencies"  | 1.00 | :nights     | 330.0 | 0.25 | 0.01
}

table CallKind | label: Str   | length_factor: F64 {
  inbound      | "Inbound"    | 1.0
  outbound     | "Outbound"   | 0.8
  conference   | "Conference" | 6.0
}

fn Sample.offices(self) -> List<Office> {
  match self {
    :insurer => [
      Office { name: "Boston", calls: 1150 },
      Office { name: "Atlanta", calls: 520 },
      Office { name: "Chicago", calls: 820, hours_behind: 1.0 },
      Office { name: "Denver", calls: 380, hours_behind: 2.0 },
      Office { name: "Seattle", calls: 900, hours_behind: 3.0 },
    ]
    :clinics => [
      Office { name: "Ashby", calls: 420 },
      Office { name: "Brook End", calls: 190 },
      Office { name: "Castle Hill", calls: 330 },
      Office { name: "Dunmore", calls: 140 },
      Office { name: "Eastgate", calls: 380 },
      Office { name: "Fernlea", calls: 110 },
      Office { name: "Glebe Road", calls: 260 },
    ]
    :travel => [
      Office { name: "Singapore", calls: 760, hours_behind: -8.0 },
      Office { name: "Dubai", calls: 420, hours_behind: -4.0 },
      Office { name: "London", calls: 720 },
      Office { name: "New York", calls: 640, hours_behind: 5.0 },
      Office { name: "Vancouver", calls: 460, hours_behind: 8.0 },
    ]
    :water => [
      Office { name: "Halifax", calls: 330 },
      Office { name: "Brighouse", calls: 210 },
      Office { name: "Todmorden", calls: 120 },
      Office { name: "Night desk", calls: 50, is_night_desk: true },
    ]
  }
}

fn Sample.departments(self) -> List<Department> {
  match self {
    :insurer => [:claims, :sales, :support, :billing]
    :clinics => [:appointments, :nurses, :pharmacy]
    :travel => [:bookings, :corporate, :support]
    :water => [:repairs, :billing, :support]
  }
}

fn Habit.clusters(self) -> List<Cluster> {
  match self {
    :mornings => [
      Cluster { at: 10.0, spread: 0.9, share: 0.6 },
      Cluster { at: 14.3, spread: 1.5, share: 0.4 },
    ]
    :afternoons => [
      Cluster { at: 10.6, spread: 1.0, share: 0.4 },
      Cluster { at: 15.2, spread: 1.1, share: 0.6 },
    ]
    :at_opening => [
      Cluster { at: 8.6, spread: 0.4, share: 0.5 },
      Cluster { at: 13.2, spread: 2.2, share: 0.5 },
    ]
    :all_day => [Cluster { at: 12.5, spread: 3.0, share: 1.0 }]
    :nights => [Cluster { at: 23.8, spread: 2.0, share: 1.0 }]
  }
}

// The four weeks begin on a Monday.
pub fn Sample.first_date(self) -> Date? {
  if self == :water { Date { year: 2026, month: 11, day: 2 } } else { none }
}

const percent_by_weekday = [140, 105, 100, 95, 90, 30, 20]
const freak_day = 16

// Each day's calls, as a percentage of an office's usual number.
fn Sample.daily_percents(self) -> List<Int> {
  if @first_date() is none { return [100] }
  List.filled_by(28, index => if index == freak_day { 260 } else { percent_by_weekday[index % 7] })
}

pub fn Sample.calls(self) -> List<Call> {
  var rng = random.new(1917), calls = List<Call>()
  for office in @offices() {
    departments: List<Department> = if office.is_night_desk {
      [:emergencies]
    } else {
      @departments()
    }

    for index, percent in @daily_percents() {
      for _ in 0..office.calls * percent / 100 {
        department = departments[pick(edit rng, departments.map(it => it.share))]
        calls.push(make_call(edit rng, office, department).days_later(index))
      }
    }
  }

  // A call past the last midnight would add a day to the four weeks.
  if @first_date() is not none { calls.retain(call => call.end <= 28 * day) }
  calls
}

fn make_call(edit rng: random.Rng, office: Office, department: Department) -> Call {
  inbound = 1.0 - department.outbound - department.conference
  kind = CallKind.all[pick(edit rng, [inbound, department.outbound, department.conference])]

  clusters = department.habit.clusters()
  cluster = clusters[pick(edit rng, clusters.map(it => it.share))]
  hours = cluster.at + cluster.spread * rng.normal() + office.hours_behind
  start = (hours * F64(hour)).to_int_clamped(-day, 2 * day).floor_mod(day)

  // Most calls are short and a few are very long, as in a log-normal distribution.
  length = department.seconds * kind.length_factor * (0.6 * rng.normal()).exp()
  end = start + length.to_int_clamped(5, 2 * hour)
  Call { office: office.name, department: department.label, kind: kind.label, start, end }
}

fn pick(edit rng: random.Rng, shares: [F64]) -> Int {
  rng.weighted(shares) else panic("some share is above zero")
}

expect Sample.all.map(sample => sample.calls().size) == [3770, 1830, 3000, 17_596]
expect Sample.insurer.calls() == Sample.insurer.calls()
