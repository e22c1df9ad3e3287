import ./filter { Filter }
import ./growth { Growth }
import ./other_days { size_each_day }
import ./plan { Traffic }

test "the four weeks have busy Mondays, quiet weekends, a night desk and one freak day" {
  (calls, first_date) = (Sample.water.calls(), Sample.water.first_date())
  traffic = Traffic(calls, Filter {}, first_date)
  needs = size_each_day(traffic, traffic.day_hours, 100, Growth {}).map(sizing => sizing.lines)
  expect first_date?.weekday() == 1 and needs.size == 28

  for index, lines in needs {
    if index == freak_day { continue }
    (monday, friday) = (needs[index / 7 * 7], needs[index / 7 * 7 + 4])
    expect lines * 4 < needs[freak_day] * 3
    if index % 7 > 0 { expect lines < monday }
    if index % 7 > 4 { expect lines < friday }
  }

  expect calls.any(call => call.office == "Night desk" and call.start / day < (call.end - 1) / day)
}
