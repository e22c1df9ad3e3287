// Dated records, in each part of the page.
import test_tabs { css }
import ./small_day { drop_file, open_text }

with test_tabs

test "a week isn't stacked into one day, however its file is written" {
  (has_column, is_reversed) = (each(true, false), each(true, false))
  var rows = List.filled_by(5, n => {
    date = "2027-03-0{n + 1}"
    if has_column { "Leeds,a,b,09:00,10:00,{date}" } else { "Leeds,a,b,{date} 09:00,{date}T10:00" }
  })

  if is_reversed { rows.reverse() }
  header = "office,department,type,start,end{if has_column { ",date" } else { "" }}"
  tab = open_text("{header}\n{rows.join("\n")}")
  answers = tab.texts(css(".verdict :is(h2, dd)"))
  expect answers == ["Rent 5 lines", "09:00–10:00", "1.00 erlangs", "1 call", "at 09:00:00"]

  tab.click("Records")
  tab.click("Download 5 calls")
  expect tab.downloads()[0].text().lines()[5] == "Leeds,a,b,2027-03-05 09:00:00,2027-03-05 10:00:00"
  tab.click("Close")
  tab.click("Open your own")
  drop_file(tab, "again.csv", tab.downloads()[0].body)
  expect tab.has_text(css(".scope"), "again.csv")
  expect tab.texts(css(".verdict :is(h2, dd)")) == answers
}
