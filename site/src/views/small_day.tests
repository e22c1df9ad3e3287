// A day that's small enough to work out by hand, for the page tests. It's README.md's example too.
//
// Leeds has 2.5 erlangs from 09:00, and peaks at 3. York has 3 erlangs from 14:00, and peaks at 3.
// Together they're busiest from 14:00, with 3.25 erlangs, and peak at 4 at 14:30. York's morning
// call starts just as three in Leeds end.
import test_tabs { BrowserTab, open_tab }
import ./page_helpers { open_file }

const small_day = """
  office,department,type,start,end
  Leeds,Sales,Inbound,09:00,10:00
  Leeds,Sales,Outbound,09:00,10:00
  Leeds,Support,Inbound,09:30,10:00
  Leeds,Support,Inbound,14:30,14:45
  York,Sales,Inbound,10:00,10:20
  York,Support,Inbound,14:00,15:00
  York,Support,Inbound,14:00,15:00
  York,Support,Inbound,14:00,15:00
  """

pub fn open_small_day() -> BrowserTab {
  tab = open_tab("/")
  open_file(tab, small_day, name: "small.csv")
  tab
}
