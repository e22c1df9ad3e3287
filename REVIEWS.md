# Reviews

## 2027-01-08, at a15a281

Two small bugs, both in opening a file. No wrong sizing was found for calls that had been read rightly.

### What was tried

All of it was on the built page, in Chromium.

- 133 random files and 1,862 random steps through filters, days, drags, targets and growth, against a
  separate model in exact fractions. Headlines, the table, the days' figures, the cautions for rushes,
  days and long calls, the chances, the replay's counts and the downloads all agreed.
- Files that were cut short, doubled, misquoted or oddly headed. Midnight, a leap day, the years 0 and
  9999, a 48-hour day, 32 dates, and offices with names such as "All offices" and "none".
- Odd growth entries and prices, replacing a file, going back to one, abandoned drags, and a phone's width.
- 100,000 calls with the most names allowed. Over a month, a click took up to 1.2 s. With all of them
  in one hour, opening took 12 s and a change of growth took 8 s.

### Bugs

Unless a case says otherwise, the header is `office,department,type,start,end`, and the target is 1%.

1. **A Turkish name in capitals becomes a second office, and a false saving is promised.**
   - Input: ten rows of `İzmir,Sales,Inbound,09:00,10:00`, and ten of `İZMİR,Sales,Inbound,09:00,10:00`.
     `Aydın` and `AYDIN` do the same.
   - Right answer: one office, "Rent 30 lines" and no saving, as for `Leeds` and `LEEDS`. README.md says
     that names which differ only in case are one name.
   - The page: "Rent 30 shared lines instead of 36" and $1,800.00 saved in a year, with no caution.
2. **An empty spreadsheet row above the header stops a good file, for a reason that's untrue.**
   - Input: the line `,,,,`, then the header, then `Leeds,Sales,Inbound,09:00,10:00`. So too with
     semicolons.
   - Right answer: it opens, with "Rent 5 lines". README.md says that empty rows are skipped. The same
     row is skipped below the header, and a blank line is skipped above it.
   - The page: "f.csv wasn't opened. It has no “start” column."

### For the owner to decide

Each of these follows README.md, or isn't covered by it, but could hurt a user. The worst is first.

1. **Should a date column by another name be refused, or get a caution?** Take ten calls from 09:00 to
   10:00 on each of five dates. Headed `date`, they give "Rent 18 lines". Headed `Call date`,
   `call_date`, `start_date` or `day`, the dates are ignored and the week is stacked into one day. That
   gives "Rent 64 lines", with no warning.
2. **Should one bad day in a month get a caution of a rush?** On each of 1–28 March, Leeds has two calls
   from 09:00 to 10:00, and a 20-second call each minute from 11:00 to 11:59. On the 2nd it also has
   twenty from 14:00 to 14:03. The page says "Rent 7 lines" with no caution, since 13 lost of 1,756 is
   within 1%. With the 2nd alone chosen, it cautions that 13 of 82 are lost, and names 20 lines.
3. **Should growth be able to remove that caution while the lines stay the same?** In that file, end
   the twenty calls at 14:07, and give York two from 16:00 to 17:00 on the 3rd. At 0%, the page
   recommends 7 lines, and cautions that 13 of 20 are lost in the busiest hour. At 20% in York, the
   busiest hour moves and the caution goes, though the same 7 lines lose the same 13 calls.
4. **Should dropping several files be refused?** With one file for Leeds and one for York dropped
   together, only the first is opened. The page names it, but doesn't say that the other was left out.
5. **Should repeated rows get a caution?** The five dates' rows, pasted twice, give "Rent 30 lines" in
   place of 18. Real calls can have the same times, so the page can't be sure.
6. **Should a half-typed growth count?** Deleting "20" with Backspace leaves 2% in use, and typing "101"
   leaves 10%. For ten calls of an hour, 20 lines fall to 18 or 19. The page says which figure it uses,
   but the advice can be copied while the field is in error.
7. **Clock changes aren't allowed for (rule 6).** Ten four-minute calls from 00:58 to 02:02, as the
   clocks go forward, count as 64 minutes each and give "Rent 18 lines", with no caution. One call from
   01:58 to 01:02, as they go back, stops the whole file.
8. **Should the growth note say when a department's pick leaves the office no calls?** With 50% in York
   and only Sales picked, which York hasn't got, it reads "Allows for 50% growth in York". It adds "which
   the filter leaves out" only when other offices are picked.
9. **Rule 12 has an exception that the owner didn't give.** If the chosen time has no call but a
   left-out day has, the caution names a number of lines that can't be tried.

## 2027-01-08, second review, at d9389f4

Three small bugs. None is in the sizing, and none loses data. The code is as the review above found it,
so its two bugs and nine questions still stand.

### What was tried

All of it was on the released page, in Chromium. Touch, other languages and high contrast were emulated.
The review above checked the arithmetic, so this one looked at what's around it.

- 3,600 shuffled clicks, keys and drags, with keys pressed in mid-drag too. Nothing panicked, and the
  controls, the headline, the chart and the table always agreed.
- Touch, widths from 320 to 1,400 pixels, long names, printing, high contrast and the Back button. Prices
  in five other languages, and dates in two time zones.
- Searching, sorting and paging the lists of calls. All four customers gave the same advice after being
  downloaded and opened again. Names that look like formulas or markup came back the same.
- About 55 files shaped like real exports: extra, blank and repeated columns, other separators and line
  ends, stray quotes, AM and PM, and placeholders.
- With 100,000 calls, Records opened, searched, sorted and downloaded in about a second each. With 100
  more columns (115 MB), the file opened in 22 s. A million rows were refused in 17 s.

### Bugs

The header is `office,department,type,start,end`, and the target is 1%.

1. **With many offices, the chart's readout hides the last ones.**
   - Input: three rows of `Branch N,S,I,09:00,10:00` for each N from 1 to 40, in a 1366×768 window. Point
     at 09:30 on the chart.
   - Right answer: all 40 offices can be read. README.md allows 40, and says "Point at the chart to read
     each office's calls".
   - The page: "120 calls at 09:30:00", and a list that disappears behind the "Separate or shared" table
     after Branch 23. The arrow keys are no better: in a window 1,400 high, it stops after Branch 27.
2. **An empty row with more or fewer commas than the header stops a good file.**
   - Input: the header, `Leeds,Sales,Inbound,09:00,10:00`, and then `,,,` or `,,,,,`.
   - Right answer: it opens, with "Rent 5 lines", as it does with `,,,,`. README.md says that empty rows
     are skipped.
   - The page: "Line 3 isn't valid CSV: a row has a different number of cells than the header."
3. **On a phone, a day can move when it's tapped, so that a second tap chooses another day alone.**
   - Input: Calder Water at 390×800, scrolled down by 925 pixels, which puts Wed 18 Nov in the middle of
     the screen. Tap near the top of that day, and then tap the same spot again.
   - Right answer: the day is left out and put back, for "Rent 37 shared lines instead of 57". That's what
     happened at every scroll position that was tried outside 920–935.
   - The page: the days jump down by 39 pixels, and the second tap lands on the row above's "only". It
     gives "Only Wed 11 Nov" and "Rent 17 shared lines instead of 33", with the caution for days left out.

### For the owner to decide

Each of these follows README.md, or isn't covered by it, but could hurt a user. The worst is first.

1. **Should a pinch on the chart choose hours?** On a phone, a pinch zooms the text, but on the chart it
   counts as a drag by the second finger. Spreading from 10:00 and 14:00 on Harbor Mutual chose
   14:00–21:00, and "Rent 42 shared lines instead of 91" became "Rent 39 shared lines instead of 65". The
   chart is shaded, but the headline is off the screen.
2. **Should offices whose names nearly match get a caution?** Take ten calls from 09:00 to 10:00 under
   each of `St John's` and `St John’s`. They give "Rent 30 shared lines instead of 36", where one office
   would save nothing. So do `Orléans` and `ORLEANS`, and `Βόλος` and `ΒΟΛΟΣ`, though Greek drops its
   accents in capitals. An office of `NULL` counts as a real one, with no caution of calls with no office.
3. **Should an end of `00:00:00` be trusted?** An export may write that for a call that never connected.
   Ten such rows from 21:00 count as three hours each, which is too short for the caution of a long call.
   They give "Rent 18 lines".
4. **Should the table's Lines column always be in sight?** For Harbor Mutual, it's off the table's edge
   in windows from 960 to 1,170 pixels wide, so "Separate total" looks empty until the table is scrolled
   sideways. An office named "Manchester Customer Service Centre" does the same at 390 and at 1,280.
5. **Should long names be readable in full?** With the file name "Northern Building Society - call detail
   records - March 2027.csv", a phone cuts "Only Support" off the line above the headline, and only "Show
   all" hints at a filter. Two offices that both begin "Leeds Regional Customer Contact Centre" have the
   same label on their bars, even on a laptop.
6. **Should a search of Records for a date find just that date?** In Calder Water, "Mon 2 Nov" finds 3,976
   calls, from all four Mondays. That day has 994, which "2026-11-02" finds, though no row shows that
   form. The download ignores the search, and its button says so only by its count of 17,596.
7. **Should a repeated column that the page doesn't use stop a file?** Two extra columns that are both
   headed `Name`, or `ID` and `id`, give "two columns have the same name", without saying which.
8. **Should the page work in print and in high contrast?** Printed with no backgrounds, it loses the days'
   bars and the legend's colors. In high contrast the replay is blank, and the number of lines being
   tried is white on cream.
