# Reviews

## 2027-01-08, at a15a281

Two small bugs, both in opening a file. No wrong sizing was found for calls that had been read rightly.

### What was tried

All of it was on the built page, in Chromium.

- 133 random files and 1,862 random steps through filters, days, drags, targets and growth, against a
  separate model in exact fractions. Headlines, the table, the days' figures, the cautions for rushes,
  days and long calls, the chances, the replay's counts and the downloads all agreed.
- Files that were cut short, doubled, misquoted or oddly headed. Midnight, a leap day, the years 0 and
  9999, a 48-hour day, 32 dates, and offices with names such as "All offices" and "none".
- Odd growth entries and prices, replacing a file, going back to one, abandoned drags, and a phone's width.
- 100,000 calls with the most names allowed. Over a month, a click took up to 1.2 s. With all of them
  in one hour, opening took 12 s and a change of growth took 8 s.

### Bugs

Unless a case says otherwise, the header is `office,department,type,start,end`, and the target is 1%.

1. **A Turkish name in capitals becomes a second office, and a false saving is promised.**
   - Input: ten rows of `İzmir,Sales,Inbound,09:00,10:00`, and ten of `İZMİR,Sales,Inbound,09:00,10:00`.
     `Aydın` and `AYDIN` do the same.
   - Right answer: one office, "Rent 30 lines" and no saving, as for `Leeds` and `LEEDS`. README.md says
     that names which differ only in case are one name.
   - The page: "Rent 30 shared lines instead of 36" and $1,800.00 saved in a year, with no caution.
2. **An empty spreadsheet row above the header stops a good file, for a reason that's untrue.**
   - Input: the line `,,,,`, then the header, then `Leeds,Sales,Inbound,09:00,10:00`. So too with
     semicolons.
   - Right answer: it opens, with "Rent 5 lines". README.md says that empty rows are skipped. The same
     row is skipped below the header, and a blank line is skipped above it.
   - The page: "f.csv wasn't opened. It has no “start” column."

### For the owner to decide

Each of these follows README.md, or isn't covered by it, but could hurt a user. The worst is first.

1. **Should a date column by another name be refused, or get a caution?** Take ten calls from 09:00 to
   10:00 on each of five dates. Headed `date`, they give "Rent 18 lines". Headed `Call date`,
   `call_date`, `start_date` or `day`, the dates are ignored and the week is stacked into one day. That
   gives "Rent 64 lines", with no warning.
2. **Should one bad day in a month get a caution of a rush?** On each of 1–28 March, Leeds has two calls
   from 09:00 to 10:00, and a 20-second call each minute from 11:00 to 11:59. On the 2nd it also has
   twenty from 14:00 to 14:03. The page says "Rent 7 lines" with no caution, since 13 lost of 1,756 is
   within 1%. With the 2nd alone chosen, it cautions that 13 of 82 are lost, and names 20 lines.
3. **Should growth be able to remove that caution while the lines stay the same?** In that file, end
   the twenty calls at 14:07, and give York two from 16:00 to 17:00 on the 3rd. At 0%, the page
   recommends 7 lines, and cautions that 13 of 20 are lost in the busiest hour. At 20% in York, the
   busiest hour moves and the caution goes, though the same 7 lines lose the same 13 calls.
4. **Should dropping several files be refused?** With one file for Leeds and one for York dropped
   together, only the first is opened. The page names it, but doesn't say that the other was left out.
5. **Should repeated rows get a caution?** The five dates' rows, pasted twice, give "Rent 30 lines" in
   place of 18. Real calls can have the same times, so the page can't be sure.
6. **Should a half-typed growth count?** Deleting "20" with Backspace leaves 2% in use, and typing "101"
   leaves 10%. For ten calls of an hour, 20 lines fall to 18 or 19. The page says which figure it uses,
   but the advice can be copied while the field is in error.
7. **Clock changes aren't allowed for (rule 6).** Ten four-minute calls from 00:58 to 02:02, as the
   clocks go forward, count as 64 minutes each and give "Rent 18 lines", with no caution. One call from
   01:58 to 01:02, as they go back, stops the whole file.
8. **Should the growth note say when a department's pick leaves the office no calls?** With 50% in York
   and only Sales picked, which York hasn't got, it reads "Allows for 50% growth in York". It adds "which
   the filter leaves out" only when other offices are picked.
9. **Rule 12 has an exception that the owner didn't give.** If the chosen time has no call but a
   left-out day has, the caution names a number of lines that can't be tried.
