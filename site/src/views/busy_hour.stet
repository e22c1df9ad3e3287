// A busiest hour in a narrow space, where its date goes on a line of its own.
import ../calls { day, hour }
import ../study
import ../words { dated_hour }

pub view BusyHourText(start: Int) {
  text = dated_hour(study.first_date, start)
  crosses_midnight = study.chosen_days.time_of_day(start) + hour > day

  if study.first_date is none {
    <span class.next-day={crosses_midnight}>{text}</span>
  } else if text.cut_text(" to ") is (from, some(to)) {
    <span class="two-dates"><span>{from}</span>" "<span>"to {to}"</span></span>
  } else if text.cut_text(" on ") is (times, some(date)) {
    "{times} "
    <span class="date">"on {date}"</span>
  }
}
