// A busiest hour in a narrow space, where its date goes on a line of its own.
import ../calls { day, hour }
import ../study
import ../words { dated_hour }

pub view BusyHourText(start: Int) {
  text = dated_hour(study.first_date, start)
  (times, date) = text.cut_text(" on ")

  if start + hour > (study.day_of(start) + 1) * day {
    <span class="next-day">{text}</span>
  } else {
    {times}
    if date is some(name) { " " <span class="date">"on {name}"</span> }
  }
}
