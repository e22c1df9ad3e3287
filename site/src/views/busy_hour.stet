// A busiest hour in a narrow space, where its date goes on a line of its own.
import ../calls { day, hour }
import ../study
import ../words { dated_hour }

pub view BusyHourText(start: Int) {
  text = dated_hour(study.first_date, start)
  time_of_day = if study.first_date is none { start } else { start % day }
  (times, date) = text.cut_text(" on ")

  if time_of_day + hour > day {
    <span class="next-day">{text}</span>
  } else {
    {times}
    if date is some(name) { " " <span class="date">"on {name}"</span> }
  }
}
