// A busiest hour in a narrow space, where its date goes on a line of its own.
import ../study
import ../words { hour_words }

pub view BusyHourText(start: Int) {
  match hour_words(study.first_date, start) {
    :undated(times) => <span>{times}</span>
    :undated_past_midnight(times) => <span class="next-day">{times}</span>
    :one_date(times, date) => {
      "{times} "
      <span class="date">{date}</span>
    }
    :two_dates(from, to) => <span class="two-dates"><span>{from}</span>" "<span>{to}</span></span>
  }
}
