// The lines that each date would need alone, as buttons that leave it out or choose only it.
import page
import time { Date }
import widgets/list_keys
import widgets/toasts
import ../brush
import ../other_days { size_each_day }
import ../skyline { percent_of }
import ../study
import ../words { day_name }

pub view DayByDay(first_date: Date) {
  // Tab stops at just one day, and the arrow keys move among the rest.
  var current = 0

  live needs = size_each_day(study.traffic, brush.chosen_hours, study.target, study.expected_growth)
    .map(sizing => sizing.lines)
  live most = @needs.max() else panic("there's at least one day")

  // `buttons` selects the same button of every day.
  fn move_focus(pressed: KeyEvent, buttons: Str) {
    next = day_after(pressed.key, @current, @needs.size) else return
    pressed.prevent_default()
    Window.focus_match(buttons, next)
  }

  <section class="panel day-by-day" aria-labelledby="days-title" tabindex="-1">
    <header>
      <hgroup>
        <h2 id="days-title">"Day by day"</h2>
        <p>
          "The lines that each day needs alone. Click a day to leave it out, or to put it back."
          <span class="wide-only">" Arrow keys move between days."</span>
        </p>
      </hgroup>
      if not study.chosen_days.are_all_chosen() {
        <button class="link all-days" on.click={study.choose_all_days()}>"All days"</button>
      }
    </header>
    <ol class="days" style.--first-weekday="{first_date.weekday()}">
      for index, lines in @needs key index {
        (name, is_chosen) = (day_name(first_date, index), study.chosen_days.is_chosen[index])
        tab_order = if index == @current { 0 } else { -1 }
        <li class.shown={index == study.shown_day} on.focusin={@current = index}>
          <button
            class="plain day"
            aria-label={name}
            aria-description={lines.with_noun("line")}
            aria-pressed={is_chosen}
            tabindex={tab_order}
            on.click={toggle(index)}
            on.keydown={move_focus(event, ".days .day")}
          >
            <b>{lines}</b>
            <span class="column" style.height="{percent_of(lines, @most) * 0.01}em"></span>
            <small>{day_name(first_date, index, "%a")}</small>
            <span class="day-of-month">{day_name(first_date, index, "%-d %b")}</span>
          </button>
          <button
            class="plain only"
            aria-label="Only {name}"
            tabindex={tab_order}
            on.click={study.choose_day_alone(index)}
            on.keydown={move_focus(event, ".days .only")}
          >
            "only"
          </button>
        </li>
      }
    </ol>
  </section>
}

// Up and down go by a week, which is a row on a phone.
fn day_after(key: Str, current: Int, count: Int) -> Int? {
  match key {
    "ArrowUp" => if current >= 7 { current - 7 } else { current }
    "ArrowDown" => if current + 7 < count { current + 7 } else { current }
    else =>
      list_keys.item_after(try list_keys.move_for(key, :row), current, count, :stop, _ => true)
  }
}

fn toggle(index: Int) {
  if not study.toggle_day(index) { toasts.show("At least one day has to stay chosen.") }
}
