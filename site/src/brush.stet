// The chosen hours, and the two ways to choose them: dragging across the chart, and a slider.
import widgets/range_slider { Range }
import ./hours { HourOfDay, Hours }
import ./study

data Drag {
  pointer: Int,
  anchor: HourOfDay,
  before: Hours,
  day_index: Int,
  has_moved: Bool = false,
}

// The first and the last hour, as the slider holds them. They're equal when one hour is chosen.
var ends = Range { low: 0, high: study.day_hours.to - 1 }
var drag: Drag? = none

pub live chosen_hours = Hours.spanning(@ends.low, @ends.high)
pub live is_whole_day = @chosen_hours == study.day_hours
pub live is_dragging = @drag is not none
pub live dragged_day_index = @drag?.day_index

fn choose(wanted: Hours) { @ends = Range { low: wanted.from, high: wanted.to - 1 } }

pub fn clear() {
  @drag = none
  choose(study.day_hours)
}

// Nothing is chosen yet, since a finger that lands on the chart may only be scrolling the page.
pub fn begin(anchor: HourOfDay, pointer: Int) {
  cancel()
  @drag = Drag { pointer, anchor, before: @chosen_hours, day_index: study.shown_day }
}

pub fn extend(reached: HourOfDay, pointer: Int) {
  held = @drag else return
  if held.pointer != pointer or (reached == held.anchor and not held.has_moved) { return }
  choose(Hours.spanning(held.anchor, reached))
  @drag = Drag { ..held, has_moved: true }
}

// A click chooses one hour, and a second click on it goes back to the whole day.
pub fn finish(pointer: Int) {
  held = @drag else return
  if held.pointer != pointer { return }
  if not held.has_moved {
    clicked = Hours.spanning(held.anchor, held.anchor)
    choose(if clicked == held.before { study.day_hours } else { clicked })
  }

  @drag = none
}

// Puts back the hours that an unfinished drag began with.
pub fn cancel() {
  if @drag is some(drag) { choose(drag.before) }
  @drag = none
}

pub view Slider() {
  <range_slider.Slider
    low_label="First hour"
    high_label="Last hour"
    min={0}
    max={study.day_hours.to - 1}
    value={edit @ends}
  />
}
