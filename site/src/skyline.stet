// The shape of the chart. A day has more seconds than a screen has pixels, so each column shows its
// own busiest second. Every office is read at that same second, so the stack's height is a number
// of calls that really were in progress together.
import ./calls { Call, hour, in_progress, minute }
import ./hours { Hours }
import ./plan { OfficeTraffic, Traffic }
import ./timeline { Peak, Timeline, is_peak }

pub const column_seconds = 5 * minute

pub fn column_count(day_hours: Hours) -> Int { day_hours.end() / column_seconds }

pub data Column { peak: Peak, by_office: List<Int> }

// The day that's drawn begins at the second `start`.
pub fn column_peaks(timeline: Timeline, day_hours: Hours, start: Size) -> List<Peak> {
  claim result.size * column_seconds == day_hours.to * hour
  claim every index, peak in result {
    from = start + index * column_seconds
    is_peak(timeline.calls, from, from + column_seconds, peak)
  }

  List.filled_by(column_count(day_hours), index => {
    from = start + index * column_seconds
    timeline.peak(from, from + column_seconds)
  })
}

pub fn columns(traffic: Traffic, start: Size) -> List<Column> {
  claim result.size * column_seconds == traffic.day_hours.to * hour
  claim every index, column in result {
    from = start + index * column_seconds
    is_peak(traffic.selection.calls(), from, from + column_seconds, column.peak)
  }

  claim every column in result {
    column.by_office
      == traffic.offices.map(office => in_progress(office.timeline.calls, column.peak.at))
  }

  // The stack is never taller or shorter than the calls that were in progress together.
  claim every column in result { column.by_office.sum() == column.peak.calls } by {
    one_second_adds_up(traffic.pool.calls, traffic.offices, column.peak.at)
  }

  column_peaks(traffic.pool, traffic.day_hours, start).map(peak => {
    Column { peak, by_office: traffic.offices.map(office => office.timeline.calls_at(peak.at)) }
  })
}

proof fn one_second_adds_up(calls: [Call], offices: [OfficeTraffic], second: Int) {
  require every office in offices {
    office.timeline.calls == calls.filter(call => call.office == office.name)
  }

  require every later in 0..offices.size {
    every earlier in 0..later { offices[earlier].name != offices[later].name }
  }

  claim offices.sum(office => in_progress(office.timeline.calls, second)) == in_progress(
    calls.filter(call => any office in offices { office.name == call.office }),
    second,
  )

  if offices.size > 0 { one_second_adds_up(calls, offices[1..], second) }
}

// The top edge of one office's layer, which sits on those of the offices before it.
pub fn layer(stack: [Column], office: Int) -> List<Int> {
  stack.map(column => column.by_office[..office + 1].sum())
}

// An SVG path around bars that are each one unit wide.
pub fn outline(heights: [Int]) -> Text {
  var path = "M0 0"
  for height in heights { path.add("V{height}h1") }
  path + "V0Z"
}

// A round number to count the vertical axis in, so that it has at most six steps.
pub fn axis_step(highest: Int) -> Int {
  var scale = 1
  loop {
    for step in [scale, 2 * scale, 5 * scale] {
      if highest < step * 6 { return step }
    }

    scale *= 10
  }
}

// Where a value lies between zero and `whole`, for CSS.
pub fn percent_of(value: Int, whole: Int) -> F64 { 100.0 * F64(value) / F64(max(whole, 1)) }
