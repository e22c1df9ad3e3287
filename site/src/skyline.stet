// The shape of the chart. A day has more seconds than a screen has pixels, so each column shows its
// own busiest second. Every office is read at that same second, so the stack's height is a number
// of calls that really were in progress together.
import ./calls { day, minute }
import ./plan { Traffic }
import ./timeline { Peak, Timeline }

pub const column_seconds = 5 * minute
pub const column_count = day / column_seconds

pub data Column { peak: Peak, by_office: List<Int> }

pub fn column_peaks(timeline: Timeline) -> List<Peak> {
  List.filled_by(
    column_count,
    index => timeline.peak(index * column_seconds, (index + 1) * column_seconds),
  )
}

pub fn columns(traffic: Traffic) -> List<Column> {
  column_peaks(traffic.pool).map(peak => {
    Column { peak, by_office: traffic.offices.map(office => office.timeline.calls_at(peak.at)) }
  })
}

// The top edge of one office's layer, which sits on those of the offices before it.
pub fn layer(stack: [Column], office: Int) -> List<Int> {
  stack.map(column => column.by_office[..office + 1].sum())
}

// An SVG path around bars that are each one unit wide.
pub fn outline(heights: [Int]) -> Text {
  var path = "M0 0"
  for height in heights { path.add("V{height}h1") }
  path + "V0Z"
}

// A round number to count the vertical axis in, so that it has at most six steps.
pub fn axis_step(highest: Int) -> Int {
  var scale = 1
  loop {
    for step in [scale, 2 * scale, 5 * scale] {
      if highest < step * 6 { return step }
    }

    scale *= 10
  }
}

// Where a value lies between zero and `whole`, for CSS.
pub fn percent_of(value: Int, whole: Int) -> F64 { 100.0 * F64(value) / F64(max(whole, 1)) }
