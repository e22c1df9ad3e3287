import ./calls { Call, hour, minute }
import ./hours { Hours }

pub fn at(hours: Int, minutes: Int = 0, seconds: Int = 0) -> Int {
  hours * hour + minutes * minute + seconds
}

pub fn call(
  start: Int,
  end: Int,
  office: Str = "Leeds",
  department: Str = "Sales",
  kind: Str = "Inbound",
) -> Call {
  Call { office, department, kind, start, end }
}

pub const until_midnight = Hours { from: 0, to: 24 }

// The whole numbers that a sentence gives, in order.
pub fn numbers_in(sentence: Str) -> List<Int> {
  sentence.replace(",", "").words().list().filter_map(word => word.to_int())
}
