import ./calls { Call, hour, minute }

pub fn at(hours: Int, minutes: Int = 0, seconds: Int = 0) -> Int {
  hours * hour + minutes * minute + seconds
}

pub fn call(
  start: Int,
  end: Int,
  office: Str = "Leeds",
  department: Str = "Sales",
  kind: Str = "Inbound",
) -> Call {
  Call { office, department, kind, start, end }
}
