import ./calls { hour }

pub type HourOfDay = Int where 0 <= it < 24

// The whole hours from one o'clock up to a later one. There's always at least one, so there's
// always a busiest hour to find.
pub data Hours { from: HourOfDay, to: Int } where from < to <= 24

pub const whole_day = Hours { from: 0, to: 24 }

pub fn Hours.start(self) -> Int { @from * hour }

pub fn Hours.end(self) -> Int { @to * hour }
