// What the tests of reading a file share.
import ./call_file { read_calls }

pub const header = "office,department,type,start,end\n"

// Why a file is refused.
pub fn reason_for(text: Str) -> Text {
  _ = read_calls(text) catch error { return error.reason }
  "It was read."
}
