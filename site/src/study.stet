// The page's state: whose calls are open, what's selected, and what follows from that.
import ./erlang { Target }
import ./filter { Facet, Filter }
import ./hours { whole_day }
import ./plan { Traffic }
import ./samples { Sample }

pub var sample = Sample.insurer
pub var picked = Filter {}
pub var target: Target = 100

pub live records = @sample.calls()
pub live traffic = Traffic(@records, @picked)
pub live sized = @traffic.plan(whole_day, @target)
live office_names = Facet.office.names_in(@records)

const color_count = 8

// An office keeps its color whatever is selected. The style sheet has a class for each number.
pub fn color_of(office: Str) -> Int {
  (@office_names.find_where(name => name == office) else 0) % color_count
}

pub fn open_sample(chosen: Sample) { @sample = chosen }
