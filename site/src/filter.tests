import ./helpers { call }

fn some_calls() -> List<Call> {
  [
    call(1, 9, office: "York"),
    call(2, 9, office: "Leeds", department: "Support"),
    call(3, 9, office: "Hull", kind: "Outbound"),
    call(4, 9, office: "York", department: "Support", kind: "Outbound"),
  ]
}

fn starts(filter: Filter) -> List<Int> {
  filter.select(some_calls()).map(found => Int(found.start))
}

test "picks in one facet widen the selection, and picks in another narrow it" {
  var filter = Filter {}
  expect starts(filter) == [1, 2, 3, 4]
  filter.toggle(:office, "York")
  expect starts(filter) == [1, 4]
  filter.toggle(:office, "Leeds")
  expect starts(filter) == [1, 2, 4]
  filter.toggle(:department, "Support")
  expect starts(filter) == [2, 4]
  filter.toggle(:kind, "Outbound")
  expect starts(filter) == [4]
  expect starts(filter.without(:office).without(:department)) == [3, 4]
  filter.toggle(:office, "York")
  expect starts(filter) == []
}

test "an office and a department may share a name" {
  var filter = Filter {}
  filter.toggle(:office, "Support")
  filter.toggle(:department, "Support")
  filter.toggle(:office, "Support")
  expect starts(filter) == [2, 4]
}

expect Facet.office.names_in(some_calls()) == ["York", "Leeds", "Hull"]
