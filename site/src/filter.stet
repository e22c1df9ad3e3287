// Which calls are selected, by their office, their department and their type.
import ./calls { Call }

pub table Facet | title: Str    | plural: Str {
  office        | "Offices"     | "offices"
  department    | "Departments" | "departments"
  kind          | "Call types"  | "call types"
}

pub fn Facet.of(self, call: Call) -> Str {
  match self {
    :office => call.office
    :department => call.department
    :kind => call.kind
  }
}

// Each of the facet's names once, in the order that they first appear.
pub fn Facet.names_in(self, calls: [Call]) -> List<Text> {
  claim every call in calls { result.has(@of(call)) }
  claim every later in 0..result.size {
    every earlier in 0..later { result[earlier] != result[later] }
  }

  var names = List<Text>()
  for call in calls {
    if not names.has(@of(call)) { names.push(@of(call)) }
  }

  names
}

pub data Pick { facet: Facet, name: Text }

// A facet in which nothing is picked lets every call through.
pub data Filter { picks: List<Pick> = [] }

pub fn Filter.narrows(self, facet: Facet) -> Bool { @picks.any(pick => pick.facet == facet) }

pub fn Filter.has(self, facet: Facet, name: Str) -> Bool {
  @picks.any(pick => pick.facet == facet and pick.name == name)
}

pub fn Filter.allows(self, facet: Facet, name: Str) -> Bool {
  not @narrows(facet) or @has(facet, name)
}

pub fn Filter.select(self, calls: [Call]) -> List<Call> {
  calls.filter(
    call => @allows(:office, call.office)
      and @allows(:department, call.department)
      and @allows(:kind, call.kind)
  )
}

pub fn Filter.toggle(edit self, facet: Facet, name: Str) {
  if @has(facet, name) {
    @picks.retain(pick => pick.facet != facet or pick.name != name)
  } else {
    @picks.push(Pick { facet, name })
  }
}

pub fn Filter.without(self, facet: Facet) -> Filter {
  Filter { picks: @picks.filter(pick => pick.facet != facet) }
}

pub data Tally { key name: Text, calls: Int }

// Counts each name's calls under the other facets' picks. The facet's own picks are left out, so
// that a name that isn't picked shows what picking it would add.
pub fn Filter.tally(self, calls: [Call], facet: Facet, names: [Text]) -> List<Tally> {
  var counts = Map<Text, Int>()
  for call in @without(facet).select(calls) { counts.get_or_insert(facet.of(call), 0) += 1 }
  names.map(name => Tally { name, calls: counts.get(name) else 0 })
}
