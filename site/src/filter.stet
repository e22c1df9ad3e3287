// Which calls are selected, by their office, their department and their type.
import ./calls { Call }

pub table Facet | title: Str    | plural: Str {
  office        | "Offices"     | "offices"
  department    | "Departments" | "departments"
  kind          | "Call types"  | "call types"
}

pub fn Facet.of(self, call: Call) -> Str {
  match self {
    :office => call.office
    :department => call.department
    :kind => call.kind
  }
}

// Each of the facet's names once, in the order that they first appear.
pub fn Facet.names_in(self, calls: [Call]) -> List<Text> {
  claim every call in calls { result.has(@of(call)) }
  claim every name in result {
    any call in calls { @of(call) == name }
  }

  claim every later in 0..result.size {
    every earlier in 0..later { result[earlier] != result[later] }
  }

  var names = List<Text>()
  for call in calls {
    if not names.has(@of(call)) { names.push(@of(call)) }
  }

  names
}

pub data Pick { facet: Facet, name: Text }

// A facet in which nothing is picked lets every call through.
pub data Filter { picks: List<Pick> = [] }

// A name gets through if it's picked, or if nothing in its facet is.
pub spec fn lets_through(filter: Filter, facet: Facet, name: Text) -> Bool {
  filter.picks.has(Pick { facet, name }) or every pick in filter.picks { pick.facet != facet }
}

// So a second pick in one facet widens the selection, and a pick in another facet narrows it.
pub spec fn is_selected(filter: Filter, call: Call) -> Bool {
  lets_through(filter, :office, call.office)
    and lets_through(filter, :department, call.department)
    and lets_through(filter, :kind, call.kind)
}

pub fn Filter.narrows(self, facet: Facet) -> Bool { @picks.any(pick => pick.facet == facet) }

pub fn Filter.has(self, facet: Facet, name: Str) -> Bool {
  @picks.any(pick => pick.facet == facet and pick.name == name)
}

pub fn Filter.allows(self, facet: Facet, name: Str) -> Bool {
  not @narrows(facet) or @has(facet, name)
}

pub fn Filter.select(self, calls: [Call]) -> List<Call> {
  claim result == calls.filter(call => is_selected(self, call))

  // No call goes uncounted unless something has been picked.
  claim if @picks.is_empty() { result == calls }

  calls.filter(
    call => @allows(:office, call.office)
      and @allows(:department, call.department)
      and @allows(:kind, call.kind)
  )
}

// One name is picked if it wasn't, or let go if it was, and no other pick changes.
pub spec fn is_toggled(before: Filter, after: Filter, facet: Facet, name: Str) -> Bool {
  every pick: Pick {
    (after.picks.has(pick) != before.picks.has(pick)) == (pick.facet == facet and pick.name == name)
  }
}

pub fn Filter.toggle(edit self, facet: Facet, name: Str) {
  claim is_toggled(old self, self, facet, name)

  if @has(facet, name) {
    @picks.retain(pick => pick.facet != facet or pick.name != name)
  } else {
    @picks.push(Pick { facet, name })
  }
}

pub fn Filter.without(self, facet: Facet) -> Filter {
  claim every pick: Pick {
    result.picks.has(pick) == (@picks.has(pick) and pick.facet != facet)
  }

  Filter { picks: @picks.filter(pick => pick.facet != facet) }
}

pub data Tally { key name: Text, calls: Int }

// Whether the call would be selected if this name were its facet's only pick.
spec fn counts_toward(filter: Filter, facet: Facet, name: Text, call: Call) -> Bool {
  office = lets_through(filter, :office, call.office)
  department = lets_through(filter, :department, call.department)
  kind = lets_through(filter, :kind, call.kind)
  match facet {
    :office => call.office == name and department and kind
    :department => office and call.department == name and kind
    :kind => office and department and call.kind == name
  }
}

// Counts each name's calls under the other facets' picks. The facet's own picks are left out, so
// that a name that isn't picked shows what picking it would add.
pub fn Filter.tally(self, calls: [Call], facet: Facet, names: [Text]) -> List<Tally> {
  claim result.map(tally => tally.name) == names
  claim every tally in result {
    tally.calls == calls.count(call => counts_toward(self, facet, tally.name, call))
  }

  var counts = Map<Text, Int>()
  others = @without(facet)
  counted = others.select(calls)
  for at, call in counted {
    invariant every name: Text {
      (counts.get(name) else 0) == counted[..at].count(done => facet.of(done) == name)
    }

    counts.get_or_insert(facet.of(call), 0) += 1
  }

  prove every name: Text {
    every call in calls {
      counts_toward(self, facet, name, call)
        == (is_selected(others, call) and facet.of(call) == name)
    }
  }

  names.map(name => Tally { name, calls: counts.get(name) else 0 })
}
