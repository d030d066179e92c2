// Says what the parts of a case file's land are, for the claims in land.stet. None of this runs,
// and it has to stay apart from the code that it judges.
import ./change { Change }
import ./land { Stage }
import ./records { CaseFile, Name }

// A part is ground that went from an original plot, by recorded changes, to a plot that still
// stands.
pub spec fn is_part_of(file: CaseFile, route: [Stage]) -> Bool {
  opaque

  is_whole_route(file.plots, changes_in(file), route)
}

pub spec fn changes_in(file: CaseFile) -> [Change] {
  file.divisions.map(division => Change.division(division))
    + file.mergers.map(merger => Change.merger(merger))
}

pub spec fn is_whole_route(originals: [Name], changes: [Change], route: [Stage]) -> Bool {
  last = route.last() else return false
  is_route(originals, changes, route) and every change in changes { not ends(change, last.plot) }
}

pub spec fn is_route(originals: [Name], changes: [Change], route: [Stage]) -> Bool {
  last = route.last() else return false
  if route.size == 1 { return originals.has(last.plot) and last.merged_on is none }
  is_route(originals, changes, route[..route.size - 1])
    and any change in changes { is_last_move(change, route) }
}

// Says that this change moved the route's ground into its last plot.
pub spec fn is_last_move(change: Change, route: [Stage]) -> Bool {
  claim if result {
    route.size >= 2
      and ends(change, route[route.size - 2].plot)
      and forms(change, route[route.size - 1].plot)
  }

  if route.size < 2 or not ends(change, route[route.size - 2].plot) { return false }
  last = route[route.size - 1]
  match change {
    :merger(merger) => last.plot == merger.into and last.merged_on == merger.date
    :division(division) => last.merged_on is none and any piece in division.into {
      last.plot == piece.plot and is_within(route[..route.size - 1], piece.within)
    }
  }
}

pub spec fn is_within(route: [Stage], plots: [Name]) -> Bool {
  plots.is_empty() or any stage in route { plots.has(stage.plot) }
}

pub spec fn stays_in(plots: Set<Name>, route: [Stage]) -> Bool {
  every stage in route { plots.has(stage.plot) }
}

pub spec fn ends(change: Change, plot: Name) -> Bool {
  match change {
    :merger(merger) => merger.plots.has(plot)
    :division(division) => division.plot == plot
  }
}

pub spec fn forms(change: Change, plot: Name) -> Bool {
  match change {
    :merger(merger) => merger.into == plot
    :division(division) => any piece in division.into { piece.plot == plot }
  }
}
