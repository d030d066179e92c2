// Finds the plots through which the ground of some claimed plots may have passed.
import graph
import ./change { Change }
import ./land { Stage }
import ./records { Name }
import ./routes { ends, forms, is_route, stays_in }

// Returns these plots, with all that they were made from and all that were made from them.
pub fn lineage_of(plots: [Name], changes: [Change]) -> Set<Name> {
  claim every originals: List<Name> {
    every route: List<Stage> {
      if is_route(originals, changes, route) and any stage in route { plots.has(stage.plot) } {
        stays_in(result, route)
      }
    }
  }

  moves = changes.flat_map(change => change.moves())
  later = reached_from(plots, moves)
  backward = moves.map(((from, to)) => (to, from))
  earlier = reached_from(plots, backward)
  prove every change in changes {
    every from: Name {
      every to: Name {
        if ends(change, from) and forms(change, to) {
          moves.has((from, to)) and backward.has((to, from))
        }
      }
    }
  }

  prove are_closed(earlier, later, changes)
  prove every originals: List<Name> {
    every route: List<Stage> {
      if is_route(originals, changes, route) and any stage in route { plots.has(stage.plot) } {
        every stage in route { earlier.has(stage.plot) or later.has(stage.plot) }
      }
    }
  } by {
    route_is_covered(earlier, later, originals, changes, route)
  }

  earlier.union(later)
}

fn reached_from(plots: [Name], moves: [(Name, Name)]) -> Set<Name> {
  claim every plot in plots { result.has(plot) }
  claim every move in moves { result.has(move.1) or not result.has(move.0) }

  leaving = moves.group_by(move => move.0)
  graph.reachable(plots, plot => if leaving.get(plot) is some(found) {
    found.map(move => move.1)
  } else {
    []
  })
}

// Says that no change leads into `earlier` from elsewhere, or out of `later`.
spec fn are_closed(earlier: Set<Name>, later: Set<Name>, changes: [Change]) -> Bool {
  every change in changes {
    every from: Name {
      every to: Name {
        if ends(change, from) and forms(change, to) {
          (earlier.has(from) or not earlier.has(to)) and (later.has(to) or not later.has(from))
        }
      }
    }
  }
}

proof fn route_is_covered(
  earlier: Set<Name>,
  later: Set<Name>,
  originals: [Name],
  changes: [Change],
  route: [Stage],
) {
  require are_closed(earlier, later, changes), is_route(originals, changes, route)
  decreases route.size

  claim if earlier.has(route[route.size - 1].plot) { stays_in(earlier, route) }
  claim if any stage in route { earlier.has(stage.plot) and later.has(stage.plot) } {
    later.has(route[route.size - 1].plot)
      and every stage in route { earlier.has(stage.plot) or later.has(stage.plot) }
  }

  if route.size > 1 {
    route_is_covered(earlier, later, originals, changes, route[..route.size - 1])
  }
}
