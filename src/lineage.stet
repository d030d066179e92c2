// Finds the plots through which the ground of some claimed plots may have passed.
import graph
import ./records { CaseFile, Name }

// Returns these plots, with all that they were made from and all that were made from them.
pub fn lineage_of(plots: [Name], file: CaseFile) -> Set<Name> {
  var moves = List<(Name, Name)>()
  for division in file.divisions {
    for piece in division.into { moves.push((division.plot, piece.plot)) }
  }

  for merger in file.mergers {
    for plot in merger.plots { moves.push((plot, merger.into)) }
  }

  reached_from(plots, moves).union(reached_from(plots, moves.map(((from, to)) => (to, from))))
}

fn reached_from(plots: [Name], moves: [(Name, Name)]) -> Set<Name> {
  leaving = moves.group_by(move => move.0)
  graph.reachable(plots, plot => if leaving.get(plot) is some(found) {
    found.map(move => move.1)
  } else {
    []
  })
}
