// A slow model of the land. It works back from each plot to the original ones, where the library
// works forward, and it has to stay apart from the library's logic.
import ./calendar { Day }
import ./helpers { draft }
import ./records { CaseFile, Name }

// The plots that some ground has been in, from the original one onward.
pub type Route = List<Name>

pub fn plot_names(file: CaseFile) -> List<Name> {
  pieces = file.divisions.flat_map(division => division.into.map(piece => piece.plot))
  file.plots + pieces + file.mergers.map(merger => merger.into)
}

// Returns the plots that stood at the end of the day.
pub fn standing_on(file: CaseFile, day: Day) -> List<Name> {
  var earlier = copy file
  earlier.divisions.retain(division => division.date <= day)
  earlier.mergers.retain(merger => merger.date <= day)
  ended = earlier.divisions.map(each => each.plot) + earlier.mergers.flat_map(each => each.plots)
  plot_names(earlier).filter(plot => not ended.has(plot))
}

// Returns each way by which ground came to be in the plot.
pub fn routes_to(file: CaseFile, plot: Name) -> List<Route> {
  var sources = List<Route>()
  if file.plots.has(plot) { sources.push([]) }
  for merger in file.mergers.filter(each => each.into == plot) {
    for joined in merger.plots { sources.append(routes_to(file, joined)) }
  }

  for division in file.divisions {
    piece = division.into.first_where(each => each.plot == plot) else continue
    for route in routes_to(file, division.plot) {
      if piece.within.is_empty() or route.any(name => piece.within.has(name)) {
        sources.push(route)
      }
    }
  }

  sources.map(route => route + [plot])
}

// Returns the route of each part, in sorted order.
pub fn routes(file: CaseFile) -> List<Route> {
  standing_on(file, file.as_of).flat_map(plot => routes_to(file, plot)).sorted()
}

// Says whether the ground only came into this plot of its route by a merger after that day.
pub fn is_merged_later(file: CaseFile, route: [Name], plot: Name, day: Day) -> Bool {
  at = route.find(plot) else panic("the plot is on the route")
  file.mergers.any(merger => route[..at + 1].has(merger.into) and day < merger.date)
}

test "the model finds the routes that were worked out by hand" {
  var file = draft()
    .divided("A", "X", "Y", "2000-01-01")
    .merged("X", "B", "M", "2001-01-01")
    .divided("M", "P", "Q", "2002-01-01").file
  file.divisions[1].into[0].within = ["X"]
  expect routes(file).map(route => route.join(" ")) == ["A X M P", "A X M Q", "A Y", "B M Q"]
}
