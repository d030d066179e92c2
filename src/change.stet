// A division or a merger, and which one is at fault when some of a day's can't be made.
import graph
import ./calendar { Day }
import ./records { Division, Merger, Name }
import ./refusal { Refusal }

pub type Change = division(Division) | merger(Merger)

fn Change.id(self) -> Name {
  match self {
    :division(division) => division.id
    :merger(merger) => merger.id
  }
}

pub fn Change.date(self) -> Day {
  match self {
    :division(division) => division.date
    :merger(merger) => merger.date
  }
}

fn Change.old_plots(self) -> List<Name> {
  match self {
    :division(division) => [division.plot]
    :merger(merger) => merger.plots
  }
}

fn Change.new_plots(self) -> List<Name> {
  match self {
    :division(division) => division.into.map(piece => piece.plot)
    :merger(merger) => [merger.into]
  }
}

// Each of these changes lacks a plot. This names the first that lacks one which none of them would
// form. If they all wait for each other, it names the first that's in a circle.
pub fn blame(blocked: [Change], stands: fn(Name) -> Bool) -> Refusal {
  awaited = Set.of(blocked.flat_map(change => change.new_plots()))
  for change in blocked {
    for plot in change.old_plots() {
      if not stands(plot) and not awaited.has(plot) { return change.lacks(plot) }
    }
  }

  var waits = List<(Name, Name)>()
  for change in blocked {
    for missing in change.old_plots().filter(plot => not stands(plot)) {
      for formed in change.new_plots() { waits.push((formed, missing)) }
    }
  }

  var circles = Map<Name, Size>()
  for at, circle in graph.strongly_connected_components(awaited.keys(), waits) {
    for plot in circle { circles[plot] = at }
  }

  for change in blocked {
    for missing in change.old_plots().filter(plot => not stands(plot)) {
      if change.new_plots().any(formed => circles[formed] == circles[missing]) {
        return change.lacks(missing)
      }
    }
  }

  panic("changes that all wait for each other include a circle")
}

fn Change.lacks(self, plot: Name) -> Refusal {
  Refusal { record: @id(), problem: :plot_not_standing(plot, @date()) }
}
