// A division or a merger, the order in which one day's are made, and which is at fault when some of
// them can't be.
import graph
import ./calendar { Day }
import ./records { Division, Merger, Name }
import ./refusal { Refusal }
import ./routes { ends, forms }

pub type Change = division(Division) | merger(Merger)

fn Change.id(self) -> Name {
  match self {
    :division(division) => division.id
    :merger(merger) => merger.id
  }
}

pub fn Change.date(self) -> Day {
  match self {
    :division(division) => division.date
    :merger(merger) => merger.date
  }
}

fn Change.old_plots(self) -> List<Name> {
  match self {
    :division(division) => [division.plot]
    :merger(merger) => merger.plots
  }
}

fn Change.new_plots(self) -> List<Name> {
  match self {
    :division(division) => division.into.map(piece => piece.plot)
    :merger(merger) => [merger.into]
  }
}

// Pairs each old plot with each new one.
pub fn Change.moves(self) -> List<(Name, Name)> {
  claim every from: Name {
    every to: Name {
      result.has((from, to)) == (ends(self, from) and forms(self, to))
    }
  }

  match self {
    :division(division) => division.into.map(piece => (division.plot, piece.plot))
    :merger(merger) => merger.plots.map(plot => (plot, merger.into))
  }
}

// The round in which a change is due, and its position in the day's list.
type Turn = (Int, Size)

// Gives one day's changes in the order of going round and round their list, and taking each once
// its plots have been formed. A report's parts are numbered by that order.
pub type Agenda {
  due: Heap<Turn> = Heap(),
  now: Turn = (0, 0),
  missing: List<Int> = [],  // How many plots each change is still waiting for.
  waiting: Map<Name, List<Size>> = Map(),
}

pub fn Agenda.new(changes: [Change], stands: fn(Name) -> Bool) -> Agenda {
  var agenda = Agenda {}
  for at, change in changes {
    missing = change.old_plots().filter(plot => not stands(plot))
    for plot in missing { agenda.waiting.get_or_insert(plot, []).push(at) }
    agenda.missing.push(missing.size)
    if missing.is_empty() { agenda.due.push((0, at), is_sooner) }
  }

  agenda
}

// Returns the position of the next change. One of its plots may have ended since it was formed.
pub fn Agenda.next(edit self) -> Size? {
  @now = try @due.pop(is_sooner)
  @now.1
}

pub fn Agenda.note_made(edit self, change: Change) {
  (round, made) = @now
  for plot in change.new_plots() {
    waiting = @waiting.swap_remove(plot) else continue
    for at in waiting {
      @missing[at] -= 1
      if @missing[at] == 0 {
        @due.push((if at > made { round } else { round + 1 }, at), is_sooner)
      }
    }
  }
}

fn is_sooner(one: Turn, other: Turn) -> Bool { one < other }

// Each of these changes lacks a plot. This names the first that lacks one which none of them would
// form. If they all wait for each other, it names the first that's in a circle.
pub fn blame(blocked: [Change], stands: fn(Name) -> Bool) -> Refusal {
  awaited = Set.of(blocked.flat_map(change => change.new_plots()))
  for change in blocked {
    for plot in change.old_plots() {
      if not stands(plot) and not awaited.has(plot) { return change.lacks(plot) }
    }
  }

  waits = blocked.flat_map(change => change.moves()).filter(move => not stands(move.0))
  var circles = Map<Name, Size>()
  for at, circle in graph.strongly_connected_components(awaited.keys(), waits) {
    for plot in circle { circles[plot] = at }
  }

  for change in blocked {
    for (plot, formed) in change.moves() {
      if not stands(plot) and circles[plot] == circles[formed] { return change.lacks(plot) }
    }
  }

  panic("changes that all wait for each other include a circle")
}

fn Change.lacks(self, plot: Name) -> Refusal {
  Refusal { record: @id(), problem: :plot_not_standing(plot, @date()) }
}
