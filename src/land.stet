// Follows the ground through divisions and mergers, and cuts it into parts that each have one
// history.
import ./calendar { Day }
import ./records { CaseFile, Division, Merger, Name, Piece }
import ./refusal { Refusal }

// A plot that a part has been in. `merged_on` is set if a merger formed that plot.
pub data Stage { plot: Name, merged_on: Day? = none }

// Ground that has always been in the same plots, which are listed from the original one onward.
// No two parts overlap.
pub data Part { route: List<Stage> }

pub fn Part.lies_in(self, plot: Str) -> Bool { @route.any(stage => stage.plot == plot) }

pub fn Part.plots(self) -> List<Name> { @route.map(stage => stage.plot) }

// Says whether a witness who speaks of `plot` on `day` speaks for this part. One who speaks of a
// merged plot before its merger doesn't, since they may have known only one of its other parts.
pub fn Part.is_spoken_for(self, plot: Str, day: Day) -> Bool {
  claim if result { @lies_in(plot) }
  claim if result {
    any i in 0..@route.size {
      @route[i].plot == plot and every j in 0..=i { (@route[j].merged_on else day) <= day }
    }
  }

  for stage in @route {
    if stage.merged_on is some(merged_on) and day < merged_on { return false }
    if stage.plot == plot { return true }
  }

  false
}

// The days on which a plot was formed, and was divided or merged away.
data Lifetime { formed: Day?, ended: Day? = none }

pub type Land { standing: Map<Name, List<Part>> = Map(), lifetimes: Map<Name, Lifetime> = Map() }

pub fn Land.trace(file: CaseFile) -> Land {
  var land = Land {}
  for plot in file.plots {
    land.form("plots", plot, none, [Part { route: [Stage { plot }] }])
  }

  var changes = file.divisions.map(division => Change.division(division))
  changes.append(file.mergers.map(merger => Change.merger(merger)))
  changes.sort_by(change => change.date())
  for same_day in changes.chunks_by(change => change.date()) { land.apply_all(same_day) }

  land
}

pub fn Land.parts(self) -> List<Part> {
  var parts = List<Part>()
  for _, held in @standing { parts.extend(held) }
  parts
}

pub fn Land.has_plot(self, plot: Str) -> Bool { @lifetimes.has(plot) }

// On the day of a division or a merger, both the old plots and the new ones stand.
pub fn Land.stood_on(self, plot: Str, day: Day) -> Bool {
  lifetime = @lifetimes.get(plot) else return false
  (lifetime.formed else day) <= day <= (lifetime.ended else day)
}

type Change = division(Division) | merger(Merger)

fn Change.date(self) -> Day {
  match self {
    :division(division) => division.date
    :merger(merger) => merger.date
  }
}

// One day's changes can be listed in any order, so each waits until its plots have been formed.
fn Land.apply_all(edit self, changes: [Change]) {
  var waiting = copy changes
  while not waiting.is_empty() {
    var blocked = List<Change>()
    for change in waiting {
      if @is_ready_for(change) { @apply(change) } else { blocked.push(change) }
    }

    // Nothing can form the missing plot now, so this fails and names it.
    if blocked.size == waiting.size { @apply(blocked[0]) }
    waiting = blocked
  }
}

fn Land.is_ready_for(self, change: Change) -> Bool {
  match change {
    :division(division) => @standing.has(division.plot)
    :merger(merger) => merger.plots.all(plot => @standing.has(plot))
  }
}

fn Land.apply(edit self, change: Change) {
  match change {
    :division(division) => @divide(division)
    :merger(merger) => @merge(merger)
  }
}

fn Land.divide(edit self, division: Division) {
  parts = @end(division.id, division.plot, division.date)
  for piece in division.into {
    if piece.within.first_where(plot => not parts.any(part => part.lies_in(plot))) is some(plot) {
      fail Refusal { record: division.id, problem: :not_an_earlier_plot(plot) }
    }

    taken = parts.filter(part => takes(piece, part))
    @form(division.id, piece.plot, division.date, moved_to(taken, Stage { plot: piece.plot }))
  }

  if parts.first_where(part => not division.into.any(piece => takes(piece, part))) is some(part) {
    fail Refusal { record: division.id, problem: :ground_left_out(part.plots().join(" > ")) }
  }
}

fn takes(piece: Piece, part: Part) -> Bool {
  piece.within.is_empty() or piece.within.any(plot => part.lies_in(plot))
}

fn Land.merge(edit self, merger: Merger) {
  var parts = List<Part>()
  for plot in merger.plots { parts.append(@end(merger.id, plot, merger.date)) }
  stage = Stage { plot: merger.into, merged_on: merger.date }
  @form(merger.id, merger.into, merger.date, moved_to(parts, stage))
}

fn moved_to(parts: [Part], stage: Stage) -> List<Part> {
  parts.map(part => Part { route: part.route + [stage] })
}

fn Land.form(edit self, record: Str, plot: Name, formed: Day?, take parts: List<Part>) {
  if @lifetimes.has(plot) { fail Refusal { record, problem: :repeated(plot) } }
  @lifetimes[plot] = Lifetime { formed }
  @standing[plot] = parts
}

// Returns the parts that the plot held.
fn Land.end(edit self, record: Str, plot: Name, day: Day) -> List<Part> {
  parts = @standing.swap_remove(plot)
    else fail Refusal { record, problem: :plot_not_standing(plot, day) }
  edit lifetime = @lifetimes.get(plot) else panic("a standing plot has been formed")
  lifetime.ended = day
  parts
}
