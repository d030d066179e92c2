// Checks every division and merger, and cuts the ground that's claimed into parts that each have
// one history.
//
// A change that doesn't fit the land is refused here, and never by the census. A Land knows the
// names and the days of all the plots, but has routes only for claimed ground, since routes are
// large. So for a division's ground it asks the census, which has a number for every part, claimed
// or not. The routes are proved, and the census is only tested.
part proofs/land

import ./calendar { Day }
import ./census { Census }
import ./change { Agenda, Change, blame }
import ./lineage { lineage_of }
import ./records { CaseFile, Division, Merger, Name, Piece }
import ./refusal { Refusal }
import ./routes {
  changes_in, ends, forms, is_last_move, is_part_of, is_route, is_whole_route, is_within, stays_in,
}

// A file's ground may fall into this many parts, plus one for each of its plot names.
const max_extra_parts = 100_000

// A plot that a part has been in. `merged_on` is set if a merger formed that plot.
pub data Stage { plot: Name, merged_on: Day? = none }

// Ground that has always been in the same plots, which are listed from the original one onward.
// No two parts overlap.
pub data Part { route: List<Stage> }

pub fn Part.lies_in(self, plot: Str) -> Bool { @route.any(stage => stage.plot == plot) }

pub fn Part.plots(self) -> List<Name> { @route.map(stage => stage.plot) }

// Says whether a witness who speaks of `plot` on `day` speaks for this part. One who speaks of a
// merged plot before its merger doesn't, since they may have known only one of its other parts.
pub fn Part.is_spoken_for(self, plot: Str, day: Day) -> Bool {
  claim if result { @lies_in(plot) }
  claim result == any i in 0..@route.size {
    @route[i].plot == plot and every j in 0..=i { (@route[j].merged_on else day) <= day }
  }

  for stage in @route {
    if stage.merged_on is some(merged_on) and day < merged_on { return false }
    if stage.plot == plot { return true }
  }

  false
}

// The days on which a plot was formed, and was divided or merged away.
data Lifetime { formed: Day?, ended: Day? = none }

pub type Land {
  standing: Map<Name, List<Part>> = Map(),  // A plot that isn't traced stands with no parts.
  lifetimes: Map<Name, Lifetime> = Map(),
  census: Census,
  traced: Set<Name>,  // A route is dropped when it enters any other plot.

  // The plots that it began with, and the changes so far.
  originals: ProofOnly<List<Name>>,
  applied: ProofOnly<List<Change>> = proof_only([]),
}

// Other parts may be left out, but no choice of plots changes a refusal, or the order of the parts.
pub fn Land.trace(file: CaseFile, claimed: [Name], extra_parts: Int = max_extra_parts) -> Land {
  // A claimed plot's parts are just those that the recorded changes make, with each merger's day.
  claim if succeeds {
    every plot in claimed {
      every part: Part {
        if part.lies_in(plot) { result.has_part(part) == is_part_of(file, part.route) }
      }
    }
  }

  var changes = file.divisions.map(division => Change.division(division))
  changes.append(file.mergers.map(merger => Change.merger(merger)))
  changes.sort_by(change => change.date())
  plot_names = file.plots.size + file.divisions.sum(each => each.into.size) + file.mergers.size
  var land =
    Land.of_originals(file.plots, lineage_of(claimed, changes), max_parts: plot_names + extra_parts)
  spec traced = land.traced
  days = changes.chunks_by(change => change.date())
  for at, same_day in days {
    invariant land.is_up_to_date() and land.originals == file.plots and land.traced == traced
    invariant every change: Change {
      land.applied.has(change) == any run in days[..at] { run.has(change) }
    }

    land.apply_all(same_day)
  }

  prove days.flat_map(run => run) == changes
  prove every change: Change { land.applied.has(change) == changes.has(change) }
  proof has_every_part(land, file, changes)
  land
}

fn Land.of_originals(plots: [Name], take traced: Set<Name>, max_parts: Int) -> Land {
  claim if succeeds {
    result.is_up_to_date()
      and result.originals == plots
      and result.applied.is_empty()
      and result.traced == old traced
  }

  var land = Land { census: Census.new(max_parts), traced, originals: proof_only(plots) }
  for at, plot in plots {
    invariant every route: List<Stage> {
      land.holds(route)
        == (route.size == 1
          and plots[..at].has(route[0].plot)
          and route[0].merged_on is none
          and land.traced.has(route[0].plot))
    }

    parts: List<Part> = if land.traced.has(plot) { [Part { route: [Stage { plot }] }] } else { [] }
    land.form("plots", plot, none, parts)
    land.census.add_original(plot)
  }

  land
}

pub spec fn Land.has_part(self, part: Part) -> Bool {
  any _, held in @standing { held.has(part) }
}

pub fn Land.parts(self) -> List<Part> {
  claim every part: Part { result.has(part) == @has_part(part) }

  var parts = List<Part>()
  for _, held in @standing { parts.extend(held) }
  parts
}

pub fn Land.has_plot(self, plot: Str) -> Bool { @lifetimes.has(plot) }

// On the day of a division or a merger, both the old plots and the new ones stand.
pub fn Land.stood_on(self, plot: Str, day: Day) -> Bool {
  lifetime = @lifetimes.get(plot) else return false
  (lifetime.formed else day) <= day <= (lifetime.ended else day)
}

// One day's changes can be listed in any order, so each waits until its plots have been formed.
fn Land.apply_all(edit self, changes: [Change]) {
  proved require @is_up_to_date()

  claim if succeeds {
    @is_up_to_date() and @originals == old @originals and @traced == old @traced
  }

  claim if succeeds {
    every each: Change {
      @applied.has(each) == ((old @applied).has(each) or changes.has(each))
    }
  }

  var agenda = Agenda.new(changes, plot => @standing.has(plot))
  var is_made = List.filled(changes.size, false)
  while agenda.next() is some(next) {
    invariant is_made.size == changes.size and every each: Change {
      @applied.has(each)
        == ((old @applied).has(each)
          or any at, change in changes { is_made[at] and change == each })
    }

    if not @is_ready_for(changes[next]) { continue }
    @apply(changes[next])
    agenda.note_made(changes[next])
    is_made[next] = true
  }

  if is_made.has(false) {
    var blocked = List<Change>()
    for at, change in changes {
      if not is_made[at] { blocked.push(change) }
    }

    fail blame(blocked, plot => @standing.has(plot))
  }
}

fn Land.is_ready_for(self, change: Change) -> Bool {
  match change {
    :division(division) => @standing.has(division.plot)
    :merger(merger) => merger.plots.all(plot => @standing.has(plot))
  }
}

fn Land.apply(edit self, change: Change) {
  proved require @is_up_to_date()

  claim if succeeds {
    @is_up_to_date() and @originals == old @originals and @traced == old @traced
  }

  claim if succeeds { @applied == old @applied + [change] }

  match change {
    :division(division) => @divide(division)
    :merger(merger) => @merge(merger)
  }

  @applied = proof_only(@applied + [change])
  proof stays_up_to_date(old self, change, self)
}

fn Land.divide(edit self, division: Division) {
  proved require @is_tidy()

  claim if succeeds { is_changed(old self, :division(division), self) }

  // No traced ground is lost. That of a neighbor has no routes, so it's left to the census.
  claim if succeeds and (old @standing).get(division.plot) is some(held) {
    every part in held {
      any piece in division.into { is_within(part.route, piece.within) }
    }
  }

  parts = @end(division.id, division.plot, division.date)
  @form_pieces(division)

  // The census isn't proved, so the claim above rests on this second look at the traced ground.
  if not takes_all(division.into, parts) {
    panic("the census finds any ground that a division leaves out")
  }

  spec formed = self
  for at, piece in division.into {
    invariant has_filled(formed, division.into[..at], parts, self)

    if not @traced.has(piece.plot) { continue }
    edit held = @standing.get(piece.plot) else panic("each piece has just been formed")
    held.append(taken_by(piece, parts))
  }
}

// Refuses the division's first mistake, or else forms its pieces. They get no routes yet, so that a
// refusal doesn't wait for any.
fn Land.form_pieces(edit self, division: Division) {
  proved require @is_tidy()

  claim if succeeds { has_formed(old self, division.into, self) }

  record = division.id
  shares = @census.share_out(division) else fail Refusal { record, problem: :too_many_parts }
  for at, piece in division.into {
    invariant has_formed(old self, division.into[..at], self)

    if shares[at].stranger is some(plot) {
      fail Refusal { record, problem: :not_an_earlier_plot(plot) }
    }

    @form(record, piece.plot, division.date, [])
  }

  if @census.left_out(division.plot, shares) is some(route) {
    fail Refusal { record, problem: :ground_left_out(route.join(" > ")) }
  }

  @census.divide(division, shares)
}

fn takes_all(pieces: [Piece], parts: [Part]) -> Bool {
  claim if result {
    every part in parts {
      any piece in pieces { is_within(part.route, piece.within) }
    }
  }

  if pieces.any(piece => piece.within.is_empty()) { return true }
  named = Set.of(pieces.flat_map(piece => piece.within))
  parts.all(part => part.route.any(stage => named.has(stage.plot)))
}

fn taken_by(piece: Piece, parts: [Part]) -> List<Part> {
  claim every route: List<Stage> { has_route(result, route) == is_taken(piece, parts, route) }

  moved_to(parts.filter(part => takes(piece, part)), Stage { plot: piece.plot })
}

fn takes(piece: Piece, part: Part) -> Bool {
  claim result == is_within(part.route, piece.within)

  piece.within.is_empty() or piece.within.any(plot => part.lies_in(plot))
}

fn Land.merge(edit self, merger: Merger) {
  proved require @is_tidy()

  claim if succeeds { is_changed(old self, :merger(merger), self) }

  var parts = List<Part>()
  for at, plot in merger.plots {
    invariant every name: Name { @lifetimes.has(name) == (old @lifetimes).has(name) }
    invariant every name, _ in @standing {
      (old @standing).has(name) and not merger.plots[..at].has(name)
    }

    invariant is_split(old self, merger.plots[..at], self, parts)

    parts.append(@end(merger.id, plot, merger.date))
  }

  stage = Stage { plot: merger.into, merged_on: merger.date }
  moved = if @traced.has(merger.into) { moved_to(parts, stage) } else { [] }
  @form(merger.id, merger.into, merger.date, moved)
  @census.merge(merger)
}

// Lengthens the routes in place, or a parcel that grew by many mergers would be copied at each one.
fn moved_to(take parts: List<Part>, stage: Stage) -> List<Part> {
  claim every route: List<Stage> {
    has_route(result, route)
      == (route.last() == stage and has_route(old parts, route[..route.size - 1]))
  }

  for edit part in parts { part.route.push(stage) }
  parts
}

fn Land.form(edit self, record: Str, plot: Name, formed: Day?, take parts: List<Part>) {
  proved require @is_tidy() and every part in parts { ends_in(part.route, plot) }

  claim if succeeds { has_added(old self, plot, old parts, self) }

  if @lifetimes.has(plot) { fail Refusal { record, problem: :repeated(plot) } }
  @lifetimes[plot] = Lifetime { formed }
  @standing[plot] = parts
}

// Returns the parts that the plot held.
fn Land.end(edit self, record: Str, plot: Name, day: Day) -> List<Part> {
  proved require @is_tidy()

  claim every name: Name { @lifetimes.has(name) == (old @lifetimes).has(name) }
  claim if succeeds {
    @is_tidy() and @lifetimes.has(plot) and is_split(old self, [plot], self, result)
  }

  parts = @standing.swap_remove(plot)
    else fail Refusal { record, problem: :plot_not_standing(plot, day) }
  edit lifetime = @lifetimes.get(plot) else panic("a standing plot has been formed")
  lifetime.ended = day
  parts
}
