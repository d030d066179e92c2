// Counts the parts of all the file's ground, and says what a division would do to them. It refuses
// nothing itself, as land.stet does that from its answers. Routes would give the same answers, but
// a long history would cost its square, so a part is just a number here.
//
// Numbers. An original plot is one part, and a merger makes no new ones. In a division, each part
// keeps its number in one piece, and any other piece that takes some of it gets a new part, which
// is an offshoot of the first.
//
// Lists. A plot lists its parts only if they can't be read off its sources. A merged plot has those
// of its sources. A piece that keeps all of a plot's numbers has that plot's, and `same_as` skips
// to the earliest plot in a run of such pieces, such as what remains of an estate after each cut.
//
// Marks. A `within` asks which of the divided plot's parts have been in some earlier plot. Those
// are the earlier plot's own numbers, and the offshoots that have come from them since. To search
// no other offshoots, `line_up` first marks the divided plot's parts, and climbs from each through
// its parents, noting the way back down. `lined_up_from` then starts at the earlier plot's parts,
// and follows the marks down. Each mark says which plot it was made for, so old ones needn't be
// cleared, and they serve again for a plot with the same `same_as`.
//
// For example, A and B are parts 0 and 1, and are merged into M, which is divided into X and Y. Y
// keeps 0 and 1, and X gets their offshoots, 2 and 3. Lining up X marks 2 and 3, and notes that 0
// leads to 2, and 1 to 3. So a piece of X within A starts from 0, and takes 2.
import ./records { Division, Merger, Name, Piece }

// Plots are numbered as they're formed, so the numbers rise along any route.
type PlotNumber = Size
type PartNumber = Size

data Plot {
  // The plots that were merged into it, or the one it was cut from.
  sources: List<PlotNumber> = [],
  size: Size,
  same_as: PlotNumber,            // The earliest plot with the same parts, which may be this one.
  listed: List<PartNumber> = [],  // This is empty if it has just the parts of its sources.
}

// The part that an offshoot came from, and the plot whose division made it.
data Origin { parent: PartNumber, divided: PlotNumber }

// What a part had to do with the plot that was lined up when this was written.
data Mark {
  lined_up: PlotNumber? = none,
  position: Size? = none,            // Where it is among that plot's parts, if it's one of them.
  offshoots: List<PartNumber> = [],  // Those that are in that plot, or lead to one that is.
}

// A part's position among those of the plot that's lined up, and its number.
type Member = (Size, PartNumber)

// What a piece takes of a divided plot.
pub type Share {
  parts: List<Member>? = none,          // This is none if it takes them all.
  pub readonly stranger: Name? = none,  // The first plot of its `within` that no part was ever in.
}

pub type Census {
  max_parts: Int,
  plots: Map<Name, Plot> = Map(),
  origins: List<Origin?> = [],  // This and `marks` have an item for each part.
  marks: List<Mark> = [],
  lined_up: PlotNumber? = none,
}

pub fn Census.new(max_parts: Int) -> Census { Census { max_parts } }

pub fn Census.add_original(edit self, name: Name) {
  part = @add_part(none)
  @plots[name] = Plot { size: 1, same_as: @plots.size, listed: [part] }
}

// The merger's plots have to stand, and its new name has to be unused.
pub fn Census.merge(edit self, merger: Merger) {
  sources = merger.plots.map(name => @number_of(name))
  size = sources.sum(source => @plots.value_at(source).size)
  @plots[merger.into] = Plot { sources, size, same_as: @plots.size }
}

// Finds each piece's share of a standing plot, without making any part. Returns none as soon as the
// ground would have too many.
pub fn Census.share_out(edit self, division: Division) -> List<Share>? {
  whole = @number_of(division.plot)
  size = @plots.value_at(whole).size
  var shares = List<Share>(), total: Int = @origins.size - size
  for piece in division.into {
    share = @share_of(piece, whole)
    total += share.parts?.size else size
    if total > @max_parts { return none }
    shares.push(share)
  }

  shares
}

// Returns the route of the plot's first part that's in none of these shares of it.
pub fn Census.left_out(self, plot: Name, shares: [Share]) -> List<Name>? {
  if shares.any(share => share.parts is none) { return none }

  whole = @number_of(plot)
  var is_taken = List.filled(@plots.value_at(whole).size, false)
  for share in shares {
    for (position, _) in share.parts else [] { is_taken[position] = true }
  }

  @route(whole, try is_taken.find(false))
}

// The shares have to leave no part out, and the pieces' names have to be unused.
pub fn Census.divide(edit self, division: Division, shares: [Share]) {
  whole = @number_of(division.plot)

  // A piece that takes every part keeps their numbers, and so needs no list of its own. If there's
  // no such piece, each number goes to the first that takes its part.
  keeper = shares.find_last_where(share => share.parts is none)
  var kept = Set<PartNumber>()
  for at, piece in division.into {
    if at == keeper {
      Plot { size, same_as, .. } = @plots.value_at(whole)
      @plots[piece.plot] = Plot { sources: [whole], size, same_as }
      continue
    }

    var listed = shares[at].parts.map(parts => parts.map(each => each.1)) else @parts_of(whole)
    for edit part in listed {
      is_kept = keeper is none and kept.add(part)
      if not is_kept { part = @add_part(Origin { parent: part, divided: whole }) }
    }

    @plots[piece.plot] = Plot { sources: [whole], size: listed.size, same_as: @plots.size, listed }
  }
}

fn Census.share_of(edit self, piece: Piece, whole: PlotNumber) -> Share {
  if piece.within.is_empty() { return Share {} }

  @line_up(whole)
  var taken = Set<Member>(), stranger: Name? = none
  for name in Set.of(piece.within) {
    found = if @plots.position(name) is some(plot) { @lined_up_from(plot) } else { [] }
    if found.is_empty() and stranger is none { stranger = name }
    taken.extend(found)
  }

  if taken.size == @plots.value_at(whole).size { return Share { stranger } }
  Share { parts: taken.keys().sorted(), stranger }
}

// Marks the plot's parts, and all that they are offshoots of. The marks last while pieces are cut
// from what remains of it.
fn Census.line_up(edit self, plot: PlotNumber) {
  if @lined_up is some(last) and @plots.value_at(last).same_as == @plots.value_at(plot).same_as {
    return
  }

  @lined_up = plot
  for position, part in @parts_of(plot) {
    var offshoot = part, is_new = @mark(part)
    @marks[part].position = position
    while is_new and @origins[offshoot]?.parent is some(parent) {
      is_new = @mark(parent)
      @marks[parent].offshoots.push(offshoot)
      offshoot = parent
    }
  }
}

// Returns false if the part was already marked for the plot that's being lined up.
fn Census.mark(edit self, part: PartNumber) -> Bool {
  edit mark = @marks[part]
  if mark.lined_up == @lined_up { return false }
  mark.lined_up = @lined_up
  mark.position = none
  mark.offshoots.clear()
  true
}

// Returns each lined-up part whose ground has been in this plot.
fn Census.lined_up_from(self, plot: PlotNumber) -> List<Member> {
  var found = List<Member>(), pending = @parts_of(plot)
  while pending.pop() is some(part) {
    mark = @marks[part]
    if mark.lined_up != @lined_up { continue }
    if mark.position is some(position) { found.push((position, part)) }

    // An offshoot that left before the part reached this plot has never been in it.
    for offshoot in mark.offshoots {
      if @origins[offshoot] is some(origin) and origin.divided >= plot { pending.push(offshoot) }
    }
  }

  found
}

fn Census.parts_of(self, plot: PlotNumber) -> List<PartNumber> {
  var parts = List<PartNumber>(), pending: List<PlotNumber> = [plot]
  while pending.pop() is some(next) {
    Plot { sources, listed, .. } = @plots.value_at(@plots.value_at(next).same_as)
    parts.extend(listed)
    if listed.is_empty() {
      for source in reverse sources { pending.push(source) }
    }
  }

  parts
}

// Returns the plots that the part at this position has been in, from the original one onward.
fn Census.route(self, last: PlotNumber, last_position: Size) -> List<Name> {
  var route = List<Name>(), place: (PlotNumber, Size)? = (last, last_position)
  while place is some((plot, position)) {
    route.push(@plots.key_at(plot))
    place = @place_before(plot, position)
  }

  route.reversed()
}

// Returns the plot that the part at this position came from, and its position there.
fn Census.place_before(self, plot: PlotNumber, position: Size) -> (PlotNumber, Size)? {
  Plot { sources, listed, .. } = @plots.value_at(plot)
  if sources is [whole] and listed.get(position) is some(part) {
    before = if @origins[part] is some(origin) and origin.divided == whole {
      origin.parent
    } else {
      part
    }

    return (whole, @parts_of(whole).find(before) else panic("a piece's parts come from the whole"))
  }

  var rest = position
  for source in sources {
    size = @plots.value_at(source).size
    if rest < size { return (source, rest) }
    rest -= size
  }

  none
}

fn Census.add_part(edit self, origin: Origin?) -> PartNumber {
  @origins.push(origin)
  @marks.push(Mark {})
  @origins.size - 1
}

fn Census.number_of(self, plot: Name) -> PlotNumber {
  @plots.position(plot) else panic("a plot that stands is in the census")
}
