// Checks each division against the parts of the plot that it divides. A part is just a number here,
// and a plot shares its list of them where it can, so a long history doesn't cost its square.
import ./records { Division, Merger, Name, Piece }
import ./refusal { Refusal }

// Plots are numbered as they're formed, so the numbers rise along any route.
type PlotNumber = Size
type PartNumber = Size

data Plot {
  // The plots that were merged into it, or the one it was cut from.
  sources: List<PlotNumber> = [],
  size: Size,
  same_as: PlotNumber,            // The earliest plot with the same parts, which may be this one.
  listed: List<PartNumber> = [],  // This is empty if it has just the parts of its sources.
}

// A part keeps its number in one piece of a division, and any other piece gets an offshoot of it.
data Origin { parent: PartNumber, divided: PlotNumber }

// What a part had to do with the plot that was lined up when this was written.
data Mark {
  lined_up: PlotNumber? = none,
  position: Size? = none,            // Where it is among that plot's parts, if it's one of them.
  offshoots: List<PartNumber> = [],  // Those that are in that plot, or lead to one that is.
}

// What a piece takes of a divided plot.
data Share {
  parts: List<PartNumber>? = none,  // This is none if it takes them all.
  stranger: Name? = none,           // The first plot of its `within` that none of them was ever in.
}

pub type Census {
  max_parts: Int,
  plots: Map<Name, Plot> = Map(),
  origins: List<Origin?> = [],  // This and `marks` have an item for each part.
  marks: List<Mark> = [],
  lined_up: PlotNumber? = none,
}

pub fn Census.new(max_parts: Int) -> Census { Census { max_parts } }

pub fn Census.add_original(edit self, name: Name) {
  part = @add_part(none)
  @plots[name] = Plot { size: 1, same_as: @plots.size, listed: [part] }
}

// The merger's plots have to stand, and its new name has to be unused.
pub fn Census.merge(edit self, merger: Merger) {
  sources = merger.plots.map(name => @number_of(name))
  size = sources.sum(source => @plots.value_at(source).size)
  @plots[merger.into] = Plot { sources, size, same_as: @plots.size }
}

// The division's plot has to stand. This fails with a Refusal for any other mistake in it.
pub fn Census.divide(edit self, division: Division) {
  whole = @number_of(division.plot)
  shares = @share_out(division, whole)

  // A piece that takes every part keeps their numbers, and so needs no list of its own. If there's
  // no such piece, each number goes to the first that takes its part.
  heir = shares.find_last_where(share => share.parts is none)
  var kept = Set<PartNumber>()
  for at, piece in division.into {
    if shares[at].stranger is some(plot) {
      fail Refusal { record: division.id, problem: :not_an_earlier_plot(plot) }
    }

    if @plots.has(piece.plot) {
      fail Refusal { record: division.id, problem: :repeated(piece.plot) }
    }

    if at == heir {
      Plot { size, same_as, .. } = @plots.value_at(whole)
      @plots[piece.plot] = Plot { sources: [whole], size, same_as }
      continue
    }

    var listed = List<PartNumber>()
    for part in shares[at].parts else @parts_of(whole) {
      is_kept = heir is none and kept.add(part)
      listed.push(if is_kept { part } else { @add_part(Origin { parent: part, divided: whole }) })
    }

    @plots[piece.plot] = Plot { sources: [whole], size: listed.size, same_as: @plots.size, listed }
  }

  if heir is none and @parts_of(whole).find_where(part => not kept.has(part)) is some(lost) {
    fail Refusal { record: division.id, problem: :ground_left_out(@route(whole, lost).join(" > ")) }
  }
}

// Finds each piece's share without making any part, and stops once there would be too many.
fn Census.share_out(edit self, division: Division, whole: PlotNumber) -> List<Share> {
  size = @plots.value_at(whole).size
  var shares = List<Share>(), total: Int = @origins.size - size
  for piece in division.into {
    share = @share_of(piece, whole)
    total += share.parts?.size else size
    if total > @max_parts {
      fail Refusal { record: division.id, problem: :too_many_parts }
    }

    shares.push(share)
  }

  shares
}

fn Census.share_of(edit self, piece: Piece, whole: PlotNumber) -> Share {
  if piece.within.is_empty() { return Share {} }

  @line_up(whole)
  var taken = Set<(Size, PartNumber)>(), stranger: Name? = none
  for name in Set.of(piece.within) {
    found = if @plots.position(name) is some(plot) { @lined_up_from(plot) } else { [] }
    if found.is_empty() and stranger is none { stranger = name }
    taken.extend(found)
  }

  if taken.size == @plots.value_at(whole).size { return Share { stranger } }
  Share { parts: taken.keys().sorted().map(((_, part)) => part), stranger }
}

// Marks the plot's parts, and all that they are offshoots of. The marks last while pieces are cut
// from what remains of it.
fn Census.line_up(edit self, plot: PlotNumber) {
  if @lined_up is some(last) and @plots.value_at(last).same_as == @plots.value_at(plot).same_as {
    return
  }

  @lined_up = plot
  for position, part in @parts_of(plot) {
    var offshoot = part, is_new = @mark(part)
    @marks[part].position = position
    while is_new and @origins[offshoot]?.parent is some(parent) {
      is_new = @mark(parent)
      @marks[parent].offshoots.push(offshoot)
      offshoot = parent
    }
  }
}

// Returns false if the part was already marked for the plot that's being lined up.
fn Census.mark(edit self, part: PartNumber) -> Bool {
  edit mark = @marks[part]
  if mark.lined_up == @lined_up { return false }
  mark.lined_up = @lined_up
  mark.position = none
  mark.offshoots.clear()
  true
}

// Returns the position and the number of each lined-up part whose ground has been in this plot.
fn Census.lined_up_from(self, plot: PlotNumber) -> List<(Size, PartNumber)> {
  var found = List<(Size, PartNumber)>(), pending = @parts_of(plot)
  while pending.pop() is some(part) {
    mark = @marks[part]
    if mark.lined_up != @lined_up { continue }
    if mark.position is some(position) { found.push((position, part)) }

    // An offshoot that left before the part reached this plot has never been in it.
    for offshoot in mark.offshoots {
      if @origins[offshoot] is some(origin) and origin.divided >= plot { pending.push(offshoot) }
    }
  }

  found
}

fn Census.parts_of(self, plot: PlotNumber) -> List<PartNumber> {
  var parts = List<PartNumber>(), pending: List<PlotNumber> = [plot]
  while pending.pop() is some(next) {
    Plot { sources, listed, .. } = @plots.value_at(@plots.value_at(next).same_as)
    parts.extend(listed)
    if listed.is_empty() {
      for source in reverse sources { pending.push(source) }
    }
  }

  parts
}

// Returns the plots that the part at this position has been in, from the original one onward.
fn Census.route(self, last: PlotNumber, last_position: Size) -> List<Name> {
  var route = List<Name>(), place: (PlotNumber, Size)? = (last, last_position)
  while place is some((plot, position)) {
    route.push(@plots.key_at(plot))
    place = @place_before(plot, position)
  }

  route.reversed()
}

// Returns the plot that the part at this position came from, and its position there.
fn Census.place_before(self, plot: PlotNumber, position: Size) -> (PlotNumber, Size)? {
  Plot { sources, listed, .. } = @plots.value_at(plot)
  if sources is [whole] and listed.get(position) is some(part) {
    before = if @origins[part] is some(origin) and origin.divided == whole {
      origin.parent
    } else {
      part
    }

    return (whole, @parts_of(whole).find(before) else panic("a piece's parts come from the whole"))
  }

  var rest = position
  for source in sources {
    size = @plots.value_at(source).size
    if rest < size { return (source, rest) }
    rest -= size
  }

  none
}

fn Census.add_part(edit self, origin: Origin?) -> PartNumber {
  @origins.push(origin)
  @marks.push(Mark {})
  @origins.size - 1
}

fn Census.number_of(self, plot: Name) -> PlotNumber {
  @plots.position(plot) else panic("a plot that stands is in the census")
}
