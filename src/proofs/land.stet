// Shows that a Land has just the parts that routes.stet describes, after each change.
part of land

spec fn has_route(parts: [Part], route: [Stage]) -> Bool {
  any part in parts { part.route == route }
}

spec fn ends_in(route: [Stage], plot: Name) -> Bool {
  route.size > 0 and route[route.size - 1].plot == plot
}

spec fn Land.holds(self, route: [Stage]) -> Bool {
  route.size > 0
    and @standing.get(route[route.size - 1].plot) is some(held)
    and has_route(held, route)
}

// Says that each part is kept under the plot that it's now in.
spec fn Land.is_tidy(self) -> Bool {
  every plot, held in @standing {
    @lifetimes.has(plot) and every part in held { ends_in(part.route, plot) }
  }
}

spec fn Land.knows_every_name(self) -> Bool {
  every plot: Name {
    if @originals.has(plot)
        or any change in @applied { ends(change, plot) or forms(change, plot) } {
      @lifetimes.has(plot)
    }
  }
}

spec fn Land.is_up_to_date(self) -> Bool {
  @is_tidy()
    and @knows_every_name()
    and every plot, _ in @standing {
      every change in @applied { not ends(change, plot) }
    }
    and every route: List<Stage> {
      @holds(route) == (is_whole_route(@originals, @applied, route) and stays_in(@traced, route))
    }
}

// Says that `after` is what this one change makes of `land`.
spec fn is_changed(land: Land, change: Change, after: Land) -> Bool {
  after.is_tidy()
    and has_new_names(land, change, after)
    and every plot, _ in after.standing {
      forms(change, plot) or (land.standing.has(plot) and not ends(change, plot))
    }
    and every route: List<Stage> {
      after.holds(route)
        == ((land.holds(route) and not ends(change, route[route.size - 1].plot))
          or (is_last_move(change, route)
            and land.holds(route[..route.size - 1])
            and land.traced.has(route[route.size - 1].plot)))
    }
}

spec fn has_new_names(land: Land, change: Change, after: Land) -> Bool {
  every plot: Name {
    after.lifetimes.has(plot) == (land.lifetimes.has(plot) or forms(change, plot))
      and not (forms(change, plot) and land.lifetimes.has(plot))
      and (land.standing.has(plot) or not ends(change, plot))
  }
}

// Says that `parts` are the land's parts in these plots, and that `rest` has all the others.
spec fn is_split(land: Land, plots: [Name], rest: Land, parts: [Part]) -> Bool {
  every route: List<Stage> {
    has_route(parts, route) == (land.holds(route) and plots.has(route[route.size - 1].plot))
      and rest.holds(route) == (land.holds(route) and not plots.has(route[route.size - 1].plot))
  }
}

// Says that `after` is the land with one new plot, which holds these parts.
spec fn has_added(land: Land, plot: Name, parts: [Part], after: Land) -> Bool {
  after.is_tidy()
    and not land.lifetimes.has(plot)
    and every name: Name {
      after.lifetimes.has(name) == (name == plot or land.lifetimes.has(name))
        and after.standing.has(name) == (name == plot or land.standing.has(name))
    }
    and every route: List<Stage> {
      after.holds(route) == (land.holds(route) or has_route(parts, route))
    }
}

// Says that `after` is the land with a new plot for each piece, which holds nothing yet.
spec fn has_formed(land: Land, pieces: [Piece], after: Land) -> Bool {
  after.is_tidy()
    and every piece in pieces { not land.lifetimes.has(piece.plot) }
    and every name: Name {
      after.lifetimes.has(name)
          == (land.lifetimes.has(name) or any piece in pieces { piece.plot == name })
        and after.standing.has(name)
          == (land.standing.has(name) or any piece in pieces { piece.plot == name })
    }
    and every route: List<Stage> { after.holds(route) == land.holds(route) }
}

// Says that `after` is the land with its share of the parts in each of these pieces that's traced.
spec fn has_filled(land: Land, pieces: [Piece], parts: [Part], after: Land) -> Bool {
  after.is_tidy()
    and every name: Name {
      after.lifetimes.has(name) == land.lifetimes.has(name)
        and after.standing.has(name) == land.standing.has(name)
    }
    and every route: List<Stage> {
      after.holds(route)
        == (land.holds(route) or any piece in pieces {
          land.traced.has(piece.plot) and is_taken(piece, parts, route)
        })
    }
}

spec fn is_taken(piece: Piece, parts: [Part], route: [Stage]) -> Bool {
  route.last() == Stage { plot: piece.plot }
    and has_route(parts, route[..route.size - 1])
    and is_within(route[..route.size - 1], piece.within)
}

// A change forms only new plots, which no earlier change has ended. So it can only end a route.
proof fn routes_grow_at_the_end(land: Land, change: Change, after: Land, route: [Stage]) {
  require land.is_tidy(), land.knows_every_name(), has_new_names(land, change, after)
  decreases route.size

  claim if is_route(land.originals, land.applied, route) {
    land.lifetimes.has(route[route.size - 1].plot)
  }

  claim is_route(land.originals, land.applied + [change], route)
    == (is_route(land.originals, land.applied, route)
      or (is_last_move(change, route)
        and is_route(land.originals, land.applied, route[..route.size - 1])))

  if route.size > 1 {
    routes_grow_at_the_end(land, change, after, route[..route.size - 1])
  }
}

proof fn stays_up_to_date(land: Land, change: Change, after: Land) {
  require land.is_up_to_date(), is_changed(land, change, after)
  require after.originals == land.originals, after.applied == land.applied + [change]
  require after.traced == land.traced

  claim after.is_up_to_date()

  prove every route: List<Stage> {
    after.holds(route)
      == (is_whole_route(after.originals, after.applied, route) and stays_in(after.traced, route))
  } by {
    routes_grow_at_the_end(land, change, after, route)
  }
}

proof fn order_is_ignored(originals: [Name], changes: [Change], others: [Change], route: [Stage]) {
  require every change in changes { others.has(change) }
  require every change in others { changes.has(change) }

  claim is_route(originals, changes, route) == is_route(originals, others, route)
}

proof fn has_every_part(land: Land, file: CaseFile, changes: [Change]) {
  require land.is_up_to_date(), land.originals == file.plots
  require every change: Change {
    land.applied.has(change) == changes_in(file).has(change)
      and land.applied.has(change) == changes.has(change)
  }

  claim every part: Part {
    land.has_part(part) == (is_part_of(file, part.route) and stays_in(land.traced, part.route))
  } by {
    order_is_ignored(file.plots, land.applied, changes_in(file), part.route)
  }

  claim every part: Part {
    if is_part_of(file, part.route) { is_route(file.plots, changes, part.route) }
  } by {
    order_is_ignored(file.plots, changes, changes_in(file), part.route)
  }
}
