// Traces a part back from its claimant, through the recorded transfers, to its earlier holders.
import ./calendar { Day }
import ./records { Name, Transfer }

// The transfers through which earlier holders' time reaches the claimant.
pub type Chain { pub readonly claimant: Name, pub readonly links: List<Transfer> }
  // Each link is to the claimant, or to someone who passed the land on by a link listed before it.
  // So following them always ends at the claimant, and a ring of strangers can't join the chain.
  claim every i in 0..@links.size {
    passes_on(@claimant, @links[..i], @links[i].to, @links[i].date)
  }

// Says that `holder` is the claimant, or made one of these transfers on or after `day`.
pub spec fn passes_on(claimant: Str, links: [Transfer], holder: Str, day: Day) -> Bool {
  holder == claimant or any link in links { link.from == holder and day <= link.date }
}

pub spec fn Chain.includes(self, holder: Str, day: Day) -> Bool {
  passes_on(@claimant, @links, holder, day)
}

// Says whether this holder's time on that day is added to the claimant's.
pub fn Chain.carries(self, holder: Str, day: Day) -> Bool {
  claim result == @includes(holder, day)

  holder == @claimant or @links.any(link => link.from == holder and day <= link.date)
}

// Says that the chain's links are just those of the transfers that lead to the claimant.
pub spec fn is_traced(chain: Chain, claimant: Name, transfers: [Transfer]) -> Bool {
  chain.claimant == claimant
    and every link in chain.links { transfers.has(link) }
    and every each in transfers {
      chain.links.has(each) or not chain.includes(each.to, each.date)
    }
}

pub fn Chain.trace(claimant: Name, transfers: [Transfer]) -> Chain {
  claim is_traced(result, claimant, transfers)

  // Going back in time finds the whole chain in one pass, unless transfers share a day.
  latest_first = transfers.sorted_by(transfer => -transfer.date.number)
  var chain = Chain { claimant, links: [] }
  while transfers.any(transfer => chain.is_missing(transfer)) {
    for transfer in latest_first {
      if chain.is_missing(transfer) { chain.links.push(transfer) }
    }
  }

  chain
}

fn Chain.is_missing(self, transfer: Transfer) -> Bool {
  @leads_to_claimant(transfer) and not @links.has(transfer)
}

pub fn Chain.leads_to_claimant(self, transfer: Transfer) -> Bool {
  @carries(transfer.to, transfer.date)
}

// Says whether a holder in the chain handed the land, and their time with it, to an outsider.
pub fn Chain.is_broken_by(self, transfer: Transfer) -> Bool {
  @carries(transfer.from, transfer.date) and not @leads_to_claimant(transfer)
}

// Says whether this link may have left the land with an outsider. Dates can't order one day's
// transfers, so if some go in a circle, any of those could have been the last.
pub fn Chain.may_be_undone_by(self, link: Transfer) -> Bool {
  link.to != @claimant
    and not @links.any(each => each.from == link.to and each.date > link.date)
    and comes_back(link, @links)
}

// Says that the transfers of its day lead from this one's receiver back to its giver.
pub spec fn is_in_circle(transfer: Transfer, transfers: [Transfer]) -> Bool {
  every group: Set<Name> {
    if group.has(transfer.to) and stays_within(group, transfers, transfer.date) {
      group.has(transfer.from)
    }
  }
}

spec fn stays_within(group: Set<Name>, transfers: [Transfer], day: Day) -> Bool {
  every each in transfers {
    if each.date == day and group.has(each.from) { group.has(each.to) }
  }
}

fn comes_back(transfer: Transfer, transfers: [Transfer]) -> Bool {
  claim result == is_in_circle(transfer, transfers)

  same_day = transfers.filter(each => each.date == transfer.date)
  var reached = Set.of([transfer.to])
  loop {
    invariant reached.has(transfer.to)
    invariant every group: Set<Name> {
      if group.has(transfer.to) and stays_within(group, transfers, transfer.date) {
        every person in reached { group.has(person) }
      }
    }

    next =
      same_day.first_where(each => reached.has(each.from) and not reached.has(each.to)) else break
    reached.add(next.to)
  }

  prove stays_within(reached, transfers, transfer.date)
  reached.has(transfer.from)
}
