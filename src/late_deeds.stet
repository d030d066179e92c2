// Shows that a late deed can't break the claimant's own count. This is proved of how a day is
// judged, in holding.stet, and isn't a claim of `assess`.
part proofs/late_deeds

import ./calendar { Day }
import ./holding { Holding }
import ./records { Name, Rule, Transfer }

// A transfer that the claimant gets while she holds the part, from someone who left before she
// came, changes no day since she came.
pub proof fn late_deed_is_harmless(
  before: Holding,
  after: Holding,
  deed: Transfer,
  came: Day,
  day: Day,
  rule: Rule,
) {
  require adds_deed(before, deed, after), predates_arrival(deed.from, came, before), came <= day

  claim after.effect_on(day, rule) == before.effect_on(day, rule)

  deed_changes_no_scene(before, after, deed, came, day)
  deed_changes_no_allowance(before, after, deed, came, day)
}

// Says that the two differ by just this transfer to the claimant, who held the part on its day.
pub spec fn adds_deed(before: Holding, deed: Transfer, after: Holding) -> Bool {
  (was, now) = (before.dossier, after.dossier)
  deed.to == before.chain.claimant
    and deed.to == after.chain.claimant
    and before.is_holder(deed.to, deed.date)
    and now.part == was.part
    and now.occupations == was.occupations
    and now.absences == was.absences
    and now.disputes == was.disputes
    and every each: Transfer {
      now.transfers.has(each) == (each == deed or was.transfers.has(each))
        and after.chain.links.has(each) == (each == deed or before.chain.links.has(each))
    }
}

// Says that the claimant or a predecessor was there on that day, and that every testimony for this
// person and every transfer by or to them is earlier. That asks more than `Holding.had_gone`, which
// allows the person to make transfers afterward, or to be placed on a plot that was merged later.
pub spec fn predates_arrival(person: Name, day: Day, holding: Holding) -> Bool {
  holding.is_occupied(day)
    and every each in holding.dossier.occupations { each.holder != person or each.to < day }
    and are_earlier(holding.dossier.transfers, person, day)
    and are_earlier(holding.chain.links, person, day)
}

spec fn are_earlier(transfers: [Transfer], person: Name, day: Day) -> Bool {
  every each in transfers {
    each.date < day or (each.from != person and each.to != person)
  }
}
