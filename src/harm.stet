// Says the least that a case file has to show before anyone is told that they've met the period.
// This is a check on the finer rules in holding.stet and period.stet, so only its proofs use them.
part proofs/harm

import ./calendar { Day, days_to_anniversary }
import ./cautions { Caution, is_caution, is_on_own_word }
import ./chain { Chain, is_traced }
import ./dossier { Dossier, is_gathered }
import ./holding { Holding }
import ./land { Part }
import ./occupation { Occupation }
import ./outcome { Met }
import ./period { is_met_in_time, qualifying_days }
import ./possession { ClaimReport, PartReport }
import ./promises { follows_from, is_claim_report, is_claimed, is_part_report }
import ./records { CaseFile, Claim, Finding, Name, Rule, Testimony, Transfer, rule_on }
import ./standing { is_piece_of, is_set_aside, standing_about }

// Says that witnesses vouch for a whole period on this very part by `day`. Since that period
// began, the part has had a record of its own for every day, and no dispute that restarts a count.
pub spec fn is_deserved(file: CaseFile, part: Part, claimant: Name, day: Day) -> Bool {
  opaque

  any since: Day {
    any until: Day {
      until <= day and is_whole_period(file, part, claimant, since, until)
    }
  }
}

spec fn is_whole_period(
  file: CaseFile,
  part: Part,
  claimant: Name,
  since: Day,
  until: Day,
) -> Bool {
  rule = rule_on(file.rules, until) else return false
  witnessed_days(file, part, claimant, since, until)
      >= days_to_anniversary(since, rule.required_years)
    and every day: Day {
      if since <= day <= file.as_of {
        is_on_record(file, part, day) and not is_cleared_by_dispute(file, part, day)
      }
    }
}

spec fn witnessed_days(file: CaseFile, part: Part, claimant: Name, from: Day, to: Day) -> Int {
  decreases to.number - from.number

  earlier = if from < to {
    witnessed_days(file, part, claimant, from, Day { number: to.number - 1 })
  } else {
    0
  }

  if from <= to and is_witnessed(file, part, claimant, to) { earlier + 1 } else { earlier }
}

// Says that the day was undisputed, and has testimony for the claimant or for someone who then
// transferred this ground, whose occupant isn't recorded as away.
spec fn is_witnessed(file: CaseFile, part: Part, claimant: Name, day: Day) -> Bool {
  not is_disputed(file, part, day) and any each in file.testimony {
    each.from <= day <= each.to
      and part.is_spoken_for(each.plot, day)
      and not is_recorded_away(file, part, each.holder, day)
      and any holder: Name {
        is_testimony_for(holder, each, day, file) and may_pass_on(file, part, holder, claimant, day)
      }
  }
}

// On a day that a standing finding covers, testimony can only be for a grantor.
spec fn is_testimony_for(holder: Name, testimony: Testimony, day: Day, file: CaseFile) -> Bool {
  opaque

  covering = standing_about(testimony.id, file.findings)
    .filter(each => (each.from else day) <= day <= (each.to else day))
  if covering.is_empty() { return holder == testimony.holder }
  any each in covering { each.kind == :permission and each.granted_by == holder }
}

spec fn may_pass_on(file: CaseFile, part: Part, holder: Name, claimant: Name, day: Day) -> Bool {
  holder == claimant or any each in file.transfers {
    each.from == holder
      and day <= each.date
      and part.lies_in(each.plot)
      and not is_set_aside(each.id, file.findings)
  }
}

spec fn is_recorded_away(file: CaseFile, part: Part, person: Name, day: Day) -> Bool {
  any each in file.absences {
    each.holder == person
      and part.lies_in(each.plot)
      and each.from <= day <= (each.to else day)
      and not is_set_aside(each.id, file.findings)
  }
}

spec fn is_cleared_by_dispute(file: CaseFile, part: Part, day: Day) -> Bool {
  is_disputed(file, part, day) and rule_on(file.rules, day)?.dispute == :restart
}

spec fn is_disputed(file: CaseFile, part: Part, day: Day) -> Bool {
  any each in file.disputes {
    part.lies_in(each.plot)
      and each.from <= day <= (each.to else day)
      and not is_set_aside(each.id, file.findings)
  }
}

spec fn is_on_record(file: CaseFile, part: Part, day: Day) -> Bool {
  any each in file.testimony {
    each.from <= day <= each.to
      and part.is_spoken_for(each.plot, day)
      and any holder: Name { is_testimony_for(holder, each, day, file) }
  }
    or any each in file.absences {
      each.from <= day <= (each.to else day)
        and part.is_spoken_for(each.plot, day)
        and not is_set_aside(each.id, file.findings)
    }
}

// Says that if the claimant is the part's only witness, a verdict of MET comes with a warning.
pub spec fn is_candid(report: ClaimReport, file: CaseFile, part: Part) -> Bool {
  opaque

  report.verdict is not :met(_)
    or has_other_witness(file, part, report.claimant)
    or any each in report.parts { warns_of_own_word(each) }
}

// A witness whose testimony is all set aside doesn't count.
spec fn has_other_witness(file: CaseFile, part: Part, claimant: Name) -> Bool {
  any each in file.testimony {
    part.lies_in(each.plot)
      and each.witness != claimant
      and any piece: Occupation { is_piece_of(piece, each, file.findings) }
  }
}

spec fn warns_of_own_word(report: PartReport) -> Bool {
  any each in report.cautions { each.kind == :own_witness }
}

// While someone is there by permission, no day counts for a claimant whom the grantor's time
// doesn't reach, even if there's other testimony for that claimant.
pub proof fn permission_binds(
  holding: Holding,
  file: CaseFile,
  testimony: Testimony,
  permission: Finding,
  grantor: Name,
  day: Day,
) {
  spec part = holding.dossier.part
  spec from = permission.from else testimony.from
  spec to = permission.to else testimony.to

  require is_gathered(holding.dossier, file, part)
  require file.testimony.has(testimony), part.lies_in(testimony.plot)
  require standing_about(testimony.id, file.findings).has(permission)
  require permission.granted_by == grantor, testimony.from <= from <= day <= to <= testimony.to

  claim if holding.qualifies(day) and not is_recorded_away(file, part, testimony.holder, day) {
    holding.chain.includes(grantor, day)
  }

  spec piece = Occupation {
    id: testimony.id,
    witness: testimony.witness,
    holder: grantor,
    occupant: testimony.holder,
    plot: testimony.plot,
    from,
    to,
  }

  prove holding.dossier.testimony.has(piece)
}

// A transfer that the claimant gets while she holds the part, from someone who left before she
// came, changes no day since she came.
pub proof fn late_deed_is_harmless(
  before: Holding,
  after: Holding,
  deed: Transfer,
  came: Day,
  day: Day,
  rule: Rule,
) {
  require adds_deed(before, deed, after), had_left(deed.from, came, before), came <= day

  claim after.effect_on(day, rule) == before.effect_on(day, rule)

  deed_changes_no_scene(before, after, deed, came, day)
  deed_changes_no_allowance(before, after, deed, came, day)
}

// Says that the two differ by just this transfer to the claimant, who held the part on its day.
pub spec fn adds_deed(before: Holding, deed: Transfer, after: Holding) -> Bool {
  (was, now) = (before.dossier, after.dossier)
  deed.to == before.chain.claimant
    and deed.to == after.chain.claimant
    and before.is_holder(deed.to, deed.date)
    and now.part == was.part
    and now.testimony == was.testimony
    and now.absences == was.absences
    and now.disputes == was.disputes
    and every each: Transfer {
      now.transfers.has(each) == (each == deed or was.transfers.has(each))
        and after.chain.links.has(each) == (each == deed or before.chain.links.has(each))
    }
}

// Says that the claimant or a predecessor was there on that day, and that every testimony for this
// person and every transfer by or to them is earlier.
pub spec fn had_left(person: Name, day: Day, holding: Holding) -> Bool {
  holding.is_occupied(day)
    and every each in holding.dossier.testimony { each.holder != person or each.to < day }
    and are_earlier(holding.dossier.transfers, person, day)
    and are_earlier(holding.chain.links, person, day)
}

spec fn are_earlier(transfers: [Transfer], person: Name, day: Day) -> Bool {
  every each in transfers {
    each.date < day or (each.from != person and each.to != person)
  }
}
