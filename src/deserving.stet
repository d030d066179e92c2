// Says the least that a case file has to show before anyone is told that they've met the period.
// This is a check on the finer rules in holding.stet and period.stet, so only its proofs use them.
part proofs/deserving

import ./calendar { Day, days_to_anniversary }
import ./chain { Chain, is_traced }
import ./dossier { Dossier, is_gathered }
import ./holding { Holding }
import ./land { Part }
import ./occupation { Occupation }
import ./outcome { Met }
import ./period { is_met_in_time, qualifying_days }
import ./possession { ClaimReport, PartReport }
import ./promises { follows_from, is_claim_report, is_claimed, is_part_report }
import ./records { CaseFile, Claim, Name, Testimony, rule_on }
import ./standing { is_piece_of, is_set_aside, standing_about }

// Says that witnesses vouch for a whole period on this very part by `day`. Since that period
// began, the part has had a record of its own for every day, and no dispute that restarts a count.
pub spec fn is_deserved(file: CaseFile, part: Part, claimant: Name, day: Day) -> Bool {
  opaque

  any since: Day {
    any until: Day {
      until <= day and is_whole_period(file, part, claimant, since, until)
    }
  }
}

spec fn is_whole_period(
  file: CaseFile,
  part: Part,
  claimant: Name,
  since: Day,
  until: Day,
) -> Bool {
  rule = rule_on(file.rules, until) else return false
  witnessed_days(file, part, claimant, since, until)
      >= days_to_anniversary(since, rule.required_years)
    and every day: Day {
      if since <= day <= file.as_of {
        is_on_record(file, part, day) and not is_cleared_by_dispute(file, part, day)
      }
    }
}

spec fn witnessed_days(file: CaseFile, part: Part, claimant: Name, from: Day, to: Day) -> Int {
  decreases to.number - from.number

  earlier = if from < to {
    witnessed_days(file, part, claimant, from, Day { number: to.number - 1 })
  } else {
    0
  }

  if from <= to and is_witnessed(file, part, claimant, to) { earlier + 1 } else { earlier }
}

// Says that the day was undisputed, and has testimony for the claimant or for someone who then
// transferred this ground, whose occupant isn't recorded as away.
spec fn is_witnessed(file: CaseFile, part: Part, claimant: Name, day: Day) -> Bool {
  not is_disputed(file, part, day) and any each in file.testimony {
    each.from <= day <= each.to
      and part.is_spoken_for(each.plot, day)
      and not is_recorded_away(file, part, each.holder, day)
      and any holder: Name {
        is_testimony_for(holder, each, day, file) and may_pass_on(file, part, holder, claimant, day)
      }
  }
}

// On a day that a standing finding covers, testimony can only be for a grantor.
spec fn is_testimony_for(holder: Name, testimony: Testimony, day: Day, file: CaseFile) -> Bool {
  opaque

  covering = standing_about(testimony.id, file.findings)
    .filter(each => (each.from else day) <= day <= (each.to else day))
  if covering.is_empty() { return holder == testimony.holder }
  any each in covering { each.kind == :permission and each.granted_by == holder }
}

spec fn may_pass_on(file: CaseFile, part: Part, holder: Name, claimant: Name, day: Day) -> Bool {
  holder == claimant or any each in file.transfers {
    each.from == holder
      and day <= each.date
      and part.lies_in(each.plot)
      and not is_set_aside(each.id, file.findings)
  }
}

pub spec fn is_recorded_away(file: CaseFile, part: Part, person: Name, day: Day) -> Bool {
  any each in file.absences {
    each.holder == person
      and part.lies_in(each.plot)
      and each.from <= day <= (each.to else day)
      and not is_set_aside(each.id, file.findings)
  }
}

spec fn is_cleared_by_dispute(file: CaseFile, part: Part, day: Day) -> Bool {
  is_disputed(file, part, day) and rule_on(file.rules, day)?.dispute == :restart
}

spec fn is_disputed(file: CaseFile, part: Part, day: Day) -> Bool {
  any each in file.disputes {
    part.lies_in(each.plot)
      and each.from <= day <= (each.to else day)
      and not is_set_aside(each.id, file.findings)
  }
}

spec fn is_on_record(file: CaseFile, part: Part, day: Day) -> Bool {
  any each in file.testimony {
    each.from <= day <= each.to
      and part.is_spoken_for(each.plot, day)
      and any holder: Name { is_testimony_for(holder, each, day, file) }
  }
    or any each in file.absences {
      each.from <= day <= (each.to else day)
        and part.is_spoken_for(each.plot, day)
        and not is_set_aside(each.id, file.findings)
    }
}
