// Says how a report has to follow from its case file, for the claims in possession.stet. None of
// this runs, and it has to stay apart from the code that it judges.
part proofs/promises

import ./calendar { Day }
import ./cautions { Caution, is_caution }
import ./chain { Chain, is_traced }
import ./conflicts { Conflict, is_conflict }
import ./dossier { Dossier, is_gathered }
import ./holding { Holding }
import ./land { Part }
import ./listing { lists_findings }
import ./outcome { are_latest_gaps }
import ./period { is_day_count, is_met_in_time }
import ./possession { ClaimReport, PartReport, Verdict }
import ./records { CaseFile, Claim, Name }
import ./routes { is_part_of }
import ./settling { is_latest_enough }
import ./timeline { Stretch, is_timeline }

// Says that each claim that's heard has one report, in order, and is judged on the whole file.
pub spec fn is_report(reports: [ClaimReport], heard: [Claim], file: CaseFile) -> Bool {
  reports.size == heard.size
    and every at, filed in heard { is_claim_report(reports[at], filed, file) }
}

// Says that the report covers just the parts of the claimed plot, and judges it by the weakest.
pub spec fn is_claim_report(report: ClaimReport, filed: Claim, file: CaseFile) -> Bool {
  opaque

  (report.id, report.claimant, report.plot) == (filed.id, filed.claimant, filed.plot)
    and is_weakest(report.verdict, report.parts)
    and every part: Part {
      if is_claimed(part, filed, file) {
        any each in report.parts { is_part_report(each, part, filed.claimant, file) }
      }
    }
    and every each in report.parts {
      any part: Part {
        is_claimed(part, filed, file) and is_part_report(each, part, filed.claimant, file)
      }
    }
}

pub spec fn is_claimed(part: Part, filed: Claim, file: CaseFile) -> Bool {
  is_part_of(file, part.route) and any stage in part.route { stage.plot == filed.plot }
}

pub spec fn contend(one: Claim, other: Claim, file: CaseFile) -> Bool {
  one.claimant != other.claimant and any part: Part {
    is_claimed(part, one, file) and is_claimed(part, other, file)
  }
}

pub spec fn is_weakest(verdict: Verdict, parts: [PartReport]) -> Bool {
  if any part in parts { not part.conflicts.is_empty() } { return verdict == :conflict }
  if any part in parts { part.outcome is :short(_) } { return verdict == :short }
  if any part in parts { part.outcome is :needs_evidence(_) } { return verdict == :needs_evidence }
  verdict is :met(day)
    and every part in parts { part.outcome is :met(met) and met.on <= day }
    and any part in parts { part.outcome is :met(met) and met.on == day }
}

// Says that the report follows from this part's own records. The file settles what the dossier and
// the chain hold, apart from its order.
pub spec fn is_part_report(report: PartReport, part: Part, claimant: Name, file: CaseFile) -> Bool {
  opaque

  any dossier: Dossier {
    any chain: Chain {
      is_gathered(dossier, file, part)
        and is_traced(chain, claimant, dossier.transfers)
        and follows_from(report, dossier, chain, file)
    }
  }
}

pub spec fn follows_from(
  report: PartReport,
  dossier: Dossier,
  chain: Chain,
  file: CaseFile,
) -> Bool {
  holding = Holding { dossier, chain }
  report.route == dossier.part.route.map(stage => stage.plot)
    and is_met_in_time(report.outcome, holding, file.rules, file.as_of)
    and is_day_count(report.counted_days, holding, file.rules, file.as_of)
    and (if report.outcome is :needs_evidence(needed) {
      is_just_enough(needed.enough_from, holding, file)
        and are_latest_gaps(needed.gaps, report.history)
    })
    and is_permutation(report.transfers, chain.links)
    and lists_findings(report.findings, file, dossier.part)
    and every each: Conflict {
      report.conflicts.has(each) == is_conflict(each, dossier, chain, file.as_of)
    }
    and every each: Caution {
      report.cautions.has(each) == is_caution(each, holding, file.as_of)
    }
}

// The records settle what a timeline says of each day, apart from how it's cut into stretches.
pub spec fn is_just_enough(day: Day, holding: Holding, file: CaseFile) -> Bool {
  opaque

  any stretches: List<Stretch> {
    is_timeline(stretches, holding, file.rules, file.as_of) and is_latest_enough(stretches, day)
  }
}
