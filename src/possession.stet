// The library's entry point: assesses each claim in a case file, for an officer's review.
part proofs/possession

import json { Json }
import ./calendar { Day }
import ./candor { is_candid, verdict_is_candid }
import ./cautions { Caution, cautions_follow, find_cautions }
import ./chain { Chain }
import ./checks { check_records }
import ./choice { UnknownClaim, choose_claims, first_unknown }
import ./conflicts { Conflict, find_conflicts }
import ./deserving { is_deserved, verdict_is_deserved }
import ./docket { Docket, FindingReport }
import ./dossier { Archive, is_gathered }
import ./finding_checks { check_findings }
import ./holding { Holding }
import ./land { Land, Part }
import ./outcome { Outcome, reckon }
import ./period { reckoning_follows }
import ./promises {
  contend, follows_from, is_claim_report, is_claimed, is_part_report, is_report, is_weakest,
}
import ./records { CaseFile, Claim, Name, Transfer, are_in_order }
import ./routes { is_part_of }
import ./standing { are_appeals_later }
import ./timeline { Stretch, condense, lay_out, lay_out_forecast }

pub data Report { as_of: Day, claims: List<ClaimReport> }

pub Report is Json

pub data ClaimReport {
  id: Name,
  claimant: Name,
  plot: Name,
  verdict: Verdict,
  parts: List<PartReport>,
}

// A parcel is only as good as its weakest part. It's met on the day that its last part was.
pub type Verdict = conflict | short | needs_evidence | met(Day)

pub data PartReport {
  route: List<Name>,  // The plots that this ground has been in, from the original one onward.
  outcome: Outcome,
  counted_days: Int,
  met_earlier_on: Day?,
  conflicts: List<Conflict>,
  cautions: List<Caution>,
  transfers: List<Transfer>,  // The ones that lead to the claimant, from the earliest.
  findings: List<FindingReport>,
  history: List<Stretch>,  // The timeline, condensed into lines.
}

// What `assess` and `assess_chosen` both promise of their reports on the claims that are heard.
pub spec fn keeps_promises(reports: [ClaimReport], heard: [Claim], file: CaseFile) -> Bool {
  is_report(reports, heard, file)
    // Whenever two people claim any of the same ground, the verdict says so, even if only one of
    // them is heard.
    and every at, filed in heard {
      if any rival in file.claims { contend(filed, rival, file) } {
        reports[at].verdict == :conflict
      }
    }
    // No parcel is met unless each of its parts has a whole period of its own.
    and every at, filed in heard {
      every part: Part {
        if is_claimed(part, filed, file) and reports[at].verdict is :met(day) {
          is_deserved(file, part, filed.claimant, day)
        }
      }
    }
    // Nor is one met on its claimant's word alone, unless the officer is warned.
    and every at, filed in heard {
      every part: Part {
        if is_claimed(part, filed, file) { is_candid(reports[at], file, part) }
      }
    }
    // The promises above take a day's rule to be the last on the list that had begun, and each
    // appeal to be later than its finding.
    and are_in_order(file.rules)
    and are_appeals_later(file.findings)
}

// Fails with a Refusal if the records don't fit together.
pub fn assess(file: CaseFile) -> Report {
  claim if succeeds { keeps_promises(result.claims, file.claims, file) }

  (land, docket) = check_file(file, file.claims)
  Report { as_of: file.as_of, claims: assess_claims(file.claims, file, docket, land.parts()) }
}

// Assesses just the claims with these ids. The others aren't assessed, but still count as rivals.
// Fails with a Refusal as `assess` does, or else with an UnknownClaim.
pub fn assess_chosen(file: CaseFile, ids: [Text]) -> Report {
  spec heard = file.claims.filter(each => ids.has(each.id))

  claim if succeeds { keeps_promises(result.claims, heard, file) }

  // No id is passed over in silence, and nobody is reported on who wasn't chosen.
  claim if succeeds {
    every id: Text {
      ids.has(id) == any each in result.claims { each.id == id }
    }
  }

  // Only the first wrong id is ever named.
  claim if fails UnknownClaim { id } { id == first_unknown(ids, file.claims) }

  // The choice says which ground to trace, so it's made before the file is checked. But a mistake
  // in the file is reported ahead of a wrong id.
  choice = choose_claims(file.claims, ids)
  (land, docket) = check_file(file, choice.claims)
  if choice.unknown is some(id) { fail UnknownClaim { id } }
  Report { as_of: file.as_of, claims: assess_claims(choice.claims, file, docket, land.parts()) }
}

// Checks the whole file, but only traces the ground of the claims that are heard.
fn check_file(file: CaseFile, heard: [Claim]) -> (Land, Docket) {
  claim if succeeds { are_in_order(file.rules) and result.1.is_of(file.findings) }
  claim if succeeds {
    every filed in heard {
      every part: Part {
        if part.lies_in(filed.plot) { result.0.has_part(part) == is_part_of(file, part.route) }
      }
    }
  }

  land = Land.trace(file, heard.map(filed => filed.plot))
  check_records(file, land)
  docket = Docket.new(file.findings)
  check_findings(file, docket)
  (land, docket)
}

fn assess_claims(
  heard: [Claim],
  file: CaseFile,
  docket: Docket,
  parts: [Part],
) -> List<ClaimReport> {
  proved require are_in_order(file.rules) and docket.is_of(file.findings)
  proved require every filed in heard {
    every part: Part {
      if part.lies_in(filed.plot) { parts.has(part) == is_part_of(file, part.route) }
    }
  }

  claim keeps_promises(result, heard, file) by { promises_follow(result, heard, file) }

  archive = Archive.new(file, docket)
  positions = positions_by_plot(parts)
  heard.map(each => assess_claim(each, parts_in(each.plot, parts, positions), archive, file))
}

// Where each plot's parts are in a list of them.
type Positions = Map<Name, List<Size>>

spec fn are_positions_of(positions: Positions, parts: [Part]) -> Bool {
  every at, part in parts {
    every stage in part.route { positions.get(stage.plot) is some(held) and held.has(at) }
  }
    and every plot, held in positions {
      every at in held { at < parts.size and parts[at].lies_in(plot) }
    }
}

fn positions_by_plot(parts: [Part]) -> Positions {
  claim are_positions_of(result, parts)

  var positions = Map<Name, List<Size>>()
  for at, part in parts {
    for stage in part.route { positions.get_or_insert(stage.plot, []).push(at) }
  }

  positions
}

fn parts_in(plot: Name, parts: [Part], positions: Positions) -> List<Part> {
  proved require are_positions_of(positions, parts)

  claim every part: Part { result.has(part) == (parts.has(part) and part.lies_in(plot)) }

  held = positions.get(plot) else panic("every plot's ground is in some part")
  held.map(at => parts[at])
}

fn assess_claim(filed: Claim, parts: [Part], archive: Archive, file: CaseFile) -> ClaimReport {
  proved require archive.is_of(file)
  proved require every part: Part { parts.has(part) == is_claimed(part, filed, file) }

  claim is_claim_report(result, filed, file)

  reports = parts.map(part => assess_part(filed.claimant, part, archive, file))
  ClaimReport {
    id: filed.id,
    claimant: filed.claimant,
    plot: filed.plot,
    verdict: verdict_of(reports),
    parts: reports,
  }
}

fn assess_part(claimant: Name, part: Part, archive: Archive, file: CaseFile) -> PartReport {
  proved require archive.is_of(file)

  claim is_part_report(result, part, claimant, file)

  dossier = archive.dossier(part)
  chain = Chain.trace(claimant, dossier.transfers)
  stretches = lay_out(dossier, chain, file.rules, file.as_of)
  reckoning = reckon(stretches, () => lay_out_forecast(dossier, chain, file.rules, file.as_of))
  proof reckoning_follows(reckoning, stretches, Holding { dossier, chain }, file.rules, file.as_of)
  report = PartReport {
    route: part.plots(),
    outcome: reckoning.outcome,
    counted_days: reckoning.counted_days,
    met_earlier_on: reckoning.met_earlier_on,
    conflicts: find_conflicts(dossier, chain, file.as_of),
    cautions: find_cautions(dossier, chain, stretches),
    transfers: chain.links.reversed().sorted_by(link => link.date),
    findings: copy dossier.findings,
    history: condense(stretches),
  }

  proof cautions_follow(
    report.cautions,
    stretches,
    Holding { dossier, chain },
    file.rules,
    file.as_of,
  )
  prove is_gathered(dossier, file, part) and follows_from(report, dossier, chain, file)
  report
}

fn verdict_of(parts: [PartReport]) -> Verdict {
  claim is_weakest(result, parts)

  if parts.any(part => not part.conflicts.is_empty()) { return :conflict }
  if parts.any(part => part.outcome is :short(_)) { return :short }
  if parts.any(part => part.outcome is :needs_evidence(_)) { return :needs_evidence }
  :met(parts.filter_map(part => part.met_on()).max() else panic("a plot has at least one part"))
}

pub fn PartReport.met_on(self) -> Day? {
  if @outcome is :met(met) { met.on } else { none }
}
