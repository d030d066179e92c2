// The library's entry point: assesses each claim in a case file, for an officer's review.
import json { Json }
import ./calendar { Day }
import ./chain { Chain }
import ./checks { check_records }
import ./conflicts { Conflict, find_conflicts, names_rival }
import ./dossier { Archive }
import ./land { Land, Part }
import ./outcome { Outcome, reckon }
import ./records { CaseFile, Claim, Name, Transfer }
import ./timeline { Stretch, condense, lay_out }

pub data Report { as_of: Day, claims: List<ClaimReport> }

pub Report is Json

pub data ClaimReport {
  id: Name,
  claimant: Name,
  plot: Name,
  verdict: Verdict,
  parts: List<PartReport>,
}

// A parcel is only as good as its weakest part. It's met on the day that its last part was.
pub type Verdict = conflict | short | needs_evidence | met(Day)

pub data PartReport {
  route: List<Name>,  // The plots that this ground has been in, from the original one onward.
  outcome: Outcome,
  counted_days: Int,
  met_earlier_on: Day?,
  conflicts: List<Conflict>,
  transfers: List<Transfer>,  // The ones that lead to the claimant, from the earliest.
  history: List<Stretch>,
}

// Fails with a Refusal if the records don't fit together.
pub fn assess(file: CaseFile) -> Report {
  land = Land.trace(file)
  check_records(file, land)
  Report { as_of: file.as_of, claims: assess_claims(file, land.parts()) }
}

fn assess_claims(file: CaseFile, parts: [Part]) -> List<ClaimReport> {
  claim result.size == file.claims.size

  // Whenever two people claim any of the same ground, each claim's verdict says so.
  claim every i in 0..result.size {
    every rival in file.claims {
      every part in parts {
        if contend_for(part, file.claims[i], rival) { result[i].verdict == :conflict }
      }
    }
  }

  archive = Archive.new(file)
  positions = positions_by_plot(parts)
  file.claims.map(each => {
    held = positions.get(each.plot) else panic("every plot's ground is in some part")
    assess_claim(each, held.map(at => parts[at]), archive, file)
  })
}

spec fn contend_for(part: Part, one: Claim, other: Claim) -> Bool {
  one.claimant != other.claimant and part.lies_in(one.plot) and part.lies_in(other.plot)
}

// Returns where each plot's parts are in the list.
fn positions_by_plot(parts: [Part]) -> Map<Name, List<Size>> {
  claim every at in 0..parts.size {
    every stage in parts[at].route { result.get(stage.plot) is some(held) and held.has(at) }
  }

  var positions = Map<Name, List<Size>>()
  for at, part in parts {
    for stage in part.route { positions.get_or_insert(stage.plot, []).push(at) }
  }

  positions
}

fn assess_claim(filed: Claim, parts: [Part], archive: Archive, file: CaseFile) -> ClaimReport {
  claim every rival in archive.claims.records {
    every part in parts {
      if rival.claimant != filed.claimant and part.lies_in(rival.plot) {
        result.verdict == :conflict
      }
    }
  }

  reports = parts.map(part => assess_part(filed.claimant, part, archive, file))
  ClaimReport {
    id: filed.id,
    claimant: filed.claimant,
    plot: filed.plot,
    verdict: verdict_of(reports),
    parts: reports,
  }
}

fn assess_part(claimant: Name, part: Part, archive: Archive, file: CaseFile) -> PartReport {
  claim every rival in archive.claims.records {
    if rival.claimant != claimant and part.lies_in(rival.plot) {
      names_rival(result.conflicts, rival)
    }
  }

  dossier = archive.dossier(part)
  chain = Chain.trace(claimant, dossier.transfers)
  stretches = lay_out(dossier, chain, file.rules, file.as_of)
  reckoning = reckon(stretches, file.rules)
  PartReport {
    route: part.plots(),
    outcome: reckoning.outcome,
    counted_days: reckoning.counted_days,
    met_earlier_on: reckoning.met_earlier_on,
    conflicts: find_conflicts(dossier, chain, file.as_of),
    transfers: chain.links.reversed().sorted_by(link => link.date),
    history: condense(stretches),
  }
}

fn verdict_of(parts: [PartReport]) -> Verdict {
  claim (result == :conflict) == any part in parts { not part.conflicts.is_empty() }

  // A parcel is never met before each of its parts is.
  claim if result is :met(day) {
    every part in parts { part.outcome is :met(met) and met.on <= day }
  }

  if parts.any(part => not part.conflicts.is_empty()) { return :conflict }
  if parts.any(part => part.outcome is :short(_)) { return :short }
  if parts.any(part => part.outcome is :needs_evidence(_)) { return :needs_evidence }
  :met(parts.filter_map(part => part.met_on()).max() else panic("a plot has at least one part"))
}

pub fn PartReport.met_on(self) -> Day? {
  if @outcome is :met(met) { met.on } else { none }
}
