// Draws the claims of `assess` from what is known of each part's report.
part of promises

proof fn part_names_rival(
  report: PartReport,
  part: Part,
  claimant: Name,
  file: CaseFile,
  rival: Claim,
) {
  require is_part_report(report, part, claimant, file)
  require file.claims.has(rival), rival.claimant != claimant, part.lies_in(rival.plot)

  claim report.conflicts.has(Conflict {
    kind: :rival_claim,
    record: rival.id,
    person: rival.claimant,
  })
}

proof fn rival_is_flagged(report: ClaimReport, filed: Claim, rival: Claim, file: CaseFile) {
  about is_claim_report(report, filed, file), contend(filed, rival, file)

  require is_claim_report(report, filed, file), file.claims.has(rival), contend(filed, rival, file)

  claim report.verdict == :conflict

  prove every each in report.parts {
    every part: Part {
      if is_claimed(part, rival, file) and is_part_report(each, part, filed.claimant, file) {
        not each.conflicts.is_empty()
      }
    }
  } by {
    part_names_rival(each, part, filed.claimant, file, rival)
  }
}
