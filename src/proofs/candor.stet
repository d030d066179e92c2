// Shows that a verdict of MET on the claimant's word alone always has its caution.
part of candor

proof fn own_word_is_flagged(report: PartReport, holding: Holding, file: CaseFile) {
  require follows_from(report, holding.dossier, holding.chain, file)
  require every each in holding.dossier.occupations { each.witness == holding.chain.claimant }

  claim if report.outcome is :met(_) { warns_of_own_word(report) }

  if report.outcome is :met(met) {
    prove met.on <= file.as_of and holding.qualifies(met.on)
    prove every each in holding.dossier.occupations {
      if holding.rests_on(each, met.on) {
        is_caution(
          Caution { kind: :own_witness, record: each.id, person: each.witness },
          holding,
          file.as_of,
        )
      }
    }
  }
}

proof fn part_is_candid(report: PartReport, part: Part, claimant: Name, file: CaseFile) {
  require is_part_report(report, part, claimant, file), report.outcome is :met(_)
  require not has_other_witness(file, part, claimant)

  claim warns_of_own_word(report)

  prove every dossier: Dossier {
    every chain: Chain {
      if is_gathered(dossier, file, part)
          and chain.claimant == claimant
          and follows_from(report, dossier, chain, file) {
        warns_of_own_word(report)
      }
    }
  } by {
    own_word_is_flagged(report, Holding { dossier, chain }, file)
  }
}

pub proof fn verdict_is_candid(report: ClaimReport, filed: Claim, file: CaseFile, part: Part) {
  require is_claim_report(report, filed, file), is_claimed(part, filed, file)

  claim is_candid(report, file, part)

  if report.verdict is :met(_) and not has_other_witness(file, part, filed.claimant) {
    prove every each in report.parts {
      if is_part_report(each, part, filed.claimant, file) { warns_of_own_word(each) }
    } by {
      part_is_candid(each, part, filed.claimant, file)
    }
  }
}
