// Says that nobody is told they've met the period on their own word alone, without a warning. This
// is a check on the finer rules in cautions.stet, so only its proofs use them.
part proofs/candor

import ./cautions { Caution, is_caution }
import ./chain { Chain }
import ./dossier { Dossier, is_gathered }
import ./holding { Holding }
import ./land { Part }
import ./occupation { Occupation }
import ./possession { ClaimReport, PartReport }
import ./promises { follows_from, is_claim_report, is_claimed, is_part_report }
import ./records { CaseFile, Claim, Name }
import ./standing { is_piece_of }

// Says that if the claimant is the part's only witness, a verdict of MET comes with a warning.
pub spec fn is_candid(report: ClaimReport, file: CaseFile, part: Part) -> Bool {
  opaque

  report.verdict is not :met(_)
    or has_other_witness(file, part, report.claimant)
    or any each in report.parts { warns_of_own_word(each) }
}

// A witness whose testimony is all set aside doesn't count.
spec fn has_other_witness(file: CaseFile, part: Part, claimant: Name) -> Bool {
  any each in file.testimony {
    part.lies_in(each.plot)
      and each.witness != claimant
      and any piece: Occupation { is_piece_of(piece, each, file.findings) }
  }
}

spec fn warns_of_own_word(report: PartReport) -> Bool {
  any each in report.cautions { each.kind == :own_witness }
}
