// Shows that days by permission can't count for the wrong person. This is proved of how a day is
// judged, in holding.stet, and isn't a claim of `assess`.
import ./calendar { Day }
import ./deserving { is_recorded_away }
import ./dossier { is_gathered }
import ./holding { Holding }
import ./occupation { Occupation }
import ./records { CaseFile, Finding, Name, Testimony }
import ./standing { standing_about }

// While someone is there by permission, no day counts for a claimant whom the grantor's time
// doesn't reach, even if there's other testimony for that claimant.
pub proof fn permission_binds(
  holding: Holding,
  file: CaseFile,
  testimony: Testimony,
  permission: Finding,
  grantor: Name,
  day: Day,
) {
  spec part = holding.dossier.part
  spec from = permission.from else testimony.from
  spec to = permission.to else testimony.to

  require is_gathered(holding.dossier, file, part)
  require file.testimony.has(testimony), part.lies_in(testimony.plot)
  require standing_about(testimony.id, file.findings).has(permission)
  require permission.granted_by == grantor, testimony.from <= from <= day <= to <= testimony.to

  claim if holding.qualifies(day) and not is_recorded_away(file, part, testimony.holder, day) {
    holding.chain.includes(grantor, day)
  }

  spec piece = Occupation {
    id: testimony.id,
    witness: testimony.witness,
    holder: grantor,
    occupant: testimony.holder,
    plot: testimony.plot,
    from,
    to,
  }

  prove holding.dossier.occupations.has(piece)
}
