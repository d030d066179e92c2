// Says which findings stand, and what they leave of a record, for the claims of `assess`. None of
// this runs, and it has to stay apart from the code that it judges.
import ./calendar { Day, last_day }
import ./occupation { Occupation }
import ./records { Finding, Name, Testimony }

pub spec fn are_appeals_later(findings: [Finding]) -> Bool {
  opaque

  every finding in findings {
    every appeal in findings { appeal.record != finding.id or finding.date < appeal.date }
  }
}

// A finding stands unless one that stands sets it aside.
pub spec fn stands(finding: Finding, findings: [Finding]) -> Bool {
  decreases last_day.number - finding.date.number

  not any appeal in findings {
    appeal.kind == :set_aside
      and appeal.record == finding.id
      and finding.date < appeal.date
      and stands(appeal, findings)
  }
}

pub spec fn is_set_aside(record: Name, findings: [Finding]) -> Bool {
  opaque

  any each in findings {
    each.kind == :set_aside and each.record == record and stands(each, findings)
  }
}

pub spec fn is_piece_of(piece: Occupation, testimony: Testimony, findings: [Finding]) -> Bool {
  opaque

  is_cut_from(piece, testimony, standing_about(testimony.id, findings))
}

pub spec fn standing_about(record: Name, findings: [Finding]) -> [Finding] {
  findings.filter(each => each.record == record and stands(each, findings))
}

// Says that the piece is just the days of a standing permission, and is for its grantor, or else is
// a whole run of the testimony's days that no standing finding covers.
pub spec fn is_cut_from(piece: Occupation, testimony: Testimony, standing: [Finding]) -> Bool {
  (piece.id, piece.witness, piece.plot) == (testimony.id, testimony.witness, testimony.plot)
    and piece.occupant == testimony.holder
    and testimony.from <= piece.from
    and piece.to <= testimony.to
    and (is_granted(piece, testimony, standing) or is_left_over(piece, testimony, standing))
}

spec fn is_granted(piece: Occupation, testimony: Testimony, standing: [Finding]) -> Bool {
  any each in standing {
    each.granted_by == piece.holder
      and piece.from == (each.from else testimony.from)
      and piece.to == (each.to else testimony.to)
  }
}

spec fn is_left_over(piece: Occupation, testimony: Testimony, standing: [Finding]) -> Bool {
  piece.holder == testimony.holder
    and every each in standing {
      (each.to else testimony.to) < piece.from or piece.to < (each.from else testimony.from)
    }
    and (piece.from == testimony.from
      or any each in standing { (each.to else testimony.to).number + 1 == piece.from.number })
    and (piece.to == testimony.to or any each in standing {
      (each.from else testimony.from).number - 1 == piece.to.number
    })
}
