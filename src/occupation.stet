// Cuts a testimony into the pieces that its standing findings leave.
import ./calendar { Day, Span }
import ./records { Finding, Name, Testimony }
import ./standing { is_cut_from }

// A testimony, or a piece of one, as it's assessed. The pieces of a testimony share its id.
pub data Occupation {
  id: Name,
  witness: Name,
  holder: Name,    // Whose time it is. On days by permission, that's the grantor.
  occupant: Name,  // Who the witness says was there. Only their absence overrides it.
  plot: Name,
  from: Day,
  to: Day,
} where from <= to

pub fn Occupation.span(self) -> Span { Span { from: @from, to: @to } }

// `findings` has the standing findings about this testimony, in order of their days.
pub fn cut(testimony: Testimony, findings: [Finding]) -> List<Occupation> {
  claim every each: Occupation { result.has(each) == is_cut_from(each, testimony, findings) }

  var pieces = List<Occupation>()
  var next: Int = testimony.from.number  // This may end up past the end of the calendar.
  for at, finding in findings {
    invariant every each in findings[..at] {
      each.first_day(testimony) <= each.last_day(testimony)
        and each.last_day(testimony).number < next
    }

    invariant next
      == if at == 0 {
        testimony.from.number
      } else {
        findings[at - 1].last_day(testimony).number + 1
      }

    invariant every each: Occupation {
      pieces.has(each) == (each.to.number < next and is_cut_from(each, testimony, findings[..at]))
    }

    (from, to) = (finding.first_day(testimony), finding.last_day(testimony))
    if not (next <= from.number and from <= to <= testimony.to) {
      panic("a checked file's standing findings cover separate days of their testimony")
    }

    if next < from.number {
      pieces.push(piece(testimony, Day { number: next }, from.plus(-1)))
    }

    if finding.granted_by is some(grantor) {
      pieces.push(Occupation { ..piece(testimony, from, to), holder: grantor })
    }

    next = to.number + 1
  }

  if next <= testimony.to.number {
    pieces.push(piece(testimony, Day { number: next }, testimony.to))
  }

  pieces
}

fn piece(testimony: Testimony, from: Day, to: Day) -> Occupation {
  Occupation {
    id: testimony.id,
    witness: testimony.witness,
    holder: testimony.holder,
    occupant: testimony.holder,
    plot: testimony.plot,
    from,
    to,
  }
}
