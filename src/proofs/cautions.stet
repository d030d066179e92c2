// Shows that the cautions which are read off a timeline are those that its records give rise to.
part of cautions

spec fn is_cited_alone(
  id: Name,
  claimant: Name,
  occupations: [Occupation],
  stretches: [Stretch],
) -> Bool {
  opaque

  any stretch in stretches {
    stretch.is_counted()
      and every reason in stretch.reasons { is_given_by(claimant, reason.record, occupations) }
      and any reason in stretch.reasons { reason.record == id }
  }
}

// Says that whatever a counted stretch cites has a piece that covers its first day.
spec fn cites_own_days(stretches: [Stretch], occupations: [Occupation]) -> Bool {
  opaque

  every stretch in stretches {
    if stretch.is_counted() {
      every reason in stretch.reasons {
        any each in occupations {
          each.id == reason.record and each.from <= stretch.span.from <= each.to
        }
      }
    }
  }
}

spec fn are_cautions_of(
  cautions: [Caution],
  dossier: Dossier,
  chain: Chain,
  stretches: [Stretch],
) -> Bool {
  opaque

  every each: Caution {
    cautions.has(each) == match each.kind {
      :left_before_transfer => is_departure(each, dossier.absences, chain)
      :own_witness => each.person == chain.claimant
        and is_cited_alone(each.record, chain.claimant, dossier.occupations, stretches)
    }
  }
}

proof fn no_day_is_skipped(stretches: [Stretch], last: Int, day: Day) {
  require is_consecutive(stretches), 0 <= last < stretches.size
  decreases last

  claim if stretches[0].span.from <= day <= stretches[last].span.to {
    any each in stretches { each.span.has(day) }
  }

  if last > 0 { no_day_is_skipped(stretches, last - 1, day) }
}

pub proof fn cautions_follow(
  cautions: [Caution],
  stretches: [Stretch],
  holding: Holding,
  rules: [Rule],
  as_of: Day,
) {
  require is_timeline(stretches, holding, rules, as_of)
  require if cites_own_days(stretches, holding.dossier.occupations) {
    are_cautions_of(cautions, holding.dossier, holding.chain, stretches)
  }

  claim every each: Caution { cautions.has(each) == is_caution(each, holding, as_of) }

  prove every each in stretches {
    if each.is_counted() {
      each.span.from <= as_of
        and holding.qualifies(each.span.from)
        and cites_witnesses(each.reasons, holding, each.span.from)
    }
  }

  prove cites_own_days(stretches, holding.dossier.occupations)
  prove every day: Day {
    if day <= as_of and holding.qualifies(day) {
      any each in stretches {
        each.is_counted() and cites_witnesses(each.reasons, holding, day)
      }
    }
  } by {
    no_day_is_skipped(stretches, stretches.size - 1, day)
  }
}
