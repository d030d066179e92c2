// Shows that the cautions which are read off a history are those that its records give rise to.
part of cautions

spec fn is_cited_alone(
  id: Name,
  claimant: Name,
  testimony: [Occupation],
  history: [Stretch],
) -> Bool {
  opaque

  any stretch in history {
    stretch.is_counted()
      and every reason in stretch.reasons { is_given_by(claimant, reason.record, testimony) }
      and any reason in stretch.reasons { reason.record == id }
  }
}

// Says that whatever a counted stretch cites has a piece that covers its first day.
spec fn cites_own_days(history: [Stretch], testimony: [Occupation]) -> Bool {
  opaque

  every stretch in history {
    if stretch.is_counted() {
      every reason in stretch.reasons {
        any each in testimony {
          each.id == reason.record and each.from <= stretch.span.from <= each.to
        }
      }
    }
  }
}

spec fn are_cautions_of(
  cautions: [Caution],
  dossier: Dossier,
  chain: Chain,
  history: [Stretch],
) -> Bool {
  opaque

  every each: Caution {
    cautions.has(each) == match each.kind {
      :left_before_transfer => is_departure(each, dossier.absences, chain)
      :own_witness => each.person == chain.claimant
        and is_cited_alone(each.record, chain.claimant, dossier.testimony, history)
    }
  }
}

proof fn no_day_is_skipped(history: [Stretch], last: Int, day: Day) {
  require is_consecutive(history), 0 <= last < history.size
  decreases last

  claim if history[0].span.from <= day <= history[last].span.to {
    any each in history { each.span.has(day) }
  }

  if last > 0 { no_day_is_skipped(history, last - 1, day) }
}

pub proof fn cautions_follow(
  cautions: [Caution],
  history: [Stretch],
  holding: Holding,
  rules: [Rule],
  as_of: Day,
) {
  require is_history(history, holding, rules, as_of)
  require if cites_own_days(history, holding.dossier.testimony) {
    are_cautions_of(cautions, holding.dossier, holding.chain, history)
  }

  claim every each: Caution { cautions.has(each) == is_caution(each, holding, as_of) }

  prove every each in history {
    if each.is_counted() {
      each.span.from <= as_of
        and holding.qualifies(each.span.from)
        and cites_witnesses(each.reasons, holding, each.span.from)
    }
  }

  prove cites_own_days(history, holding.dossier.testimony)
  prove every day: Day {
    if day <= as_of and holding.qualifies(day) {
      any each in history {
        each.is_counted() and cites_witnesses(each.reasons, holding, day)
      }
    }
  } by {
    no_day_is_skipped(history, history.size - 1, day)
  }
}
