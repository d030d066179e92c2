// Shows that the finer rules never give a verdict of MET that isn't deserved.
part of harm

proof fn piece_is_testimony(piece: Occupation, testimony: Testimony, day: Day, file: CaseFile) {
  require is_piece_of(piece, testimony, file.findings)

  claim (piece.occupant, piece.plot) == (testimony.holder, testimony.plot)
  claim if piece.from <= day <= piece.to {
    testimony.from <= day <= testimony.to and is_testimony_for(piece.holder, testimony, day, file)
  }
}

proof fn pieces_are_on_file(dossier: Dossier, file: CaseFile, part: Part, day: Day) {
  require is_gathered(dossier, file, part)

  claim every piece in dossier.testimony {
    any each in file.testimony {
      part.lies_in(each.plot)
        and (piece.occupant, piece.plot) == (each.holder, each.plot)
        and (if piece.from <= day <= piece.to {
          each.from <= day <= each.to and is_testimony_for(piece.holder, each, day, file)
        })
    }
  } by {
    if file.testimony.first_where(
      each => part.lies_in(each.plot) and is_piece_of(piece, each, file.findings)
    ) is some(whole) {
      piece_is_testimony(piece, whole, day, file)
    }
  }
}

proof fn day_is_deserved(holding: Holding, file: CaseFile, part: Part, claimant: Name, day: Day) {
  require is_gathered(holding.dossier, file, part)
  require is_traced(holding.chain, claimant, holding.dossier.transfers)

  claim if holding.qualifies(day) { is_witnessed(file, part, claimant, day) }
  claim if rule_on(file.rules, day) is some(rule)
      and (holding.effect_on(day, rule) else :restarts) != :restarts {
    is_on_record(file, part, day) and not is_cleared_by_dispute(file, part, day)
  }

  pieces_are_on_file(holding.dossier, file, part, day)
  prove every plot: Name {
    part.is_spoken_for(plot, day) == holding.is_own_plot(plot, day)
  }

  prove if holding.is_occupied(day) or holding.has_own_testimony(day) {
    is_on_record(file, part, day)
  }

  prove every person: Name {
    if holding.is_away_from_part(person, day) { is_on_record(file, part, day) }
  }
}

proof fn days_are_witnessed(
  holding: Holding,
  file: CaseFile,
  part: Part,
  claimant: Name,
  from: Day,
  to: Day,
) {
  require every day: Day {
    if holding.qualifies(day) { is_witnessed(file, part, claimant, day) }
  }

  decreases to.number - from.number

  claim qualifying_days(holding, from, to) <= witnessed_days(file, part, claimant, from, to)

  if from < to {
    days_are_witnessed(holding, file, part, claimant, from, Day { number: to.number - 1 })
  }
}

proof fn period_is_whole(met: Met, holding: Holding, file: CaseFile, part: Part, claimant: Name) {
  require is_gathered(holding.dossier, file, part)
  require is_traced(holding.chain, claimant, holding.dossier.transfers)
  require is_met_in_time(:met(met), holding, file.rules, file.as_of)

  claim is_whole_period(file, part, claimant, met.since, met.on)

  prove every day: Day {
    (if holding.qualifies(day) { is_witnessed(file, part, claimant, day) })
      and (if met.since <= day <= file.as_of {
        is_on_record(file, part, day) and not is_cleared_by_dispute(file, part, day)
      })
  } by {
    day_is_deserved(holding, file, part, claimant, day)
  }

  days_are_witnessed(holding, file, part, claimant, met.since, met.on)
}

proof fn part_is_deserved(
  report: PartReport,
  part: Part,
  claimant: Name,
  file: CaseFile,
  day: Day,
) {
  require is_part_report(report, part, claimant, file)

  claim if report.outcome is :met(met) and met.on <= day { is_deserved(file, part, claimant, day) }

  if report.outcome is :met(met) {
    prove every dossier: Dossier {
      every chain: Chain {
        if is_gathered(dossier, file, part)
            and is_traced(chain, claimant, dossier.transfers)
            and follows_from(report, dossier, chain, file) {
          is_whole_period(file, part, claimant, met.since, met.on)
        }
      }
    } by {
      period_is_whole(met, Holding { dossier, chain }, file, part, claimant)
    }
  }
}

pub proof fn verdict_is_deserved(report: ClaimReport, filed: Claim, file: CaseFile, part: Part) {
  require is_claim_report(report, filed, file), is_claimed(part, filed, file)

  claim if report.verdict is :met(day) { is_deserved(file, part, filed.claimant, day) }

  if report.verdict is :met(day) {
    prove every each in report.parts {
      if is_part_report(each, part, filed.claimant, file) {
        is_deserved(file, part, filed.claimant, day)
      }
    } by {
      part_is_deserved(each, part, filed.claimant, file, day)
    }
  }
}

proof fn own_word_is_flagged(report: PartReport, holding: Holding, file: CaseFile) {
  require follows_from(report, holding.dossier, holding.chain, file)
  require every each in holding.dossier.testimony { each.witness == holding.chain.claimant }

  claim if report.outcome is :met(_) { warns_of_own_word(report) }

  if report.outcome is :met(met) {
    prove met.on <= file.as_of and holding.qualifies(met.on)
    prove every each in holding.dossier.testimony {
      if holding.rests_on(each, met.on) {
        is_caution(
          Caution { kind: :own_witness, record: each.id, person: each.witness },
          holding,
          file.as_of,
        )
      }
    }
  }
}

proof fn part_is_candid(report: PartReport, part: Part, claimant: Name, file: CaseFile) {
  require is_part_report(report, part, claimant, file), report.outcome is :met(_)
  require not has_other_witness(file, part, claimant)

  claim warns_of_own_word(report)

  prove every dossier: Dossier {
    every chain: Chain {
      if is_gathered(dossier, file, part)
          and chain.claimant == claimant
          and follows_from(report, dossier, chain, file) {
        warns_of_own_word(report)
      }
    }
  } by {
    own_word_is_flagged(report, Holding { dossier, chain }, file)
  }
}

pub proof fn verdict_is_candid(report: ClaimReport, filed: Claim, file: CaseFile, part: Part) {
  require is_claim_report(report, filed, file), is_claimed(part, filed, file)

  claim is_candid(report, file, part)

  if report.verdict is :met(_) and not has_other_witness(file, part, filed.claimant) {
    prove every each in report.parts {
      if is_part_report(each, part, filed.claimant, file) { warns_of_own_word(each) }
    } by {
      part_is_candid(each, part, filed.claimant, file)
    }
  }
}

proof fn deed_changes_no_holder(
  before: Holding,
  after: Holding,
  deed: Transfer,
  came: Day,
  day: Day,
  person: Name,
) {
  require adds_deed(before, deed, after), had_left(deed.from, came, before), came <= day

  claim after.is_holder(person, day) == before.is_holder(person, day)

  prove every plot: Name {
    every on: Day { after.is_own_plot(plot, on) == before.is_own_plot(plot, on) }
  }

  if person == deed.to {
    prove every on: Day {
      after.has_kept(person, on, day) == before.has_kept(person, on, day)
    }
  } else {
    prove every on: Day {
      if came <= on { after.is_occupied(on) == before.is_occupied(on) }
    }

    prove every on: Day {
      after.had_gone(person, on, day) == before.had_gone(person, on, day)
    }

    prove after.is_succeeded(person, day) == before.is_succeeded(person, day)

    // This is why the deed's giver, though now in the chain, doesn't hold the part.
    prove before.had_gone(deed.from, came, day) and before.is_succeeded(deed.from, day)
    if person != deed.from {
      prove every on: Day {
        after.has_kept(person, on, day) == before.has_kept(person, on, day)
          and after.chain.includes(person, on) == before.chain.includes(person, on)
      }
    }
  }
}

proof fn deed_changes_no_scene(
  before: Holding,
  after: Holding,
  deed: Transfer,
  came: Day,
  day: Day,
) {
  require adds_deed(before, deed, after), had_left(deed.from, came, before), came <= day

  claim after.is_occupied(day) == before.is_occupied(day)
  claim after.is_contested(day) == before.is_contested(day)
  claim after.is_disputed(day) == before.is_disputed(day)
  claim after.is_handed_away(day) == before.is_handed_away(day)
  claim after.is_left(:forced, day) == before.is_left(:forced, day)
  claim after.is_left(:voluntary, day) == before.is_left(:voluntary, day)
  claim after.has_own_record(day) == before.has_own_record(day)

  prove every name: Name {
    after.is_own_plot(name, day) == before.is_own_plot(name, day)
      and after.is_away(name, day) == before.is_away(name, day)
      and after.is_away_from_part(name, day) == before.is_away_from_part(name, day)
  }

  prove every person: Name {
    person == deed.from or after.chain.includes(person, day) == before.chain.includes(person, day)
  }

  prove every each in before.dossier.transfers { after.dossier.transfers.has(each) }
  prove every each in after.dossier.transfers { each == deed or before.dossier.transfers.has(each) }
  prove every person: Name {
    after.is_holder(person, day) == before.is_holder(person, day)
  } by {
    deed_changes_no_holder(before, after, deed, came, day, person)
  }
}

proof fn deed_changes_no_allowance(
  before: Holding,
  after: Holding,
  deed: Transfer,
  came: Day,
  day: Day,
) {
  require adds_deed(before, deed, after), had_left(deed.from, came, before), came <= day
  decreases day.number - came.number

  claim day == came or after.days_away_before(day) == before.days_away_before(day)

  if day > came {
    eve = Day { number: day.number - 1 }
    deed_changes_no_scene(before, after, deed, came, eve)
    deed_changes_no_allowance(before, after, deed, came, eve)
  }
}
