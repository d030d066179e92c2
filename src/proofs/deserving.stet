// Shows that the finer rules never give a verdict of MET that isn't deserved.
part of deserving

proof fn piece_is_testimony(piece: Occupation, testimony: Testimony, day: Day, file: CaseFile) {
  require is_piece_of(piece, testimony, file.findings)

  claim (piece.occupant, piece.plot) == (testimony.holder, testimony.plot)
  claim if piece.from <= day <= piece.to {
    testimony.from <= day <= testimony.to and is_testimony_for(piece.holder, testimony, day, file)
  }
}

proof fn pieces_are_on_file(dossier: Dossier, file: CaseFile, part: Part, day: Day) {
  require is_gathered(dossier, file, part)

  claim every piece in dossier.occupations {
    any each in file.testimony {
      part.lies_in(each.plot)
        and (piece.occupant, piece.plot) == (each.holder, each.plot)
        and (if piece.from <= day <= piece.to {
          each.from <= day <= each.to and is_testimony_for(piece.holder, each, day, file)
        })
    }
  } by {
    if file.testimony.first_where(
      each => part.lies_in(each.plot) and is_piece_of(piece, each, file.findings)
    ) is some(whole) {
      piece_is_testimony(piece, whole, day, file)
    }
  }
}

proof fn day_is_deserved(holding: Holding, file: CaseFile, part: Part, claimant: Name, day: Day) {
  require is_gathered(holding.dossier, file, part)
  require is_traced(holding.chain, claimant, holding.dossier.transfers)

  claim if holding.qualifies(day) { is_witnessed(file, part, claimant, day) }
  claim if rule_on(file.rules, day) is some(rule)
      and (holding.effect_on(day, rule) else :restarts) != :restarts {
    is_on_record(file, part, day) and not is_cleared_by_dispute(file, part, day)
  }

  pieces_are_on_file(holding.dossier, file, part, day)
  prove every plot: Name {
    part.is_spoken_for(plot, day) == holding.is_own_plot(plot, day)
  }

  prove if holding.is_occupied(day) or holding.has_own_testimony(day) {
    is_on_record(file, part, day)
  }

  prove every person: Name {
    if holding.is_away_from_part(person, day) { is_on_record(file, part, day) }
  }
}

proof fn days_are_witnessed(
  holding: Holding,
  file: CaseFile,
  part: Part,
  claimant: Name,
  from: Day,
  to: Day,
) {
  require every day: Day {
    if holding.qualifies(day) { is_witnessed(file, part, claimant, day) }
  }

  decreases to.number - from.number

  claim qualifying_days(holding, from, to) <= witnessed_days(file, part, claimant, from, to)

  if from < to {
    days_are_witnessed(holding, file, part, claimant, from, Day { number: to.number - 1 })
  }
}

proof fn period_is_whole(met: Met, holding: Holding, file: CaseFile, part: Part, claimant: Name) {
  require is_gathered(holding.dossier, file, part)
  require is_traced(holding.chain, claimant, holding.dossier.transfers)
  require is_met_in_time(:met(met), holding, file.rules, file.as_of)

  claim is_whole_period(file, part, claimant, met.since, met.on)

  prove every day: Day {
    (if holding.qualifies(day) { is_witnessed(file, part, claimant, day) })
      and (if met.since <= day <= file.as_of {
        is_on_record(file, part, day) and not is_cleared_by_dispute(file, part, day)
      })
  } by {
    day_is_deserved(holding, file, part, claimant, day)
  }

  days_are_witnessed(holding, file, part, claimant, met.since, met.on)
}

proof fn part_is_deserved(
  report: PartReport,
  part: Part,
  claimant: Name,
  file: CaseFile,
  day: Day,
) {
  require is_part_report(report, part, claimant, file)

  claim if report.outcome is :met(met) and met.on <= day { is_deserved(file, part, claimant, day) }

  if report.outcome is :met(met) {
    prove every dossier: Dossier {
      every chain: Chain {
        if is_gathered(dossier, file, part)
            and is_traced(chain, claimant, dossier.transfers)
            and follows_from(report, dossier, chain, file) {
          is_whole_period(file, part, claimant, met.since, met.on)
        }
      }
    } by {
      period_is_whole(met, Holding { dossier, chain }, file, part, claimant)
    }
  }
}

pub proof fn verdict_is_deserved(report: ClaimReport, filed: Claim, file: CaseFile, part: Part) {
  require is_claim_report(report, filed, file), is_claimed(part, filed, file)

  claim if report.verdict is :met(day) { is_deserved(file, part, filed.claimant, day) }

  if report.verdict is :met(day) {
    prove every each in report.parts {
      if is_part_report(each, part, filed.claimant, file) {
        is_deserved(file, part, filed.claimant, day)
      }
    } by {
      part_is_deserved(each, part, filed.claimant, file, day)
    }
  }
}
