// Shows that a scene of a run of days is true of each day in it.
part of scene

// Says that no record begins or ends partway through the span.
pub spec fn is_steady(holding: Holding, span: Span) -> Bool {
  dossier = holding.dossier
  every each in dossier.occupations { is_all_or_none(span, each.from, each.to) }
    and every each in dossier.absences { is_all_or_none(span, each.from, each.to) }
    and every each in dossier.disputes { is_all_or_none(span, each.from, each.to) }
    and every each in dossier.transfers { is_all_or_none(span, each.date, each.date) }
    and every each in holding.chain.links { is_all_or_none(span, each.date, each.date) }
    and every stage in dossier.part.route {
      is_all_or_none(span, stage.merged_on else span.from, none)
    }
}

pub spec fn is_all_or_none(span: Span, from: Day, to: Day?) -> Bool {
  not (span.from < from <= span.to) and not (to is some(last) and span.from <= last < span.to)
}

pub proof fn days_are_alike(holding: Holding, span: Span, day: Day) {
  require is_steady(holding, span), span.has(day)

  claim holding.is_occupied(day) == holding.is_occupied(span.from)
    and holding.is_contested(day) == holding.is_contested(span.from)
    and holding.is_disputed(day) == holding.is_disputed(span.from)
    and holding.is_handed_away(day) == holding.is_handed_away(span.from)
    and holding.is_left(:forced, day) == holding.is_left(:forced, span.from)
    and holding.is_left(:voluntary, day) == holding.is_left(:voluntary, span.from)
    and holding.has_own_record(day) == holding.has_own_record(span.from)

  prove every name: Name {
    holding.chain.includes(name, day) == holding.chain.includes(name, span.from)
      and holding.is_own_plot(name, day) == holding.is_own_plot(name, span.from)
  }

  prove every name: Name {
    holding.is_away(name, day) == holding.is_away(name, span.from)
      and holding.is_away_from_part(name, day) == holding.is_away_from_part(name, span.from)
      and holding.is_holder(name, day) == holding.is_holder(name, span.from)
  }
}
