// Shows that a timeline is cut wherever anything changes, so that a stretch's days are all alike.
part of timeline

spec fn has_every_record(spans: [Span], dossier: Dossier) -> Bool {
  every each in dossier.occupations { spans.has(each.span()) }
    and every each in dossier.absences { spans.has(each.span()) }
    and every each in dossier.disputes { spans.has(each.span()) }
    and every each in dossier.transfers { spans.has(Span { from: each.date, to: each.date }) }
}

spec fn has_every_cut(cuts: [Int], spans: [Span], dossier: Dossier, rules: [Rule]) -> Bool {
  every span in spans { cuts.has(span.from.number) and cuts.has(span.to.number + 1) }
    and every rule in rules { cuts.has(rule.from.number) }
    and every stage in dossier.part.route {
      if stage.merged_on is some(day) { cuts.has(day.number) }
    }
}

spec fn is_uncut(span: Span, cuts: [Int]) -> Bool {
  every cut in cuts { cut <= span.from.number or span.to.number < cut }
}

proof fn nothing_changes_between_cuts(
  holding: Holding,
  rules: [Rule],
  spans: [Span],
  cuts: [Int],
  span: Span,
) {
  require every link in holding.chain.links { holding.dossier.transfers.has(link) }
  require has_every_record(spans, holding.dossier)
  require has_every_cut(cuts, spans, holding.dossier, rules), is_uncut(span, cuts)

  claim is_steady(holding, span)
  claim every day: Day {
    if span.has(day) { rule_on(rules, day) == rule_on(rules, span.from) }
  }
}

proof fn absence_grows(holding: Holding, span: Span, day: Day) {
  require is_steady(holding, span), span.has(day)
  decreases day.number - span.from.number

  spec at_first = holding.days_away_before(span.from)
  claim if holding.is_left(:voluntary, span.from) {
    holding.days_away_before(day) == at_first + day.number - span.from.number
  } else if holding.is_left(:forced, span.from) {
    holding.days_away_before(day) == at_first
  }

  if day > span.from {
    eve = Day { number: day.number - 1 }
    days_are_alike(holding, span, eve)
    absence_grows(holding, span, eve)
  }
}
