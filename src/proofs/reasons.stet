// Shows that a counted day cites just the testimony that it rests on.
part of reasons

pub spec fn is_untroubled(scene: Scene) -> Bool {
  scene.is_occupied()
    and not scene.is_contested()
    and scene.vacancy.is_empty()
    and scene.disputes.is_empty()
    and scene.transfers_away.is_empty()
}

spec fn cites_just(reasons: [Reason], occupations: [Occupation]) -> Bool {
  reasons.size == occupations.size
    and every at, each in occupations { reasons[at].record == each.id }
}

// Says that the reasons cite just the testimony that the day rests on.
pub spec fn cites_witnesses(reasons: [Reason], holding: Holding, day: Day) -> Bool {
  opaque

  occupations = holding.dossier.occupations
  every cited in reasons {
    any each in occupations { each.id == cited.record and holding.rests_on(each, day) }
  }
    and every each in occupations {
      if holding.rests_on(each, day) {
        any cited in reasons { each.id == cited.record }
      }
    }
}

pub proof fn witnesses_are_cited(
  scene: Scene,
  reasons: [Reason],
  holding: Holding,
  span: Span,
  day: Day,
) {
  require is_steady(holding, span),
    span.has(day),
    are_witnesses(scene.presence.present, holding, span.from)

  claim if cites_just(reasons, scene.presence.present) { cites_witnesses(reasons, holding, day) }
}
