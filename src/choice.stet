// Picks out the claims that a hearing takes up.
import ./records { Claim }

// An id that was chosen, but that no claim has. The case file itself is in order.
pub data UnknownClaim { id: Text }

UnknownClaim is Shown {
  fn text(self) -> Text { "there is no claim \"{@id}\"" }
}

pub data Choice {
  claims: List<Claim>,  // Those with the ids that were given, in the file's order.
  unknown: Text?,       // The first of those ids that no claim has.
}

pub fn choose_claims(claims: [Claim], ids: [Text]) -> Choice {
  claim result.claims == claims.filter(each => ids.has(each.id))
  claim result.unknown == first_unknown(ids, claims)

  wanted = Set.of(ids)
  chosen = claims.filter(each => wanted.has(each.id))
  found = Set<Text>.of(chosen.map(each => each.id))

  // So an id need only be looked for among the chosen claims.
  prove every id in ids { found.has(id) == claims.any(each => each.id == id) }
  Choice { claims: chosen, unknown: ids.first_where(id => not found.has(id)) }
}

pub spec fn first_unknown(ids: [Text], claims: [Claim]) -> Text? {
  ids.first_where(id => not claims.any(each => each.id == id))
}
