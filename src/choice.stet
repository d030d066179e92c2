// Picks out the claims that a hearing takes up.
import ./records { Claim }

// An id that was chosen, but that no claim has. The case file itself is in order.
pub data UnknownClaim { id: Text }

UnknownClaim is Shown {
  fn text(self) -> Text { "there is no claim \"{@id}\"" }
}

// Returns the claims with these ids, in the file's order. Fails on the first id that none has.
pub fn choose_claims(claims: [Claim], ids: [Text]) -> List<Claim> {
  claim if succeeds { result == claims.filter(each => ids.has(each.id)) }
  claim if ids.first_where(id => not claims.any(each => each.id == id)) is some(wrong) {
    fails UnknownClaim { id: wrong }
  } else {
    succeeds
  }

  chosen = claims_with(ids, claims)
  found = Set<Text>.of(chosen.map(each => each.id))
  if ids.first_where(id => not found.has(id)) is some(id) { fail UnknownClaim { id } }
  chosen
}

pub fn claims_with(ids: [Text], claims: [Claim]) -> List<Claim> {
  claim result == claims.filter(each => ids.has(each.id))

  wanted = Set.of(ids)
  claims.filter(each => wanted.has(each.id))
}
