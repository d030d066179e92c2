import ./helpers { Draft, day, draft }

fn chain_of(claimant: Name, case: Draft) -> Chain { Chain.trace(claimant, case.file.transfers) }

fn link_ids(chain: Chain) -> List<Name> { chain.links.map(link => link.id).sorted() }

test "a predecessor's time is carried up to the day of their transfer" {
  case =
    draft().sold("Gatete", "Mugabo", "A", "1980-01-01").sold("Mugabo", "Keza", "A", "2000-01-01")
  chain = chain_of("Keza", case)
  expect link_ids(chain) == ["S1", "S2"]
  expect chain.carries("Gatete", day("1980-01-01"))
    and not chain.carries("Gatete", day("1980-01-02"))
  expect chain.carries("Keza", day("1950-01-01")) and not chain.carries("Uwase", day("1950-01-01"))
}

test "nobody passes on what they only received later" {
  case =
    draft().sold("Gatete", "Mugabo", "A", "2000-01-02").sold("Mugabo", "Keza", "A", "2000-01-01")
  expect link_ids(chain_of("Keza", case)) == ["S2"]
}

test "transfers on one day link up in either order" {
  first =
    draft().sold("Gatete", "Mugabo", "A", "2000-01-01").sold("Mugabo", "Keza", "A", "2000-01-01")
  second =
    draft().sold("Mugabo", "Keza", "A", "2000-01-01").sold("Gatete", "Mugabo", "A", "2000-01-01")
  expect link_ids(chain_of("Keza", each(first, second))) == ["S1", "S2"]
}

test "a ring of strangers doesn't join the chain" {
  case =
    draft().sold("Gatete", "Mugabo", "A", "2000-01-01").sold("Mugabo", "Gatete", "A", "2000-01-01")
  expect chain_of("Keza", case).links.is_empty()
}

test "a sale breaks the seller's chain, unless the land comes back" {
  sold = draft().sold("Keza", "Mugabo", "A", "1990-01-01")
  expect chain_of("Keza", sold).is_broken_by(sold.file.transfers[0])
  bought_back = sold.sold("Mugabo", "Keza", "A", "2000-01-01")
  expect not chain_of("Keza", bought_back).is_broken_by(sold.file.transfers[0])
}

test "of two sales by one seller, the first breaks the second buyer's chain" {
  case =
    draft().sold("Gatete", "Keza", "A", "1990-01-01").sold("Gatete", "Uwase", "A", "2000-01-01")
  expect chain_of("Uwase", case).is_broken_by(case.file.transfers[0])
  expect not chain_of("Keza", case).is_broken_by(case.file.transfers[1])
}
