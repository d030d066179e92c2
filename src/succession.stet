// Decides who in a claimant's chain holds a part on a day when none of them is there.
import ./calendar { Day }
import ./chain { Chain }
import ./dossier { Dossier }
import ./holding { Holding }
import ./records { Name }

// One claimant's chain on one part, as it's followed forward in time. Who holds the part depends on
// earlier days, so this has to be told whenever anyone in the chain is there.
pub type Succession {
  pub readonly dossier: read Dossier,
  pub readonly chain: read Chain,
  last_occupied: Day? = none,
}

pub spec fn Succession.holding(self) -> Holding { Holding { dossier: @dossier, chain: @chain } }

// Says that it has been told of the days before this one.
pub spec fn Succession.has_reached(self, day: Day) -> Bool {
  @holding().is_last_occupied(@last_occupied, day)
}

pub fn Succession.new(dossier: Dossier, chain: Chain) -> Succession {
  Succession { dossier, chain }
}

pub fn Succession.note_occupied(edit self, day: Day) { @last_occupied = day }

// Someone holds the part until they pass it on, or are succeeded.
pub fn Succession.holders_on(self, day: Day) -> Set<Name> {
  proved require @has_reached(day) and not @holding().is_occupied(day)

  claim every person: Name { result.has(person) == @holding().is_holder(person, day) }

  var holders = @yet_to_pass_on(day)
  holders.retain(person => not @is_succeeded(person, day))
  holders
}

// Returns those in the chain who had occupied or received the part, and hadn't transferred it
// since.
fn Succession.yet_to_pass_on(self, day: Day) -> Set<Name> {
  spec holding = @holding()
  sightings = @last_seen(day) + @chain.links.map(link => (link.to, link.date))
  var holders = Set<Name>()
  for at, (person, seen) in sightings {
    invariant every name: Name {
      holders.has(name)
        == (@chain.includes(name, day) and any each in sightings[..at] {
          each.0 == name and holding.has_kept(name, each.1, day)
        })
    }

    if seen > day or not @chain.carries(person, day) { continue }
    if @chain.links.any(link => link.from == person and seen <= link.date <= day) { continue }
    holders.add(person)
  }

  holders
}

// Returns whom each testimony has placed on this very part by that day, and when it last did.
fn Succession.last_seen(self, day: Day) -> List<(Name, Day)> {
  @dossier.occupations
    .filter(each => each.from <= day and @dossier.part.is_spoken_for(each.plot, min(each.to, day)))
    .map(each => (each.holder, min(each.to, day)))
}

// A predecessor is succeeded once someone in the chain is there after they have gone, however late
// their deed is. If any such day comes after they had gone, the last one does.
fn Succession.is_succeeded(self, person: Str, day: Day) -> Bool {
  claim if @has_reached(day) and not @holding().is_occupied(day) {
    result == @holding().is_succeeded(person, day)
  }

  there = @last_occupied else return false
  person != @chain.claimant and @had_gone(person, there, day)
}

fn Succession.had_gone(self, person: Str, from: Day, to: Day) -> Bool {
  claim result == @holding().had_gone(person, from, to)

  not @dossier.occupations.any(
    each => from <= each.to
      and each.holder == person
      and @dossier.part.is_spoken_for(each.plot, each.to)
  ) and not @chain.links.any(link => from <= link.date <= to and link.to == person)
}
