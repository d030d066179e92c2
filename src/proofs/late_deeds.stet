// Shows that a late deed changes nothing that the ruling on a day depends on.
part of late_deeds

proof fn deed_changes_no_holder(
  before: Holding,
  after: Holding,
  deed: Transfer,
  came: Day,
  day: Day,
  person: Name,
) {
  require adds_deed(before, deed, after), predates_arrival(deed.from, came, before), came <= day

  claim after.is_holder(person, day) == before.is_holder(person, day)

  prove every plot: Name {
    every on: Day { after.is_own_plot(plot, on) == before.is_own_plot(plot, on) }
  }

  if person == deed.to {
    prove every on: Day {
      after.has_kept(person, on, day) == before.has_kept(person, on, day)
    }
  } else {
    prove every on: Day {
      if came <= on { after.is_occupied(on) == before.is_occupied(on) }
    }

    prove every on: Day {
      after.had_gone(person, on, day) == before.had_gone(person, on, day)
    }

    prove after.is_succeeded(person, day) == before.is_succeeded(person, day)

    // This is why the deed's giver, though now in the chain, doesn't hold the part.
    prove before.had_gone(deed.from, came, day) and before.is_succeeded(deed.from, day)
    if person != deed.from {
      prove every on: Day {
        after.has_kept(person, on, day) == before.has_kept(person, on, day)
          and after.chain.includes(person, on) == before.chain.includes(person, on)
      }
    }
  }
}

proof fn deed_changes_no_scene(
  before: Holding,
  after: Holding,
  deed: Transfer,
  came: Day,
  day: Day,
) {
  require adds_deed(before, deed, after), predates_arrival(deed.from, came, before), came <= day

  claim after.is_occupied(day) == before.is_occupied(day)
  claim after.is_contested(day) == before.is_contested(day)
  claim after.is_disputed(day) == before.is_disputed(day)
  claim after.is_handed_away(day) == before.is_handed_away(day)
  claim after.is_left(:forced, day) == before.is_left(:forced, day)
  claim after.is_left(:voluntary, day) == before.is_left(:voluntary, day)
  claim after.has_own_record(day) == before.has_own_record(day)

  prove every name: Name {
    after.is_own_plot(name, day) == before.is_own_plot(name, day)
      and after.is_away(name, day) == before.is_away(name, day)
      and after.is_away_from_part(name, day) == before.is_away_from_part(name, day)
  }

  prove every person: Name {
    person == deed.from or after.chain.includes(person, day) == before.chain.includes(person, day)
  }

  prove every each in before.dossier.transfers { after.dossier.transfers.has(each) }
  prove every each in after.dossier.transfers { each == deed or before.dossier.transfers.has(each) }
  prove every person: Name {
    after.is_holder(person, day) == before.is_holder(person, day)
  } by {
    deed_changes_no_holder(before, after, deed, came, day, person)
  }
}

proof fn deed_changes_no_allowance(
  before: Holding,
  after: Holding,
  deed: Transfer,
  came: Day,
  day: Day,
) {
  require adds_deed(before, deed, after), predates_arrival(deed.from, came, before), came <= day
  decreases day.number - came.number

  claim day == came or after.days_away_before(day) == before.days_away_before(day)

  if day > came {
    eve = Day { number: day.number - 1 }
    deed_changes_no_scene(before, after, deed, came, eve)
    deed_changes_no_allowance(before, after, deed, came, eve)
  }
}
