// Says what one day does to a claimant's count on one part, for the claims of the code that makes
// a Scene and a timeline. None of this runs, and it has to stay apart from the code that it judges.
import ./calendar { Day, first_day }
import ./chain { Chain }
import ./count { Effect }
import ./dossier { Dossier }
import ./occupation { Occupation }
import ./records { Absence, AbsenceKind, Name, Rule }

pub spec data Holding { dossier: Dossier, chain: Chain }

// This is none if the day is a gap.
pub spec fn Holding.effect_on(self, day: Day, rule: Rule) -> Effect? {
  opaque

  // No day is counted without testimony, and none that is clear of trouble goes uncounted.
  claim (result == :counts) == @qualifies(day)

  if @restarts(day, rule) { return :restarts }
  if @is_contested(day) { return none }
  if @is_occupied(day) {
    return if @is_disputed(day) { :pauses } else { :counts }
  }

  if (@is_left(:forced, day) or @is_left(:voluntary, day)) and @has_own_record(day) {
    :pauses
  } else {
    none
  }
}

// What a day in a gap is supposed to do, once that's settled for the claimant.
pub spec fn Holding.effect_once_settled(self, day: Day) -> Effect {
  is_left_empty = (@is_left(:forced, day) or @is_left(:voluntary, day)) and not @is_contested(day)
  if is_left_empty or @is_disputed(day) { :pauses } else { :counts }
}

pub spec fn Holding.qualifies(self, day: Day) -> Bool {
  @is_occupied(day) and not (@is_contested(day) or @is_disputed(day) or @is_handed_away(day))
}

pub spec fn Holding.restarts(self, day: Day, rule: Rule) -> Bool {
  is_overdue = rule.restart_after_days_away is some(limit) and @days_away_before(day) >= limit
  @is_handed_away(day)
    or (@is_disputed(day) and rule.dispute == :restart)
    or (@is_left(:forced, day) and rule.forced_absence == :restart)
    or (@is_left(:voluntary, day) and (rule.voluntary_absence == :restart or is_overdue))
}

// Says that there's testimony for the claimant or a predecessor, whose occupant no record has away.
pub spec fn Holding.is_occupied(self, day: Day) -> Bool {
  any each in @dossier.occupations { @rests_on(each, day) }
}

pub spec fn Holding.rests_on(self, testimony: Occupation, day: Day) -> Bool {
  @vouches(testimony, day) and not @is_away(testimony.occupant, day)
}

pub spec fn Holding.vouches(self, testimony: Occupation, day: Day) -> Bool {
  testimony.from <= day <= testimony.to
    and @chain.includes(testimony.holder, day)
    and @is_own_plot(testimony.plot, day)
}

// Says that the part has been in this plot, and didn't get there through a merger after that day.
pub spec fn Holding.is_own_plot(self, plot: Str, day: Day) -> Bool {
  route = @dossier.part.route
  any i in 0..route.size {
    route[i].plot == plot and every j in 0..=i { (route[j].merged_on else day) <= day }
  }
}

pub spec fn Holding.is_contested(self, day: Day) -> Bool {
  any each in @dossier.occupations {
    each.from <= day <= each.to
      and not @chain.includes(each.holder, day)
      and not @is_away_from_part(each.occupant, day)
  }
}

pub spec fn Holding.is_disputed(self, day: Day) -> Bool {
  any each in @dossier.disputes { each.from <= day <= (each.to else day) }
}

pub spec fn Holding.is_handed_away(self, day: Day) -> Bool {
  any each in @dossier.transfers {
    each.date == day and @chain.includes(each.from, day) and not @chain.includes(each.to, day)
  }
}

pub spec fn Holding.is_away(self, person: Str, day: Day) -> Bool {
  any each in @dossier.absences {
    each.holder == person and each.from <= day <= (each.to else day)
  }
}

pub spec fn Holding.is_away_from_part(self, person: Str, day: Day) -> Bool {
  any each in @dossier.absences {
    each.holder == person
      and each.from <= day <= (each.to else day)
      and @is_own_plot(each.plot, day)
  }
}

pub spec fn Holding.is_left(self, kind: AbsenceKind, day: Day) -> Bool {
  any each in @dossier.absences { each.kind == kind and @interrupts(each, day) }
}

// Says that this is a holder's absence, that every holder was away, and that none of the chain was
// there.
pub spec fn Holding.interrupts(self, absence: Absence, day: Day) -> Bool {
  absence.from <= day <= (absence.to else day)
    and @is_holder(absence.holder, day)
    and @are_all_away(day)
    and not @is_occupied(day)
}

pub spec fn Holding.are_all_away(self, day: Day) -> Bool {
  every person: Name { @is_away(person, day) or not @is_holder(person, day) }
}

// Says that the day is accounted for without any record of a plot that was merged later.
pub spec fn Holding.has_own_record(self, day: Day) -> Bool {
  @has_own_testimony(day) or every person: Name {
    @is_away_from_part(person, day) or not @is_holder(person, day)
  }
}

pub spec fn Holding.has_own_testimony(self, day: Day) -> Bool {
  any each in @dossier.occupations {
    @vouches(each, day) and not @is_away_from_part(each.occupant, day)
  }
}

// Says that this member of the chain had occupied or received the part, and had neither passed it
// on nor been succeeded since.
pub spec fn Holding.is_holder(self, person: Str, day: Day) -> Bool {
  opaque

  @chain.includes(person, day)
    and not @is_succeeded(person, day)
    and (any each in @dossier.occupations {
      each.holder == person
        and @vouches(each, min(each.to, day))
        and @has_kept(person, min(each.to, day), day)
    } or any link in @chain.links { link.to == person and @has_kept(person, link.date, day) })
}

// Says that by that day, someone in the chain had been there after this predecessor had gone.
pub spec fn Holding.is_succeeded(self, person: Str, day: Day) -> Bool {
  opaque

  person != @chain.claimant and any there: Day {
    there <= day and @is_occupied(there) and @had_gone(person, there, day)
  }
}

// Says that `from` is after all of the person's testimony for this very part, and that they didn't
// receive it from then until `to`.
pub spec fn Holding.had_gone(self, person: Str, from: Day, to: Day) -> Bool {
  not any each in @dossier.occupations {
    each.holder == person and from <= each.to and @is_own_plot(each.plot, each.to)
  } and not any link in @chain.links { link.to == person and from <= link.date <= to }
}

// Says that `last` is the last day before this one on which anyone in the chain was there.
pub spec fn Holding.is_last_occupied(self, last: Day?, day: Day) -> Bool {
  (if last is some(there) { there < day and @is_occupied(there) }) and every other: Day {
    if other < day and @is_occupied(other) { last is some(there) and other <= there }
  }
}

pub spec fn Holding.has_kept(self, person: Str, from: Day, to: Day) -> Bool {
  from <= to and not any link in @chain.links { link.from == person and from <= link.date <= to }
}

// The days of voluntary absence since the last day that wasn't an absence.
pub spec fn Holding.days_away_before(self, day: Day) -> Int {
  decreases day.number - first_day.number
  claim result >= 0

  if day == first_day { return 0 }
  eve = Day { number: day.number - 1 }
  @days_away_after(eve, @days_away_before(eve))
}

pub spec fn Holding.days_away_after(self, day: Day, before: Int) -> Int {
  if @is_left(:voluntary, day) { before + 1 } else if @is_left(:forced, day) { before } else { 0 }
}
