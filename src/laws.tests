// Laws that every report has to obey, most of them about what a change to its case may do. They
// don't define how a day is judged, so they can catch a misreading that the code, the claims and
// the model all share.
import random
import ./calendar { Day }
import ./count { Effect }
import ./land_model { is_merged_later, standing_on }
import ./possession { PartReport, assess }
import ./random_case { random_case, random_case_with_returns }
import ./records { Absence, AbsenceKind, CaseFile, Name, Testimony, Transfer }
import ./timeline { Stretch }

// One part of one claim, as it was reported. Only records are changed, so it keeps its place.
type Reported { file: read CaseFile, claim_at: Int, part_at: Int, part: read PartReport }

fn Reported.claimant(self) -> Name { @file.claims[@claim_at].claimant }

fn Reported.again(self, changed: CaseFile) -> PartReport {
  assess(changed).claims[@claim_at].parts[@part_at]
}

// Several records have to meet before a law can break, so this takes many cases.
fn for_each_part(check: fn(Reported)) {
  for seed in 0..3000 {
    file = if seed % 2 == 0 { random_case(u64(seed)) } else { random_case_with_returns(u64(seed)) }
    for claim_at, assessed in assess(file).claims {
      for part_at, part in assessed.parts { check(Reported { file, claim_at, part_at, part }) }
    }
  }
}

fn testimony(id: Name, holder: Name, plot: Name, from: Day, to: Day) -> Testimony {
  Testimony { id, witness: "W", given: to, holder, plot, from, to }
}

fn count_of(part: PartReport) -> (Int, Day?, Day?) {
  last_restart = part.history.last_where(stretch => stretch.effect == :restarts)?.span.to
  (part.counted_days, part.met_on(), last_restart)
}

test "testimony means the same when it's written as several shorter records" {
  set_time_limit(120s)
  for_each_part(reported => {
    var cut = CaseFile { ..reported.file, testimony: [] }
    for whole in reported.file.testimony {
      for number in whole.from.number..=whole.to.number by 40 {
        from = Day { number }
        cut.testimony.push(Testimony {
          ..whole,
          id: "{whole.id} {from}",
          from,
          to: min(from.plus(39), whole.to),
        })
      }
    }

    expect count_of(reported.again(cut)) == count_of(reported.part)
  })
}

test "placing the claimant on a merged plot before its merger does nothing to a part's count" {
  set_time_limit(120s)
  for_each_part(reported => {
    var lent = copy reported.file
    for merger in reported.file.mergers {
      lent.testimony.push(
        testimony(
          "before {merger.id}",
          reported.claimant(),
          merger.into,
          lent.rules[0].from,
          merger.date.plus(-1),
        )
      )
    }

    expect count_of(reported.again(lent)) == count_of(reported.part)
  })
}

// Returns everyone who could be left with the land after this transfer, if those that could follow
// it are taken in any order that their dates allow.
fn last_owners(transfer: Transfer, transfers: [Transfer]) -> List<Name> {
  rest = transfers.filter(each => each != transfer and each.date >= transfer.date)
  onward = rest.filter(each => each.from == transfer.to)
  if onward.is_empty() { [transfer.to] } else { onward.flat_map(each => last_owners(each, rest)) }
}

test "a part is flagged if its transfers could have left it with anyone else" {
  set_time_limit(120s)
  for_each_part(reported => {
    if not reported.part.conflicts.is_empty() { return }
    transfers = reported.file.transfers.filter(each => reported.part.route.has(each.plot))
    for transfer in transfers {
      expect Set.of(last_owners(transfer, transfers)) == Set.of([reported.claimant()])
    }
  })
}

test "a short part's date is the one that a later hearing finds, if the claimant stays" {
  set_time_limit(120s)
  for_each_part(reported => {
    :short(short) = reported.part.outcome else return
    as_of = reported.file.as_of

    // That is longer than any random period and interruption together.
    var later = CaseFile { ..reported.file, as_of: as_of.plus(10_000) }
    later.testimony.push(
      testimony("stayed", reported.claimant(), reported.part.route[0], as_of.plus(1), later.as_of)
    )
    expect short.on_course_for == reported.again(later).met_on()
  })
}

// The gap has to close, and its days have to do what the outcome supposed that they would.
fn Reported.check_settled(self, gap: Stretch, supplied: CaseFile) {
  for stretch in @again(supplied).history {
    if stretch.span.to < gap.span.from or gap.span.to < stretch.span.from { continue }
    expect stretch.doubt is none
    expect stretch.effect == gap.effect
  }
}

test "a gap that asks for testimony is settled by a witness for the claimant" {
  set_time_limit(120s)
  for_each_part(reported => {
    for gap in reported.part.history.filter(stretch => stretch.doubt == :no_testimony) {
      var supplied = copy reported.file
      supplied.testimony.push(
        testimony(
          "asked for",
          reported.claimant(),
          reported.part.route[0],
          gap.span.from,
          gap.span.to,
        )
      )
      reported.check_settled(gap, supplied)
    }
  })
}

test "testimony from the day that's called enough meets the period, and from a day later doesn't" {
  set_time_limit(120s)
  for_each_part(reported => {
    :needs_evidence(needed) = reported.part.outcome else return
    gaps = needed.gaps.filter(gap => gap.span.to >= needed.enough_from)
    if gaps.any(gap => gap.doubt != :no_testimony) { return }
    expect reported.witnessed_from(needed.enough_from, gaps).met_on() is not none
    expect reported.witnessed_from(needed.enough_from.plus(1), gaps).met_on() is none
  })
}

fn Reported.witnessed_from(self, first: Day, gaps: [Stretch]) -> PartReport {
  var supplied = copy @file
  for gap in gaps.filter(each => each.span.to >= first) {
    from = max(gap.span.from, first)
    supplied.testimony.push(
      testimony("from {from}", @claimant(), @part.route[0], from, gap.span.to)
    )
  }

  @again(supplied)
}

test "a gap that asks for a transfer is settled by one from each occupant" {
  set_time_limit(120s)
  for_each_part(reported => {
    route = reported.part.route
    plot = route[route.size - 1]
    for gap in reported.part.history.filter(stretch => stretch.doubt == :other_occupant) {
      // Before a merger, the occupant may also need a record for this part by itself.
      if is_merged_later(reported.file, route, plot, gap.span.from) { continue }
      var supplied = copy reported.file

      // An occupant may have transferred it to someone else, who then has to pass it on too.
      occupants =
        gap.reasons.filter(reason => reason.kind == :other_occupation).map(reason => reason.person)
      buyers = reported.part.conflicts
        .filter(each => each.kind == :transfer_elsewhere)
        .map(each => each.person)
      for from in Set.of(occupants + buyers) {
        supplied.transfers.push(Transfer {
          id: "from {from}",
          date: supplied.as_of,
          kind: :sale,
          plot,
          from,
          to: reported.claimant(),
        })
      }

      reported.check_settled(gap, supplied)
    }
  })
}

test "a gap cites each absence in the chain, unless someone in the chain was there" {
  set_time_limit(120s)
  for_each_part(reported => {
    part = reported.part
    for gap in part.history.filter(
      stretch => stretch.doubt is not none and stretch.doubt != :contested
    ) {
      for absence in reported.file.absences.filter(each => part.route.has(each.plot)) {
        day = max(gap.span.from, absence.from)
        is_in_chain = absence.holder == reported.claimant()
          or part.transfers.any(link => link.from == absence.holder and day <= link.date)
        if is_in_chain and gap.span.has(day) and absence.span().has(day) {
          expect gap.reasons.any(reason => reason.record == absence.id)
        }
      }
    }
  })
}

test "who the witnesses are changes nothing in a report but the cautions about them" {
  set_time_limit(120s)
  for seed in 0..1000 {
    var file = random_case(u64(seed))
    var report = assess(file)
    for edit assessed in report.claims {
      for edit part in assessed.parts { part.cautions.retain(each => each.kind != :own_witness) }
    }

    for edit each in file.testimony { each.witness = "a neighbor" }
    expect assess(file) == report
  }
}

test "a part warns of the claimant's own word just if a counted day is lost without it" {
  set_time_limit(120s)
  for_each_part(reported => {
    var struck = copy reported.file
    struck.testimony.retain(each => each.witness != reported.claimant())
    expect reported.part.cautions.any(each => each.kind == :own_witness)
      == not counted_days(reported.again(struck)).has_all(counted_days(reported.part))
  })
}

// Returns the number of each day that the history shows as counted, even before a restart.
fn counted_days(part: PartReport) -> Set<Int> {
  var days = Set<Int>()
  for stretch in part.history.filter(each => each.effect == :counts and each.doubt is none) {
    for number in stretch.span.from.number..=stretch.span.to.number { days.add(number) }
  }

  days
}

test "a late transfer from someone who left before the claimant came never breaks her own count" {
  set_time_limit(120s)
  var rng = random.new(0), with_absence = 0
  for_each_part(reported => {
    arrival = reported.part.history.first_where(
      each => each.reasons.any(
        cited => (cited.kind, cited.person) == (:occupation, reported.claimant())
      )
    ) else return
    came = arrival.span.from
    var file = reported.with_elder(came, edit rng)
    before = reported.again(file)

    // Any transfer that reaches her after she has sold the land makes her its holder again.
    date = came.plus(rng.below(file.as_of.number - came.number + 1))
    if reported.has_sold(came, date) { return }

    plot = standing_on(file, date).first_where(each => reported.part.route.has(each))
      else panic("a part is always in some plot")
    file.transfers.push(Transfer {
      id: "deed",
      date,
      kind: :inheritance,
      plot,
      from: "Elder",
      to: reported.claimant(),
    })

    after = reported.again(file)
    expect rulings_from(came, after) == rulings_from(came, before)
    if before.met_on() is some(met_on) { expect after.met_on() is some(day) and day <= met_on }
    if after.history.any(
      each => came < each.span.from < date
        and each.reasons.any(cited => cited.kind == :forced_absence)
    ) {
      with_absence += 1
    }
  })

  expect with_absence >= 100
}

// Says whether the claimant transferred the part on one of these days, and hadn't got it back on a
// later one.
fn Reported.has_sold(self, from: Day, to: Day) -> Bool {
  links = @part.transfers.filter(link => from <= link.date <= to)
  sale = links.last_where(link => link.from == @claimant()) else return false
  not links.any(link => link.to == @claimant() and link.date > sale.date)
}

// Adds an occupant who had gone before that day, and who may be on record as away ever since.
fn Reported.with_elder(self, gone_by: Day, edit rng: random.Rng) -> CaseFile {
  var file = copy @file
  (plot, left) = (@part.route[0], gone_by.plus(-1 - 30 * rng.below(2)))
  file.people.push("Elder")
  file.testimony.push(testimony("elder", "Elder", plot, file.rules[0].from, left))
  if AbsenceKind.all.get(rng.below(4)) is some(kind) {
    file.absences.push(Absence { id: "gone", kind, holder: "Elder", plot, from: left.plus(1) })
  }

  file
}

// Returns the effect of each day from that one onward, and whether it's a gap.
fn rulings_from(first: Day, part: PartReport) -> List<(Effect, Bool)> {
  part.history.filter(each => first <= each.span.to).flat_map(each => {
    days = each.span.to.number - max(each.span.from, first).number + 1
    List.filled(days, (each.effect, each.doubt is not none))
  })
}
