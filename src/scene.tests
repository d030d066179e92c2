import ./helpers { Draft, day, draft }
import ./records { AbsenceKind, Interruption }
import ./timeline { lay_out }

// Looks at one day of Keza's claim.
fn scene_on(date: Str, case: Draft, route: Str = "A") -> Scene {
  (dossier, chain) = case.traced_to_keza(route)
  earlier = lay_out(dossier, chain, case.file.rules, day(date).plus(-1))
  var succession = Succession(dossier, chain)
  for stretch in earlier.filter(each => each.reasons.any(cited => cited.kind == :occupation)) {
    succession.note_occupied(stretch.span.to)
  }

  Scene.observe(succession, day(date))
}

fn ruling(date: Str, case: Draft, route: Str = "A") -> (Effect, Doubt?) {
  scene = scene_on(date, case, route)
  (scene.effect(case.file.rules[0], false), scene.doubt())
}

fn settled() -> Draft { draft().occupied("Keza", "A", "1980-01-01") }

test "a day is in doubt unless there's testimony for it" {
  expect ruling("1980-01-01", settled()) == (:counts, none)
  expect ruling("1979-12-31", settled()) == (:counts, :no_testimony)
}

test "someone else's day counts only through a transfer" {
  case = draft().occupied("Mugabo", "A", "1980-01-01")
  expect ruling("1990-01-01", case) == (:counts, :other_occupant)
  sold = case.sold("Mugabo", "Keza", "A", "1990-01-01")
  expect ruling("1990-01-01", sold) == (:counts, none)
  expect ruling("1990-01-02", sold) == (:counts, :other_occupant)
}

test "testimony for two strangers contests a day, unless one was away" {
  case = settled().occupied("Gatete", "A", "1980-01-01")
  expect ruling("1990-01-01", case) == (:counts, :contested)
  expect ruling("1990-01-01", case.away("Gatete", "A", :forced, "1985-01-01", none))
    == (:counts, none)
  expect ruling("1990-01-01", case.away("Keza", "A", :forced, "1985-01-01", none))
    == (:counts, :other_occupant)
}

test "testimony about a merged plot says nothing for the days before the merger" {
  case = draft().merged("A", "B", "M", "2000-01-01").occupied("Keza", "M", "1980-01-01")
  expect ruling("1999-12-31", case, "B M") == (:counts, :merged_plot_only)
  expect ruling("2000-01-01", case, "B M") == (:counts, none)
}

fn merged() -> Draft {
  draft().merged("A", "B", "M", "2000-01-01").divided("M", "X", "Y", "2010-01-01")
}

test "an absence from a merged plot, or a piece of one, explains no day before the merger" {
  case = merged()
    .occupied("Keza", "B", "1980-01-01", "1989-12-31")
    .away("Keza", each("M", "X"), each(AbsenceKind.all), "1989-01-01", none)
  expect ruling("1989-12-31", case, "B M X") == (:pauses, none)
  expect ruling(each("1990-01-01", "1999-12-31"), case, "B M X") == (:pauses, :merged_plot_only)
  expect ruling("2000-01-01", case, "B M X") == (:pauses, none)
}

test "nor does it set aside an outsider's testimony for such a day" {
  case = merged()
    .occupied("Keza", "B", "1980-01-01")
    .occupied("Gatete", "B", "1980-01-01")
    .away("Gatete", "M", :voluntary, "1985-01-01", none)
  expect ruling("1999-12-31", case, "B M X") == (:counts, :contested)
  expect ruling("2000-01-01", case, "B M X") == (:counts, none)
}

test "but it can still restart the count" {
  case = merged().occupied("Keza", "B", "1980-01-01").away("Keza", "M", :forced, "1990-01-01", none)
  rule = Rule { ..case.file.rules[0], forced_absence: :restart }
  expect scene_on("1990-01-01", case, "B M X").effect(rule, false) == :restarts
}

test "the rule says what each event does, and a restart outweighs a pause" (
  dispute: Interruption,
  forced_absence: Interruption,
  voluntary_absence: Interruption,
) {
  rule = Rule { ..draft().file.rules[0], dispute, forced_absence, voluntary_absence }
  disputed = settled().disputed("Gatete", "A", "1990-01-01", none)
  forced = settled().away("Keza", "A", :forced, "1990-01-01", none)
  voluntary = settled().away("Keza", "A", :voluntary, "1990-01-01", none)
  both = disputed.away("Keza", "A", :forced, "1990-01-01", none)
  (case, restarts) = each(
    (disputed, dispute == :restart),
    (forced, forced_absence == :restart),
    (voluntary, voluntary_absence == :restart),
    (both, dispute == :restart or forced_absence == :restart),
  )
  expect scene_on("1990-01-01", case).effect(rule, false)
    == if restarts { :restarts } else { :pauses }
  expect scene_on("1989-12-31", case).effect(rule, false) == :counts
}

test "a sale to an outsider restarts the count" {
  expect ruling("1990-01-01", settled().sold("Keza", "Gatete", "A", "1990-01-01")).0 == :restarts
}

test "an heir's absence neither pauses their parent's time nor explains a gap in it" {
  case = draft()
    .occupied("Mugabo", "A", "1970-01-01", "1984-12-31")
    .sold("Mugabo", "Keza", "A", "2000-01-01")
    .away("Keza", "A", :forced, "1980-01-01", none)
  expect ruling("1984-12-31", case) == (:counts, none)
  expect ruling("1985-01-01", case) == (:counts, :holder_unknown)
  expect ruling("2000-01-01", case) == (:pauses, none)
}

test "a seller's absence doesn't explain a gap in the time of a buyer who had already moved in" {
  case = draft()
    .occupied("Gatete", "A", "1960-01-01", "1969-12-31")
    .away("Gatete", "A", :forced, "1970-01-01", none)
    .occupied("Keza", "A", "1975-01-01", "1979-12-31")
    .sold("Gatete", "Keza", "A", "2005-01-01")
  expect ruling("1974-12-31", case) == (:pauses, none)
  expect ruling("1980-01-01", case) == (:counts, :holder_unknown)
}

test "someone who sold and later bought back isn't a holder in between" {
  case = draft()
    .occupied("Keza", "A", "1980-01-01", "1989-12-31")
    .sold("Keza", "Mugabo", "A", "1990-01-01")
    .away("Mugabo", "A", :forced, "1994-04-07", "1996-12-31")
    .sold("Mugabo", "Keza", "A", "2000-01-01")
  expect ruling("1995-01-01", case) == (:pauses, none)
}
