import ./helpers { Draft, complaint, day, draft, marsh, refusal_of }
import ./land_model
import ./random_case { random_land }

fn all_parts(file: CaseFile) -> List<Part> { Land.trace(file, file.plots).parts() }

fn routes(case: Draft) -> List<Text> {
  all_parts(case.file).map(part => part.plots().join(" ")).sorted()
}

fn merged_and_divided() -> Draft {
  draft().merged("A", "B", "M", "2000-01-01").divided("M", "X", "Y", "2010-01-01")
}

test "each piece of a divided plot is a part" {
  expect routes(draft().divided("A", "X", "Y", "2000-01-01")) == ["A X", "A Y", "B"]
}

test "a merged plot keeps its parts apart, even if they were once one plot" {
  expect routes(draft().merged("A", "B", "M", "2000-01-01")) == ["A M", "B M"]
  rejoined = draft().divided("A", "X", "Y", "2000-01-01").merged("X", "Y", "M", "2010-01-01")
  expect routes(rejoined) == ["A X M", "A Y M", "B"]
}

test "a piece of a merged plot holds some of every part, unless the division says otherwise" {
  var case = merged_and_divided()
  expect routes(case) == ["A M X", "A M Y", "B M X", "B M Y"]
  case.file.divisions[0].into[0].within = ["A"]
  expect routes(case) == ["A M X", "A M Y", "B M Y"]
}

test "a division can't lose ground, or take it from elsewhere" {
  var case = merged_and_divided()
  for edit piece in case.file.divisions[0].into { piece.within = ["A"] }
  expect complaint(case) == "V1: no new plot takes the ground of B > M"
  case.file.divisions[0].into[1].within = ["B", "Z"]
  expect complaint(case) == "V1: none of the divided ground was ever in plot Z"
}

test "a division's pieces are checked in order, each for its within and then for its name" {
  var case = merged_and_divided()
  case.file.divisions[0].into = [
    Piece { plot: "B", within: ["A"] },
    Piece { plot: "Y", within: ["A"] },
  ]
  expect complaint(case) == "V1: B is used twice"
  case.file.divisions[0].into[1].within = ["Z"]
  expect complaint(case) == "V1: B is used twice"
  case.file.divisions[0].into[0].within = ["Z"]
  expect complaint(case) == "V1: none of the divided ground was ever in plot Z"
}

test "one day's changes can be listed in any order" {
  case = draft()
    .divided("X", "P", "Q", "2000-01-01")
    .divided("M", "X", "Y", "2000-01-01")
    .merged("A", "B", "M", "2000-01-01")
  expect routes(case) == ["A M X P", "A M X Q", "A M Y", "B M X P", "B M X Q", "B M Y"]
}

test "only a standing plot can be divided or merged" {
  early = draft().merged("A", "B", "M", "2000-01-01").divided("M", "X", "Y", "1999-12-31")
  expect complaint(early) == "V1: there was no plot M on 1999-12-31"
  twice = draft().divided("A", "X", "Y", "2000-01-01").merged("A", "B", "M", "2000-01-01")
  expect complaint(twice) == "M1: there was no plot A on 2000-01-01"
  with_itself = draft().merged("A", "A", "M", "2000-01-01")
  expect complaint(with_itself) == "M1: there was no plot A on 2000-01-01"
  circle = draft().merged("A", "X", "M", "2000-01-01").divided("M", "X", "Y", "2000-01-01")
  expect complaint(circle) == "V1: there was no plot M on 2000-01-01"
}

test "a misspelled plot is named, and not one that is only waiting to be formed" {
  case = draft().merged("A", "b", "M", "2000-01-01").divided("M", "X", "Y", "2000-01-01")
  expect complaint(case) == "M1: there was no plot b on 2000-01-01"
  with_both = draft().merged("M", "c", "N", "2000-01-01").merged("A", "b", "M", "2000-01-01")
  expect complaint(with_both) == "M1: there was no plot c on 2000-01-01"
}

test "a change that waits for a plot's second use, or for a circle, isn't named" {
  case = draft().divided("Y", "P", "Q", "2000-01-01")
  twice = case.divided("A", "V", "W", "2000-01-01").merged("A", "B", "Y", "2000-01-01")
  expect complaint(twice) == "M1: there was no plot A on 2000-01-01"
  circle = case.merged("A", "X", "M", "2000-01-01").divided("M", "X", "Y", "2000-01-01")
  expect complaint(circle) == "V2: there was no plot M on 2000-01-01"
  expect complaint(case.merged("A", "Y", "Y", "2000-01-01"))
    == "M1: there was no plot Y on 2000-01-01"
}

test "a plot's name is never used again" {
  expect complaint(draft().divided("A", "A", "X", "2000-01-01")) == "V1: A is used twice"
  expect complaint(draft().divided("A", "X", "X", "2000-01-01")) == "V1: X is used twice"
  expect complaint(draft().merged("A", "B", "A", "2000-01-01")) == "M1: A is used twice"
}

test "a witness speaks for a merged plot's parts only from the merger on" {
  parts = all_parts(merged_and_divided().file)
  part = parts.first_where(each => each.plots() == ["B", "M", "X"]) else panic("it's a part")
  plot = each("M", "X")
  expect part.is_spoken_for(plot, day("2000-01-01"))
  expect not part.is_spoken_for(plot, day("1999-12-31"))
  expect part.is_spoken_for("B", day("1950-01-01")) and part.is_spoken_for("B", day("2020-01-01"))
  expect not part.is_spoken_for(each("A", "Y"), day("2020-01-01"))
}

fn check_land(file: CaseFile) {
  parts = all_parts(file)
  expect parts.map(part => part.plots()).sorted() == land_model.routes(file)
  for stage in parts.flat_map(part => part.route) {
    expect stage.merged_on == file.mergers.first_where(merger => merger.into == stage.plot)?.date
  }
}

test "land of any shape is cut into the model's parts" (seed: u64) { check_land(random_land(seed)) }

test "so are fixed shapes, which include ground that is rejoined, or merged twice on one day" {
  var is_rejoined = false, is_merged_twice = false
  for seed in 0..500 {
    file = random_land(u64(seed))
    check_land(file)
    ends = land_model.routes(file).map(route => (route[0], route[route.size - 1]))
    if Set.of(ends).size < ends.size { is_rejoined = true }
    for part in all_parts(file) {
      dates = part.route.filter_map(stage => stage.merged_on)
      if Set.of(dates).size < dates.size { is_merged_twice = true }
    }
  }

  expect is_rejoined and is_merged_twice
}

test "a plot that's claimed alone has the same parts, in the same order, as when all of them are" {
  for seed in 0..300 {
    file = random_land(u64(seed))
    parts = all_parts(file)
    for plot in land_model.plot_names(file) {
      expect Land.trace(file, [plot]).parts().filter(part => part.lies_in(plot))
        == parts.filter(part => part.lies_in(plot))
    }
  }
}

test "no route is made for a neighbour's ground" {
  case = draft().divided("A", "X", "Y", "2000-01-01").merged("X", "B", "M", "2010-01-01")
  expect Land.trace(case.file, ["X"]).parts().map(part => part.plots().join(" ")) == ["A X M"]
}

test "the ground may fall into 100,000 parts plus one for each plot name, and no more" {
  expect all_parts(marsh(27, 35, 106).file).size == 100_000 + 27 + 35 + 106 + 2

  // This has 100,188 parts, and 187 names.
  expect complaint(marsh(18, 46, 121))
    == "V2: this makes too many parts; use within to say where each new plot lies"
}

test "a division is refused before its parts are made, however many there would be" {
  expect complaint(marsh(50_000, 50_000, 2)).starts_with("V1: this makes too many parts")
}

test "within brings a marsh under the limit" {
  var case = marsh(150, 150, 150)
  for at in 0..150 {
    case.file.divisions[0].into[at].within = [case.file.plots[at]]
  }

  expect all_parts(case.file).size == 150 * 150
}

test "land of any shape fits a limit of just the model's parts, and the first to pass one is named" {
  for seed in 0..500 {
    file = random_land(u64(seed))
    names = land_model.plot_names(file).size
    needed = land_model.routes(file).size
    expect Land.trace(file, [], extra_parts: needed - names) succeeds
    for limit in file.plots.size..needed {
      _ = Land.trace(file, [], extra_parts: limit - names) catch refusal {
        named = file.divisions.first_where(each => each.id == refusal.record)
          else panic("a division is named")
        expect refusal.problem == :too_many_parts
        expect parts_on(file, named.date.plus(-1)) <= limit < parts_on(file, named.date)
        continue
      }

      panic("more parts were allowed than the limit")
    }
  }
}

fn parts_on(file: CaseFile, date: Day) -> Int {
  land_model.routes(CaseFile { ..file, as_of: date }).size
}

// Calls `check` with the id of each change in some sound land, and the plots that it forms. In half
// of the files every change is on one day, so that many of them wait for others.
fn for_each_change(check: fn(CaseFile, Name, List<Name>)) {
  for seed in 0..300 {
    var file = random_land(u64(seed))
    if seed % 2 == 0 {
      for edit each in file.divisions { each.date = file.as_of }
      for edit each in file.mergers { each.date = file.as_of }
    }

    for each in file.divisions { check(file, each.id, each.into.map(piece => piece.plot)) }
    for each in file.mergers { check(file, each.id, [each.into]) }
  }
}

// Returns the refusal if that change names this plot in place of one of its own.
fn refusal_if_naming(take file: CaseFile, id: Name, plot: Name) -> Refusal {
  for edit each in file.divisions {
    if each.id == id { each.plot = plot }
  }

  for edit each in file.mergers {
    if each.id == id { each.plots[1] = plot }
  }

  refusal_of(file) else panic("the mistake was accepted")
}

test "a plot that's misspelled in any one change is refused in that change's name" {
  for_each_change((file, id, _) => {
    refusal = refusal_if_naming(file, id, "marhs")
    expect refusal.record == id and refusal.problem is :plot_not_standing("marhs", _)
  })
}

test "if a change names a plot that comes from its own, a change in that circle is refused" {
  for_each_change((file, id, formed) => {
    // A change waits for its plots, whichever ground `within` gives them.
    var unnarrowed = copy file
    for edit division in unnarrowed.divisions {
      for edit piece in division.into { piece.within.clear() }
    }

    onward = land_model.routes(unnarrowed)
      .filter_map(route => route.find_where(plot => formed.has(plot)).map(at => copy route[at..]))
    last = onward[0][onward[0].size - 1]
    circle = onward.filter(route => route.has(last)).flat_map(route => route)
    refusal = refusal_if_naming(file, id, last)
    expect refusal.problem is :plot_not_standing(plot, _) and circle.has(plot)
  })
}
