import random
import ./helpers { refusal_of }
import ./land_model { plot_names, routes_to }
import ./random_case { random_land }
import ./records { CaseFile }
import ./refusal { Problem }

// Returns what the slow model finds wrong with the division's `within`.
fn mistake_in(division: Division, file: CaseFile) -> Problem? {
  routes = routes_to(file, division.plot)
  named = division.into.flat_map(piece => piece.within)
  if named.first_where(plot => not routes.any(route => route.has(plot))) is some(plot) {
    return :not_an_earlier_plot(plot)
  }

  if division.into.any(piece => piece.within.is_empty()) { return none }
  lost = try routes.first_where(route => not route.any(plot => named.has(plot)))
  :ground_left_out(lost.join(" > "))
}

test "one more division of any land, within any plots, is refused just as the model says" {
  var accepted = 0, strangers = 0, lost = 0
  for seed in 0..1500 {
    var file = random_land(u64(seed)), rng = random.new(u64(seed))
    plot = land_model.standing_on(file, file.as_of).max_by(each => routes_to(file, each).size)
      else panic("some plot stands")
    names = if rng.chance(0.3) {
      plot_names(file) + ["piece0"]
    } else {
      routes_to(file, plot).flat_map(route => route)
    }

    var into = List<Piece>()
    for n in 0..2 {
      into.push(Piece { plot: "piece{n}", within: [names[rng.below(names.size)]] })
    }

    division = Division { id: "last", date: file.as_of, plot, into }
    expected = mistake_in(division, file)
    file.divisions.push(division)
    expect refusal_of(file)?.problem == expected
    match expected {
      none => accepted += 1
      some(:ground_left_out(_)) => lost += 1
      else => strangers += 1
    }
  }

  expect min(accepted, min(strangers, lost)) >= 100
}
