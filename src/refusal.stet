// Why a case file can't be assessed. Each of these would otherwise have to be guessed around, and
// the guess could hide a record that counts against a claim.
import ./calendar { Day }
import ./records { Name }

// `record` is the id of the record at fault, or the name of a list in the file.
pub data Refusal { record: Text, problem: Problem }

pub type Problem =
  | repeated(Name)
  | unknown_person(Name)
  | unknown_plot(Name)
  | rule_out_of_order
  | no_rule_on(Day)
  | after_as_of(Day)
  | plot_not_standing(Name, Day)
  | not_an_earlier_plot(Name)
  | ground_left_out(Text)
  | too_many_parts

Refusal is Shown {
  fn text(self) -> Text { "{@record}: {explain(@problem)}" }
}

fn explain(problem: Problem) -> Text {
  match problem {
    :repeated(name) => "{name} is used twice"
    :unknown_person(name) => "{name} isn't listed in people"
    :unknown_plot(plot) => "there is no plot {plot}"
    :rule_out_of_order => "a rule has to begin later than the one before it"
    :no_rule_on(day) => "no rule was in force on {day}"
    :after_as_of(day) => "{day} is later than as_of"
    :plot_not_standing(plot, day) => "there was no plot {plot} on {day}"
    :not_an_earlier_plot(plot) => "none of the divided ground was ever in plot {plot}"
    :ground_left_out(route) => "no new plot takes the ground of {route}"
    :too_many_parts => "this makes too many parts; use within to say where each new plot lies"
  }
}
