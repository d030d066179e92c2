// Why a case file can't be assessed. Each of these would otherwise have to be guessed around, and
// the guess could hide a record that counts against a claim.
import ./calendar { Day }
import ./records { Name }

// `record` is the id of the record at fault, or the name of a list in the file.
pub data Refusal { record: Text, problem: Problem }

pub type Problem =
  | repeated(Name)
  | unknown_person(Name)
  | unknown_plot(Name)
  | rule_out_of_order
  | no_rule_on(Day)
  | after_as_of(Day)
  | plot_not_standing(Name, Day)
  | not_an_earlier_plot(Name)
  | ground_left_out(Text)
  | too_many_parts
  | unknown_record(Name)
  | closed_to_findings(Name)
  | permission_without_testimony(Name)
  | days_without_testimony(Name)
  | granted_by_occupant(Name)
  | days_outside_testimony(Name)
  | days_run_backward
  | dated_before_record(Name)
  | appeal_not_later(Name)
  | both_stand(finding: Name, record: Name)

Refusal is Shown {
  fn text(self) -> Text { "{@record}: {explain(@problem)}" }
}

fn explain(problem: Problem) -> Text {
  match problem {
    :repeated(name) => "{name} is used twice"
    :unknown_person(name) => "{name} isn't listed in people"
    :unknown_plot(plot) => "there is no plot {plot}"
    :rule_out_of_order => "a rule has to begin later than the one before it"
    :no_rule_on(day) => "no rule was in force on {day}"
    :after_as_of(day) => "{day} is later than as_of"
    :plot_not_standing(plot, day) => "there was no plot {plot} on {day}"
    :not_an_earlier_plot(plot) => "none of the divided ground was ever in plot {plot}"
    :ground_left_out(route) => "no new plot takes the ground of {route}"
    :too_many_parts => "this makes too many parts; use within to say where each new plot lies"
    :unknown_record(id) => "there is no record {id}"
    :closed_to_findings(id) => "{id} isn't a testimony, transfer, absence, dispute or finding"
    :permission_without_testimony(id) => "a permission has to name a testimony, and {id} isn't one"
    :days_without_testimony(id) => "from and to only apply to a testimony, and {id} isn't one"
    :granted_by_occupant(name) => "{name} is the occupant, and so can't have granted the permission"
    :days_outside_testimony(id) => "its days go outside those of {id}"
    :days_run_backward => "its days can't end before they begin"
    :dated_before_record(id) => "it is dated before {id}"
    :appeal_not_later(id) => "an appeal has to be dated later than {id}"
    :both_stand(other, id) => "it overlaps {other}, another standing finding about {id}"
  }
}
