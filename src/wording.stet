// Words a report for an officer to read.
import ./calendar { Span }
import ./cautions { Caution }
import ./conflicts { Conflict }
import ./docket { FindingReport }
import ./outcome { Outcome }
import ./possession { ClaimReport, PartReport, Report, Verdict }
import ./reasons { Reason }
import ./scene { Doubt }
import ./timeline { Stretch }

pub fn word_report(report: Report) -> Text {
  var text = "{report.claims.size.with_noun("claim", "claims")} as of {report.as_of}, for an officer's review\n"
  for each in report.claims { text.add(word_claim(each)) }
  text
}

fn word_claim(report: ClaimReport) -> Text {
  verdict = word_verdict(report.verdict)
  var text = "\nClaim {report.id} by {report.claimant} to plot {report.plot}: {verdict}\n"
  for at, part in report.parts {
    text.add("  Part {at + 1} of {report.parts.size}: {part.route.join(" > ")}\n")
    for line in part_lines(part) { text.add("    {line}\n") }
  }

  text
}

fn word_verdict(verdict: Verdict) -> Text {
  match verdict {
    :conflict => "CONFLICT"
    :short => "SHORT"
    :needs_evidence => "NEEDS EVIDENCE"
    :met(day) => "MET on {day}"
  }
}

fn part_lines(part: PartReport) -> List<Text> {
  var lines =
    part.conflicts.map(conflict => "Conflict: {word_conflict(conflict)} [{conflict.record}].")
  lines.append(part.cautions.map(caution => "Caution: {word_caution(caution)} [{caution.record}]."))
  lines.append(outcome_lines(part.outcome))
  if part.met_earlier_on is some(day) {
    lines.push("An earlier count had met the period on {day}, before a restart or a gap.")
  }

  lines.push("Days counted: {part.counted_days.with_commas()}")
  if not part.transfers.is_empty() { lines.push("Transfers:") }
  for link in part.transfers {
    lines.push("  {link.date}  {link.kind.name} from {link.from} to {link.to} [{link.id}]")
  }

  if not part.findings.is_empty() { lines.push("Findings:") }
  for each in part.findings { lines.push("  {word_finding(each)}") }

  lines.push("History:")
  for under_rule in part.history.chunks_by(stretch => stretch.rule) {
    period = under_rule[0].required_years.with_noun("year", "years")
    lines.push("  Under {under_rule[0].rule}, which requires {period}:")
    for stretch in under_rule { lines.push("    {word_stretch(stretch)}") }
  }

  lines
}

fn word_conflict(conflict: Conflict) -> Text {
  person = conflict.person
  match conflict.kind {
    :rival_claim => "{person} also claims this ground"
    :open_dispute => "the dispute raised by {person} is still open"
    :transfer_elsewhere => "it was transferred to {person}, and not on to the claimant"
    :circular_transfer => "one day's transfers go in a circle, and may have left it with {person}"
    :other_occupant => "there is testimony that {person} occupied it"
    :displaced_occupant => "{person} was forced to leave it"
  }
}

fn word_caution(caution: Caution) -> Text {
  match caution.kind {
    :left_before_transfer => "{caution.person} had left before transferring it"
    :own_witness => "some counted days rest only on {caution.person}'s own word"
  }
}

fn word_finding(report: FindingReport) -> Text {
  finding = report.finding.value
  decided = if finding.granted_by is some(grantor) {
    "found {finding.record} to be by {grantor}'s permission"
  } else {
    "set aside {finding.record}"
  }

  days = if (finding.from, finding.to) is (some(from), some(to)) { ", {from} to {to}" } else { "" }
  standing = if report.stands { "" } else { ", overturned" }
  "{finding.date}  {finding.officer} {decided}{days} [{finding.id}]{standing}"
}

fn outcome_lines(outcome: Outcome) -> List<Text> {
  var lines = List<Text>()
  match outcome {
    :met(met) => lines.push("The period was met on {met.on}, counting from {met.since}.")
    :needs_evidence(needed) => {
      lines.push("The period could be met on {needed.could_be_met_on}, given evidence for:")
      for gap in needed.gaps {
        doubt = gap.doubt else panic("a gap is a stretch that's in doubt")
        lines.push("  {word_span(gap.span)}  {evidence_wanted(doubt)}")
      }

      if needed.enough_from > needed.gaps[0].span.from {
        lines.push("Evidence from {needed.enough_from} onward would be enough.")
      }
    }
    :short(short) => {
      lines.push("The period is not met.")
      if short.on_course_for is some(day) {
        lines.push("If occupation goes on unbroken, it will be met on {day}.")
      }

      if short.evidence_before is some(day) {
        lines.push("Evidence of occupation before {day} could add to the count.")
      }
    }
  }

  lines
}

table evidence_wanted(doubt: Doubt) -> Str {
  :no_testimony     => "testimony of occupation, or a record of absence"
  :caretaker_away   => "whether the grantor was there or away"
  :holder_unknown   => "who held it during the absence on file, and whether they were there or away"
  :merged_plot_only => "testimony or a record of absence for this part by itself, before the merger"
  :other_occupant   => "a recorded transfer from the other occupant"
  :contested        => "which of the occupants held it"
}

fn word_stretch(stretch: Stretch) -> Text {
  ruling = match (stretch.doubt, stretch.effect) {
    (some(_), _) => "gap"
    (none, :counts) => "counts"
    (none, :pauses) => "pause"
    (none, :restarts) => "restart"
  }

  var reasons = stretch.reasons.map(reason => "{word_reason(reason)} [{reason.record}]")
  if stretch.doubt == :no_testimony { reasons.insert(0, "no testimony") }
  days = stretch.span.days().with_commas().pad_start(6)
  "{word_span(stretch.span)} {days} d  {ruling.pad_end(7)}  {reasons.join("; ")}"
}

fn word_reason(reason: Reason) -> Text {
  person = reason.person
  match reason.kind {
    :occupation => "occupied by {person}"
    :merged_plot_testimony => "{person} is placed only on the plot that was merged later"
    :other_occupation => "occupied by {person}, with no transfer to the claimant"
    :forced_absence => "{person} forced away"
    :voluntary_absence => "{person} away"
    :overlong_absence => "{person} away for longer than the rule allows"
    :merged_plot_absence => "{person} is recorded as away only from the plot that was merged later"
    :inconclusive_absence => "{person} away, but not known to be the only holder"
    :dispute => "disputed by {person}"
    :transfer_away => "transferred away to {person}"
    :caretaker_absence => "caretaker {person} away"
  }
}

fn word_span(span: Span) -> Text { "{span.from} to {span.to}" }
