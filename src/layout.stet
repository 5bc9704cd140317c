// The lines that a printed report has to have, in the terms that the claims use. Like
// promises.stet, none of this runs. A finding's own sentence comes from the code, and is only
// tested.
import printf
import ../findings { Finding, Verdict }
import ./trips { Crossing }
import ../visit { Leg, Report }
import ../wording

spec fn answer(verdict: Verdict) -> [u8] {
  match verdict {
    :independent => "independent"
    :with_help => "with help"
    :unknown => "unknown"
    :unsuitable => "unsuitable"
  }
}

pub spec fn of_verdict(venue_name: Str, verdict: Verdict) -> [[u8]] {
  [venue_name.bytes + ": ".bytes + answer(verdict), "".bytes]
}

pub spec fn of_crossing(crossing: Crossing) -> [u8] {
  way = "  by ".bytes + crossing.passage.bytes + " to ".bytes + crossing.to.bytes
  line = if crossing.backwards { way + ", backwards".bytes } else { way }
  if crossing.by_ramp { line + ", on the staff ramp".bytes } else { line }
}

pub spec fn of_leg(leg: Leg) -> [[u8]] {
  opaque

  ["From ".bytes + leg.from.bytes + " to ".bytes + leg.to.bytes + ": ".bytes + answer(leg.verdict)]
    + leg.route.map(of_crossing)
}

pub spec fn of_findings(heading: [u8], found: [Finding]) -> [[u8]] {
  opaque

  if found.is_empty() { return [] }
  ["".bytes, heading] + found.map(finding => "- ".bytes + wording.sentence(finding).bytes)
}

pub spec fn of_report(venue_name: Str, report: Report) -> [[u8]] {
  of_verdict(venue_name, report.verdict)
    + report.legs.flat_map(of_leg)
    + of_findings("Obstacles:", report.findings(:unsuitable))
    + of_findings("Phone ahead to ask:", report.findings(:unknown))
    + of_findings("Phone ahead to arrange help:", report.findings(:with_help))
}

// The text is these lines and no others, each with its control characters replaced and a newline
// after it.
pub spec fn has_lines(text: [u8], lines: [[u8]]) -> Bool {
  printed = text.parts('\n')
  printed.size == lines.size + 1
    and printed[lines.size].size == 0
    and every at in 0..lines.size { is_shown_as(lines[at], printed[at]) }
}

spec fn is_shown_as(line: [u8], shown: [u8]) -> Bool {
  any original: Text {
    original.bytes == line
      and printf.replace_control_chars(original) returns _
      and printf.replace_control_chars(original).bytes == shown
  }
}
