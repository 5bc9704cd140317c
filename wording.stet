// Puts a report into words.

pub module

import printf
import ./findings { Finding, Gap, Surface, Verdict }
import ./src/layout
import ./traveller { Direction, Percent }
import ./src/trips { Crossing }
import ./visit { Leg, Report }

table extent(gap: Gap) -> Str {
  :passage_width => "the clear width"
  :ramp_width    => "the staff ramp's width"
  :lift_length   => "the lift's length"
  :room_width    => "the widest clear circle of floor"
  :turning_space => "the clear circle to turn in"
}

table slope_of(surface: Surface) -> Str {
  :floor => "the slope"
  :ramp  => "the staff ramp's slope"
}

table on_slope(direction: Direction) -> Str {
  :up   => "uphill"
  :down => "downhill"
}

fn percent(slope: Percent) -> Text { "{slope.text().without_trailing_zeros()}%" }

// Words a finding as she would say it on the phone.
pub fn sentence(finding: Finding) -> Text {
  request = if finding.verdict is :with_help { " alone. Can someone help?" } else { "." }
  words = match finding.issue {
    :too_small(gap, measured, needed) => "{extent(gap)} is {measured} mm, and I need {needed} mm."
    :high_step(direction, height, limit) =>
      "there's a step of {height} mm {direction.name}, and I can take {limit} mm{request}"
    :many_steps(direction, count, limit) =>
      "it has {count.with_noun("step", "steps")} {direction.name}, and I can take {limit}{request}"
    :long_flight(direction, count, limit) =>
      "with the steps before it, that makes {count} steps {direction.name} in a row, "
        + "and I can take {limit}{request}"
    :steep(surface, direction, slope, limit) =>
      "{slope_of(surface)} is {percent(slope)} {on_slope(direction)}, "
        + "and I can take {percent(limit)}{request}"
    :far_to_back(total, limit) => "backing out, that makes {total} mm, and I can back {limit} mm."
    :high_to_back_over(height, limit) =>
      "there's a step of {height} mm, and I can back over {limit} mm."
    :gap_unmeasured(gap, needed) => "what is {extent(gap)}? I need {needed} mm."
    :steps_unmeasured(from, to) =>
      "going from {from} to {to}, are there any steps? How high is each, and does it go up or down?"
    :slope_unmeasured(surface) => "what is {slope_of(surface)}, and which way does it rise?"
    :distance_unmeasured(limit) =>
      "how far is it, from the middle of one place to the middle of the next? "
        + "I can back {limit} mm in all."
    :needs_ramp => "can staff lay the ramp when I need it?"
    :needs_staff => "can staff open or work it when I need it?"
    :no_way_to(place) => "no recorded passages lead from here to '{place}'."
  }

  "{finding.at}: {words}"
}

// The whole report as plain text, with a newline at the end.
pub fn report_text(venue_name: Str, report: Report) -> Text {
  claim layout.has_lines(result, layout.of_report(venue_name, report))

  join_lines(report_lines(venue_name, report))
}

// The names come from whoever recorded the venue, and mustn't be able to forge a line.
fn join_lines(lines: [Text]) -> Text {
  claim layout.has_lines(result, lines)

  var text = ""
  for line in lines {
    shown = printf.replace_control_chars(line)
    proof last_line_grows(text, shown)
    text.add(shown + "\n")
  }

  text
}

proof fn last_line_grows(text: [u8], more: [u8]) {
  require not more.has('\n'), text.size == 0 or text[text.size - 1] == '\n'

  spec lines = text.parts('\n')
  claim (text + more).parts('\n') == lines[..lines.size - 1] + [more]
}

fn report_lines(venue_name: Str, report: Report) -> List<Text> {
  claim result == layout.of_report(venue_name, report)

  var lines: List<Text> = ["{venue_name}: {report.verdict.label}", ""]
  for at, leg in report.legs {
    invariant lines
      == layout.of_verdict(venue_name, report.verdict) + report.legs[..at].flat_map(layout.of_leg)

    lines += leg_lines(leg)
  }

  lines += section("Obstacles:", report.findings(:unsuitable))
  lines += section("Phone ahead to ask:", report.findings(:unknown))
  lines += section("Phone ahead to arrange help:", report.findings(:with_help))
  lines
}

fn leg_lines(leg: Leg) -> List<Text> {
  claim result == layout.of_leg(leg)

  heading: List<Text> = ["From {leg.from} to {leg.to}: {leg.verdict.label}"]
  heading + leg.route.map(route_line)
}

fn route_line(crossing: Crossing) -> Text {
  claim result == layout.of_crossing(crossing)

  facing = if crossing.backwards { ", backwards" } else { "" }
  means = if crossing.by_ramp { ", on the staff ramp" } else { "" }
  "  by {crossing.passage} to {crossing.to}{facing}{means}"
}

fn section(title: Str, found: [Finding]) -> List<Text> {
  claim result == layout.of_findings(title, found)

  if found.is_empty() { return [] }
  heading: List<Text> = ["", title]
  heading + found.map(finding => "- {sentence(finding)}")
}
