// Puts a report into words.
import printf
import ./findings { Finding, Gap, Surface, Verdict }
import ./routes { Crossing }
import ./traveller { Direction, Percent }
import ./visit { Report }

table extent(gap: Gap) -> Str {
  :passage_width => "the clear width"
  :ramp_width    => "the staff ramp's width"
  :lift_length   => "the lift's length"
  :room_width    => "the clear floor to cross"
  :turning_space => "the clear circle to turn in"
}

table slope_of(surface: Surface) -> Str {
  :floor => "the slope"
  :ramp  => "the staff ramp's slope"
}

table on_slope(direction: Direction) -> Str {
  :up   => "uphill"
  :down => "downhill"
}

fn percent(slope: Percent) -> Text { "{slope.text().without_trailing_zeros()}%" }

// Words a finding as she would say it on the phone.
pub fn sentence(finding: Finding) -> Text {
  request = if finding.verdict is :with_help { " alone. Can someone help?" } else { "." }
  words = match finding.issue {
    :too_small(gap, measured, needed) => "{extent(gap)} is {measured} mm, and I need {needed} mm."
    :high_step(direction, height, limit) =>
      "there's a step of {height} mm {direction.name}, and I can take {limit} mm{request}"
    :many_steps(direction, count, limit) =>
      "it has {count.with_noun("step", "steps")} {direction.name}, and I can take {limit}{request}"
    :steep(surface, direction, slope, limit) =>
      "{slope_of(surface)} is {percent(slope)} {on_slope(direction)}, "
        + "and I can take {percent(limit)}{request}"
    :gap_unmeasured(gap, needed) => "what is {extent(gap)}? I need {needed} mm."
    :steps_unmeasured => "are there any steps? How high is each, and does it go up or down?"
    :slope_unmeasured(surface) => "what is {slope_of(surface)}, and which way does it rise?"
    :needs_ramp => "can staff lay the ramp when I need it?"
    :needs_staff => "can staff open or work it when I need it?"
    :no_way_to(place) => "no recorded passages lead from here to '{place}'."
  }

  "{finding.at}: {words}"
}

// The whole report as plain text, with a newline at the end.
pub fn report_text(venue_name: Str, report: Report) -> Text {
  var lines: List<Text> = ["{venue_name}: {report.verdict.label}", ""]
  for leg in report.legs {
    lines.push("From {leg.from} to {leg.to}: {leg.verdict.label}")
    lines += leg.route.map(route_line)
  }

  lines += section("Obstacles", report.findings(:unsuitable))
  lines += section("Phone ahead to ask", report.findings(:unknown))
  lines += section("Phone ahead to arrange help", report.findings(:with_help))

  // The names come from whoever recorded the venue, and mustn't be able to forge a line.
  lines.map(line => printf.replace_control_chars(line) + "\n").join("")
}

fn route_line(crossing: Crossing) -> Text {
  means = if crossing.by_ramp { ", on the staff ramp" } else { "" }
  "  by {crossing.passage} to {crossing.to}{means}"
}

fn section(title: Str, found: [Finding]) -> List<Text> {
  if found.is_empty() { return [] }
  heading: List<Text> = ["", "{title}:"]
  heading + found.map(finding => "- {sentence(finding)}")
}
