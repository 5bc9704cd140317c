// Changes a drawn venue or traveller in a way whose effect is known, and compares the two reports.
import random
import ./draw
import ../findings { Finding }
import ./model
import ./samples { ines, reversing_ines }
import ../traveller { Traveller }
import ../venue { Lift, Passage, Ramp, Venue }
import ../visit { judge, usual_stops }

fn expect_dead_ends_ignored(edit rng: random.Rng, her: Traveller, take venue: Venue) {
  without = judge(her, venue, usual_stops)

  // A second passage would stop her from backing out of a stop.
  spared: List<Text> = if her.reversing is none { [] } else { usual_stops }
  draw.add_dead_ends(edit rng, edit venue, spared)
  for at, leg in judge(her, venue, usual_stops).legs {
    expect leg.verdict == without.legs[at].verdict
    expect leg.findings.filter(finding => finding.at.starts_with("dead end")) == []
    expect leg.route.filter(crossing => crossing.passage.starts_with("dead end")) == []
  }
}

test "a dead end changes no answer, and she's told nothing about it" (seed: u64) {
  var rng = random.new(seed)
  venues = [draw.random_venue(edit rng), draw.cramped_venue(edit rng), draw.stair_venue(edit rng)]
  for venue in venues {
    expect_dead_ends_ignored(edit rng, draw.random_traveller(edit rng), venue)
  }
}

test "a dead end off the way out changes no answer for someone who backs" (seed: u64) {
  var rng = random.new(seed)
  expect_dead_ends_ignored(edit rng, draw.reversing_traveller(edit rng), draw.nook_venue(edit rng))
}

// Records the answer that she hopes for.
fn answer(edit venue: Venue, question: Finding) {
  if question.issue is :gap_unmeasured(:room_width | :turning_space, _) {
    venue.places[question.at].space_mm = 2000
    return
  }

  edit passage = venue.passages[question.at]
  match question.issue {
    :gap_unmeasured(:passage_width, _) => passage.width_mm = 2000
    :gap_unmeasured(:lift_length, _) => passage.lift = Lift { length_mm: 2000 }
    :slope_unmeasured(:floor) => passage.slope_percent = 0
    :steps_unmeasured(..) => passage.steps_mm = []
    :distance_unmeasured(_) => passage.distance_mm = 1
    else => if edit passage.staff_ramp is some(ramp) {
      if question.issue is :gap_unmeasured(..) {
        ramp.width_mm = 2000
      } else {
        ramp = Ramp { ..ramp, slope_percent: 1, run_mm: none }
      }
    }
  }
}

fn expect_good_answers_to_pass(take her: Traveller, take venue: Venue) {
  report = judge(her, venue, usual_stops)
  for question in report.findings(:unknown) { answer(edit venue, question) }

  // Any slope gives its ramp a length, so that answer is only good if she can back so much further.
  for question in report.findings(:unknown) {
    if report.verdict == :unknown
        and question.issue is :slope_unmeasured(:ramp)
        and edit her.reversing is some(limits) {
      limits.distance_mm += u32(model.ramp_length(venue.passages[question.at]) else 0)
    }
  }

  expect judge(her, venue, usual_stops).verdict.passes() == (report.verdict != :unsuitable)
}

test "good answers to the questions make an unknown visit pass" (seed: u64) {
  var rng = random.new(seed)
  expect_good_answers_to_pass(ines(), draw.random_venue(edit rng))
  expect_good_answers_to_pass(ines(), draw.stair_venue(edit rng))
  expect_good_answers_to_pass(ines(), draw.venue_with_runs(edit rng))
}

test "good answers make an unknown visit pass for someone who backs" (seed: u64) {
  var rng = random.new(seed), her = reversing_ines()

  // No sum of the venue's distances is just short of this, so there's room for those unmeasured.
  if edit her.reversing is some(limits) { limits.distance_mm = 2050 }
  expect_good_answers_to_pass(her, draw.nook_venue(edit rng))
}

test "being able to reverse makes no leg worse, and distances don't matter otherwise" (seed: u64) {
  var rng = random.new(seed), venue = draw.nook_venue(edit rng)
  her = draw.reversing_traveller(edit rng)
  forwards_only = Traveller { ..her, reversing: none }
  without = judge(forwards_only, venue, usual_stops)
  for at, leg in judge(her, venue, usual_stops).legs {
    expect Int(leg.verdict) <= Int(without.legs[at].verdict)
  }

  draw.measure_distances(edit rng, edit venue)
  expect judge(forwards_only, venue, usual_stops) == without
}

test "a run gets the same report as the slope that it comes to" (seed: u64, can_reverse: Bool) {
  var rng = random.new(seed), venue = draw.venue_with_runs(edit rng)
  var her = draw.reversing_traveller(edit rng)
  if not can_reverse { her.reversing = none }
  with_runs = judge(her, venue, usual_stops)
  for name in venue.passages.keys() {
    edit passage = venue.passages[name]
    if model.ramp_slope(passage) is some(slope) and slope.abs() <= 100 {
      staff_ramp = Ramp { width_mm: passage.staff_ramp?.width_mm, slope_percent: slope }
      sloped = Passage { ..passage, staff_ramp }

      // A slope that was rounded, or has a hill in it, may give her less ramp to back along.
      if not can_reverse or model.length_by_ramp(sloped) == model.length_by_ramp(passage) {
        passage = sloped
      }
    }
  }

  expect judge(her, venue, usual_stops) == with_runs
}
