// Compares one passage, or one place, with her chair and her limits. Each check returns all that it
// finds, so an empty list means that she can do it by herself.
import ./effort
import ../findings { Finding, Gap, Issue, Surface, Verdict, all_within }
import ./promises
import ./reasons
import ./steps { Flight, StepCount, drops, rises }
import ../traveller { Chair, Direction, Limit, Millimetres, Percent, Reversing, Traveller }
import ../venue { Passage, Place, Ramp, Step }

// Checks a passage in one direction, after the steps that are `before` it in the same flight. That
// direction `is_as_recorded` if she goes from the passage's `from` to its `to`, whichever way she
// faces. With `ramp`, she takes that in place of the passage's steps.
pub fn check_passage(
  her: Traveller,
  name: Str,
  passage: Passage,
  is_as_recorded: Bool,
  ramp: Ramp?,
  before: Flight = Flight {},
) -> List<Finding> {
  spec taken = if ramp is none { passage.steps_mm else [] } else { [] }
  claim every outlook: Verdict {
    if outlook != :unsuitable and before.behind().is_possible(her, outlook) {
      all_within(result, outlook)
        == (promises.can_pass(her, passage, is_as_recorded, ramp, outlook)
          and before.behind().can_add(her, taken, is_as_recorded, outlook))
    }
  }

  claim every finding: Finding {
    result.has(finding)
      == (finding.at == name
        and (reasons.in_passage(her, passage, is_as_recorded, ramp, finding)
          or reasons.on_adding(her, before.behind(), taken, is_as_recorded, finding)))
  }

  claim if promises.can_pass(her, passage, is_as_recorded, ramp, :with_help)
      and before.behind().can_add(her, taken, is_as_recorded, :with_help) {
    result.size == effort.requests_in_passage(her, before.behind(), passage, is_as_recorded, ramp)
  }

  rising: Direction = if is_as_recorded { :up } else { :down }
  var found = check_gap(name, :passage_width, passage.width_mm, needed_width(her.chair))
  found += check_slope(her, name, :floor, passage.slope_percent, rising)
  found += match ramp {
    some(laid) => check_ramp(her, name, laid, passage, rising)
    none => check_steps(her, name, before, passage, rising)
  }

  if passage.lift is some(lift) {
    found += check_gap(name, :lift_length, lift.length_mm, her.chair.length_mm)
  }

  if passage.needs_staff {
    found.push(Finding { at: name, issue: :needs_staff, verdict: :with_help })
  }

  found
}

// Checks what more it takes to go through a passage backwards, when the distances and ramps that
// she has already `backed` along add up to so much.
pub fn check_backing(
  limits: Reversing,
  name: Str,
  passage: Passage,
  by_ramp: Bool,
  backed: i128,
) -> List<Finding> {
  claim every outlook: Verdict {
    if outlook != :unsuitable and backed <= limits.distance_mm {
      all_within(result, outlook) == promises.can_reverse(limits, passage, by_ramp, backed, outlook)
    }
  }

  claim every finding: Finding {
    result.has(finding)
      == (finding.at == name and reasons.on_reversing(limits, passage, by_ramp, backed, finding))
  }

  var found = check_distance(name, passage, by_ramp, backed, limits.distance_mm)
  if not by_ramp
      and passage.steps_mm is some(steps)
      and steps.map(step => Int(step).abs()).max() is some(highest)
      and highest > limits.step_mm {
    issue: Issue = :high_to_back_over(highest, limits.step_mm)
    found.push(Finding { at: name, issue, verdict: :unsuitable })
  }

  found
}

fn check_distance(
  at: Str,
  passage: Passage,
  by_ramp: Bool,
  backed: i128,
  limit: Millimetres,
) -> List<Finding> {
  var found = List<Finding>()
  if passage.distance_mm is none {
    found.push(Finding { at, issue: :distance_unmeasured(limit), verdict: :unknown })
  }

  // If she had already passed her limit, that has had its finding.
  total = backed + backing_length(passage, by_ramp)
  if backed <= limit < total {
    found.push(Finding { at, issue: :far_to_back(total, limit), verdict: :unsuitable })
  }

  found
}

// How far she's known to back in a passage. A ramp may reach further than the passage's distance.
pub fn backing_length(passage: Passage, by_ramp: Bool) -> i128 {
  claim result == promises.backing_length(passage, by_ramp)

  distance = i128(passage.distance_mm else 0)
  if by_ramp and passage.staff_ramp is some(ramp) {
    return max(distance, ramp.length_over(passage.steps_mm))
  }

  distance
}

// Checks that a place holds her chair, as a stop that she backs out of has to.
pub fn check_fit(her: Traveller, name: Str, place: Place) -> List<Finding> {
  claim every outlook: Verdict {
    if outlook != :unsuitable {
      all_within(result, outlook) == promises.holds_chair(her, place, outlook)
    }
  }

  claim every finding: Finding {
    result.has(finding) == (finding.at == name and reasons.on_fitting(her, place, finding))
  }

  needed = max(Int(her.chair.length_mm), needed_width(her.chair))
  check_gap(name, :room_width, place.space_mm, needed)
}

// Checks that she can turn in a place, to face any way.
pub fn check_turn(her: Traveller, name: Str, place: Place) -> List<Finding> {
  claim every outlook: Verdict {
    if outlook != :unsuitable {
      all_within(result, outlook) == promises.can_turn(her, place, outlook)
    }
  }

  claim every finding: Finding {
    result.has(finding) == (finding.at == name and reasons.on_turning(her, place, finding))
  }

  needed = max(Int(her.chair.turning_circle_mm), needed_width(her.chair))
  check_gap(name, :turning_space, place.space_mm, needed)
}

// Checks that she can get across a place, from one of its passages to another or back into the
// same.
pub fn check_across(
  her: Traveller,
  name: Str,
  place: Place,
  way_in: Text,
  way_out: Text,
  is_between_steps: Bool = false,
) -> List<Finding> {
  claim every outlook: Verdict {
    if outlook != :unsuitable {
      all_within(result, outlook) == promises.can_get_across(her, place, way_in, way_out, outlook)
    }
  }

  claim every finding: Finding {
    result.has(finding)
      == (finding.at == name
        and reasons.across(her, place, way_in, way_out, is_between_steps, finding))
  }

  if not is_straight(place, way_in, way_out) { return check_turn(her, name, place) }

  // A short landing is no obstacle, but she has to know whether it ends the flight.
  length = if is_between_steps and place.space_mm is none { her.chair.length_mm } else { 0 }
  check_gap(name, :room_width, place.space_mm, max(needed_width(her.chair), Int(length)))
}

pub fn is_straight(place: Place, way_in: Text, way_out: Text) -> Bool {
  claim result == promises.is_straight(place, way_in, way_out)

  way_in != way_out
    and place.in_line.any(
      ((a, b)) => (a == way_in and b == way_out) or (a == way_out and b == way_in)
    )
}

fn needed_width(chair: Chair) -> Int { Int(chair.width_mm) + chair.spare_width_mm }

fn check_gap(at: Str, gap: Gap, size: Millimetres?, needed: Int) -> List<Finding> {
  claim every finding: Finding {
    result.has(finding) == (finding.at == at and reasons.in_gap(gap, size, needed, finding))
  }

  measured =
    size else return [Finding { at, issue: :gap_unmeasured(gap, needed), verdict: :unknown }]
  if measured >= needed { return [] }
  [Finding { at, issue: :too_small(gap, measured, needed), verdict: :unsuitable }]
}

// Below, `rising` is the way that she goes on a step or a slope that's recorded as positive.
fn check_ramp(
  her: Traveller,
  at: Str,
  ramp: Ramp,
  passage: Passage,
  rising: Direction,
) -> List<Finding> {
  claim every outlook: Verdict {
    if outlook != :unsuitable {
      all_within(result, outlook)
        == promises.can_use_ramp(her, ramp, passage, rising == :up, outlook)
    }
  }

  claim every finding: Finding {
    result.has(finding)
      == (finding.at == at and reasons.on_ramp(her, ramp, passage, rising == :up, finding))
  }

  claim if promises.can_use_ramp(her, ramp, passage, rising == :up, :with_help) {
    result.size == effort.requests_on_ramp(her, ramp, passage, rising == :up)
  }

  var found: List<Finding> = [Finding { at, issue: :needs_ramp, verdict: :with_help }]
  found += check_gap(at, :ramp_width, ramp.width_mm, needed_width(her.chair))

  ramp_slope = ramp.find_slope(passage)
  match ramp_slope {
    :known(slope) => found += check_slope(her, at, :ramp, slope, rising)
    :unmeasured | :steps_go_both_ways | :too_large => found.push(ask_about_slope(at, :ramp))
    :waits_for_steps => {}  // She's asked about those below.
  }

  // A ramp over a raised threshold goes down as well as up, so the steps still have to be known.
  steps = passage.steps_mm else return found + [ask_about_steps(at, passage)]
  if ramp_slope is :known(slope) and steps.any(step => (step > 0) != (slope > 0)) {
    found += check_slope(her, at, :ramp, slope, rising.opposite())
  }

  found
}

fn check_slope(
  her: Traveller,
  at: Str,
  surface: Surface,
  recorded: Percent?,
  rising: Direction,
) -> List<Finding> {
  claim every outlook: Verdict {
    if outlook != :unsuitable {
      all_within(result, outlook) == promises.can_roll(her, recorded, rising == :up, outlook)
    }
  }

  claim every finding: Finding {
    result.has(finding)
      == (finding.at == at and reasons.on_slope(her, surface, recorded, rising == :up, finding))
  }

  claim result.size == effort.requests_on_slope(her, recorded, rising == :up)

  slope = recorded else return [ask_about_slope(at, surface)]
  direction = if slope > 0 { rising } else { rising.opposite() }
  steepness = slope.abs()
  (verdict, limit) =
    exceeded(her, direction, most => steepness <= most.slope_percent) else return []
  [Finding { at, issue: :steep(surface, direction, steepness, limit.slope_percent), verdict }]
}

fn ask_about_slope(at: Str, surface: Surface) -> Finding {
  Finding { at, issue: :slope_unmeasured(surface), verdict: :unknown }
}

fn check_steps(
  her: Traveller,
  at: Str,
  before: Flight,
  passage: Passage,
  rising: Direction,
) -> List<Finding> {
  spec recorded = passage.steps_mm
  claim every outlook: Verdict {
    if outlook != :unsuitable and before.behind().is_possible(her, outlook) {
      all_within(result, outlook)
        == (promises.can_step(her, recorded, rising == :up, outlook)
          and before.behind().can_add(her, recorded else [], rising == :up, outlook))
    }
  }

  claim every finding: Finding {
    result.has(finding)
      == (finding.at == at
        and (reasons.on_steps(her, passage, rising == :up, finding)
          or reasons.on_adding(her, before.behind(), recorded else [], rising == :up, finding)))
  }

  claim if recorded is some(steps)
      and before.behind().can_add(her, steps, rising == :up, :with_help) {
    result.size == effort.requests_on_steps(her, before.behind(), recorded, rising == :up)
  }

  steps = passage.steps_mm else return [ask_about_steps(at, passage)]
  check_flight(her, at, before.going(rising), rises(steps), rising)
    + check_flight(her, at, before.going(rising.opposite()), drops(steps), rising.opposite())
}

fn ask_about_steps(at: Str, passage: Passage) -> Finding {
  Finding { at, issue: :steps_unmeasured(passage.from, passage.to), verdict: :unknown }
}

// Checks the heights of all of a passage's steps that go one way, and how many that makes in a row.
fn check_flight(
  her: Traveller,
  at: Str,
  before: StepCount,
  heights: [Int],
  direction: Direction,
) -> List<Finding> {
  claim every finding: Finding {
    result.has(finding)
      == (finding.at == at
        and (reasons.on_heights(her, heights, direction, finding)
          or reasons.on_counting(her, before.steps, heights.size, direction, finding)))
  }

  spec is_up = direction == :up
  claim if before.steps + heights.size <= promises.limit(her, is_up, :with_help).steps_in_a_row {
    result.size == effort.requests_on_flight(
      before.tally(),
      heights,
      promises.limit(her, is_up, :independent),
    )
  }

  highest = heights.max() else return []
  var found = List<Finding>()
  if exceeded(her, direction, most => highest <= most.step_mm) is some((verdict, limit)) {
    found.push(Finding { at, issue: :high_step(direction, highest, limit.step_mm), verdict })
  }

  // A flight that had already passed this limit has had its finding.
  count = before.steps + heights.size
  if exceeded(her, direction, most => count <= most.steps_in_a_row) is some((verdict, limit))
      and before.steps <= limit.steps_in_a_row {
    issue: Issue = if before.steps == 0 {
      :many_steps(direction, count, limit.steps_in_a_row)
    } else {
      :long_flight(direction, count, limit.steps_in_a_row)
    }

    found.push(Finding { at, issue, verdict })
  }

  found
}

// Returns the highest of her limits that's exceeded, and what that means. It's none if she can
// manage alone.
fn exceeded(
  her: Traveller,
  direction: Direction,
  is_within: fn(Limit) -> Bool,
) -> (Verdict, Limit)? {
  alone = her.alone.going(direction)
  if is_within(alone) { return none }
  helped = (her.with_help else her.alone).going(direction)
  if is_within(helped) { (:with_help, alone) } else { (:unsuitable, helped) }
}
