// Compares one passage, or one place, with her chair and her limits. Each check returns all that it
// finds, so an empty list means that she can do it by herself.
import ./effort
import ../findings { Finding, Gap, Issue, Surface, Verdict, all_within }
import ./promises
import ./reasons
import ../traveller { Chair, Direction, Limit, Millimetres, Percent, Traveller }
import ../venue { Passage, Place, Ramp, Slope, Step }

// Checks a passage in one direction. With `ramp`, she takes that in place of the steps.
pub fn check_passage(
  her: Traveller,
  name: Str,
  passage: Passage,
  is_forward: Bool,
  ramp: Ramp?,
) -> List<Finding> {
  claim every outlook: Verdict {
    if outlook != :unsuitable {
      all_within(result, outlook) == promises.can_pass(her, passage, is_forward, ramp, outlook)
    }
  }

  claim every finding: Finding {
    result.has(finding)
      == (finding.at == name and reasons.in_passage(her, passage, is_forward, ramp, finding))
  }

  claim if promises.can_pass(her, passage, is_forward, ramp, :with_help) {
    result.size == effort.requests_in_passage(her, passage, is_forward, ramp)
  }

  rising: Direction = if is_forward { :up } else { :down }
  var found = check_gap(name, :passage_width, passage.width_mm, needed_width(her.chair))
  found += check_slope(her, name, :floor, passage.slope_percent, rising)
  found += match ramp {
    some(laid) => check_ramp(her, name, laid, passage.steps_mm, rising)
    none => check_steps(her, name, passage.steps_mm, rising)
  }

  if passage.lift is some(lift) {
    found += check_gap(name, :lift_length, lift.length_mm, her.chair.length_mm)
  }

  if passage.needs_staff {
    found.push(Finding { at: name, issue: :needs_staff, verdict: :with_help })
  }

  found
}

// Checks that she can turn in a place, to face any way.
pub fn check_turn(her: Traveller, name: Str, place: Place) -> List<Finding> {
  claim every outlook: Verdict {
    if outlook != :unsuitable {
      all_within(result, outlook) == promises.can_turn(her, place, outlook)
    }
  }

  claim every finding: Finding {
    result.has(finding) == (finding.at == name and reasons.on_turning(her, place, finding))
  }

  needed = max(Int(her.chair.turning_circle_mm), needed_width(her.chair))
  check_gap(name, :turning_space, place.space_mm, needed)
}

// Checks that she can get across a place, from one of its passages to another or back into the
// same.
pub fn check_across(
  her: Traveller,
  name: Str,
  place: Place,
  way_in: Text,
  way_out: Text,
) -> List<Finding> {
  claim every outlook: Verdict {
    if outlook != :unsuitable {
      all_within(result, outlook) == promises.can_get_across(her, place, way_in, way_out, outlook)
    }
  }

  claim every finding: Finding {
    result.has(finding)
      == (finding.at == name and reasons.across(her, place, way_in, way_out, finding))
  }

  if not is_straight(place, way_in, way_out) { return check_turn(her, name, place) }
  check_gap(name, :room_width, place.space_mm, needed_width(her.chair))
}

pub fn is_straight(place: Place, way_in: Text, way_out: Text) -> Bool {
  claim result == promises.is_straight(place, way_in, way_out)

  way_in != way_out
    and place.in_line.any(
      ((a, b)) => (a == way_in and b == way_out) or (a == way_out and b == way_in)
    )
}

// Counts the steps that she has to be tipped over, if she takes a passage without a ramp.
pub fn count_tips(her: Traveller, passage: Passage, is_forward: Bool) -> Int {
  claim result == effort.tips_on_steps(her, passage.steps_mm, is_forward)

  steps = passage.steps_mm else return 0
  rising: Direction = if is_forward { :up } else { :down }
  tips_on_flight(rises(steps), her.alone.going(rising))
    + tips_on_flight(drops(steps), her.alone.going(rising.opposite()))
}

// She can't wait halfway up a flight, so if it's too long for her she's helped over all of it.
fn tips_on_flight(heights: [Int], alone: Limit) -> Int {
  claim result == effort.tips_on_flight(heights, alone)

  if heights.size > alone.steps_in_a_row { return heights.size }
  heights.count(height => height > alone.step_mm)
}

fn rises(steps: [Step]) -> List<Int> { steps.filter(step => step > 0).map(step => Int(step)) }

fn drops(steps: [Step]) -> List<Int> { steps.filter(step => step < 0).map(step => -Int(step)) }

fn needed_width(chair: Chair) -> Int { Int(chair.width_mm) + chair.spare_width_mm }

fn check_gap(at: Str, gap: Gap, size: Millimetres?, needed: Int) -> List<Finding> {
  claim every finding: Finding {
    result.has(finding) == (finding.at == at and reasons.in_gap(gap, size, needed, finding))
  }

  measured =
    size else return [Finding { at, issue: :gap_unmeasured(gap, needed), verdict: :unknown }]
  if measured >= needed { return [] }
  [Finding { at, issue: :too_small(gap, measured, needed), verdict: :unsuitable }]
}

// Below, `rising` is the way that she goes on a step or a slope that's recorded as positive.
fn check_ramp(
  her: Traveller,
  at: Str,
  ramp: Ramp,
  recorded_steps: List<Step>?,
  rising: Direction,
) -> List<Finding> {
  claim every outlook: Verdict {
    if outlook != :unsuitable {
      all_within(result, outlook)
        == promises.can_use_ramp(her, ramp, recorded_steps, rising == :up, outlook)
    }
  }

  claim every finding: Finding {
    result.has(finding)
      == (finding.at == at and reasons.on_ramp(her, ramp, recorded_steps, rising == :up, finding))
  }

  claim if promises.can_use_ramp(her, ramp, recorded_steps, rising == :up, :with_help) {
    result.size == effort.requests_on_ramp(her, ramp, recorded_steps, rising == :up)
  }

  var found: List<Finding> = [Finding { at, issue: :needs_ramp, verdict: :with_help }]
  found += check_gap(at, :ramp_width, ramp.width_mm, needed_width(her.chair))
  found += check_slope(her, at, :ramp, ramp.slope_percent, rising)

  // A ramp over a raised threshold goes down as well as up, so the steps still have to be known.
  steps =
    recorded_steps else return found + [Finding { at, issue: :steps_unmeasured, verdict: :unknown }]
  if ramp.slope_percent is some(slope) and steps.any(step => (step > 0) != (slope > 0)) {
    found += check_slope(her, at, :ramp, slope, rising.opposite())
  }

  found
}

fn check_slope(
  her: Traveller,
  at: Str,
  surface: Surface,
  recorded: Slope?,
  rising: Direction,
) -> List<Finding> {
  claim every outlook: Verdict {
    if outlook != :unsuitable {
      all_within(result, outlook) == promises.can_roll(her, recorded, rising == :up, outlook)
    }
  }

  claim every finding: Finding {
    result.has(finding)
      == (finding.at == at and reasons.on_slope(her, surface, recorded, rising == :up, finding))
  }

  claim result.size == effort.requests_on_slope(her, recorded, rising == :up)

  slope =
    recorded else return [Finding { at, issue: :slope_unmeasured(surface), verdict: :unknown }]
  direction = if slope > 0 { rising } else { rising.opposite() }
  steepness = slope.abs()
  (verdict, limit) =
    exceeded(her, direction, most => steepness <= most.slope_percent) else return []
  [Finding { at, issue: :steep(surface, direction, steepness, limit.slope_percent), verdict }]
}

fn check_steps(her: Traveller, at: Str, recorded: List<Step>?, rising: Direction) -> List<Finding> {
  claim every outlook: Verdict {
    if outlook != :unsuitable {
      all_within(result, outlook) == promises.can_step(her, recorded, rising == :up, outlook)
    }
  }

  claim every finding: Finding {
    result.has(finding)
      == (finding.at == at and reasons.on_steps(her, recorded, rising == :up, finding))
  }

  claim if recorded is not none {
    result.size == effort.requests_on_steps(her, recorded, rising == :up)
  }

  steps = recorded else return [Finding { at, issue: :steps_unmeasured, verdict: :unknown }]
  check_flight(her, at, rises(steps), rising)
    + check_flight(her, at, drops(steps), rising.opposite())
}

// Checks the heights of all of a passage's steps that go one way.
fn check_flight(her: Traveller, at: Str, heights: [Int], direction: Direction) -> List<Finding> {
  claim every finding: Finding {
    result.has(finding)
      == (finding.at == at and reasons.on_flight(her, heights, direction, finding))
  }

  claim result.size
    == effort.requests_on_flight(heights, promises.limit(her, direction == :up, :independent))

  highest = heights.max() else return []
  var found = List<Finding>()
  if exceeded(her, direction, most => highest <= most.step_mm) is some((verdict, limit)) {
    found.push(Finding { at, issue: :high_step(direction, highest, limit.step_mm), verdict })
  }

  count = heights.size
  if exceeded(her, direction, most => count <= most.steps_in_a_row) is some((verdict, limit)) {
    found.push(Finding { at, issue: :many_steps(direction, count, limit.steps_in_a_row), verdict })
  }

  found
}

// Returns the highest of her limits that's exceeded, and what that means. It's none if she can
// manage alone.
fn exceeded(
  her: Traveller,
  direction: Direction,
  is_within: fn(Limit) -> Bool,
) -> (Verdict, Limit)? {
  alone = her.alone.going(direction)
  if is_within(alone) { return none }
  helped = (her.with_help else her.alone).going(direction)
  if is_within(helped) { (:with_help, alone) } else { (:unsuitable, helped) }
}
