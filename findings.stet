// What a check can find, and how much it matters.

pub module

import ./traveller { Direction, Millimetres, Percent }

// From best to worst. Anything that has parts gets the verdict of its worst part.
pub table Verdict | label: Str {
  independent     | "independent"
  with_help       | "with help"
  unknown         | "unknown"
  unsuitable      | "unsuitable"
}

pub fn Verdict.is_within(self, worst: Verdict) -> Bool {
  // Other claims call this, so the order is spelled out here without the table's help.
  claim result
    == (self == worst
      or self == :independent
      or worst == :unsuitable
      or (self == :with_help and worst == :unknown))

  Int(self) <= Int(worst)
}

pub fn Verdict.passes(self) -> Bool { self is :independent | :with_help }

// A space that the chair has to fit.
pub type Gap = passage_width | ramp_width | lift_length | room_width | turning_space

pub type Surface = floor | ramp

// A limit here is the highest of hers that's exceeded: her limit alone if help would do, and
// otherwise the most that she can take at all.
pub type Issue =
  | too_small(gap: Gap, measured: Millimetres, needed: Int)
  | high_step(direction: Direction, height: Int, limit: Int)
  | many_steps(direction: Direction, count: Int, limit: Int)
  // The count is of this passage's steps, and those before it in the same flight.
  | long_flight(direction: Direction, count: Int, limit: Int)
  | steep(surface: Surface, direction: Direction, slope: Percent, limit: Percent)
  // The total is of the known distances and ramps that she backs along, to the end of this passage.
  | far_to_back(total: i128, limit: Millimetres)
  | high_to_back_over(height: Int, limit: Millimetres)
  | gap_unmeasured(gap: Gap, needed: Int)
  // These are the passage's own ends, whichever way she travels, as that's how steps are recorded.
  | steps_unmeasured(from: Text, to: Text)
  | slope_unmeasured(Surface)
  | distance_unmeasured(limit: Millimetres)
  | needs_ramp
  | needs_staff
  | no_way_to(Text)

// Something that stops her from going on by herself, at the passage or the place named `at`.
pub data Finding { at: Text, issue: Issue, verdict: Verdict }

pub spec fn all_within(found: [Finding], worst: Verdict) -> Bool {
  every finding in found { Int(finding.verdict) <= Int(worst) }
}
