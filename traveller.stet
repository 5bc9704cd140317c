// One wheelchair user: the size of her chair, and the steps and slopes that she can take.

pub module

import json { Json }

pub type Millimetres = u32

// Rise over horizontal distance, so 1 in 20 is 5 and 45 degrees is 100.
pub type Percent = Decimal(2)
pub type Steepness = Percent where 0 <= it <= 100

pub data Chair {
  width_mm: Millimetres,
  length_mm: Millimetres,
  // The diameter of the clear floor that she needs to turn round.
  turning_circle_mm: Millimetres,
  // What she needs beyond the chair's width, for her hands and for steering. Both sides together.
  spare_width_mm: Millimetres,
}
  where width_mm > 0 and length_mm > 0, "a chair's width and length must be above 0",
    turning_circle_mm >= width_mm and turning_circle_mm >= length_mm,
    "the turning circle can't be smaller than the chair"

// The most that she can take going one way, either up or down.
pub data Limit { step_mm: Millimetres, steps_in_a_row: u32, slope_percent: Steepness }

pub data Limits { up: Limit, down: Limit }

// The furthest that she backs in one go, and the highest step that she backs over, up or down. Help
// doesn't raise either.
pub data Reversing { distance_mm: Millimetres, step_mm: Millimetres }

pub data Traveller {
  chair: Chair,
  alone: Limits,
  // Her limits when someone pushes or tips the chair. This is none if she doesn't allow that.
  with_help: Limits? = none,
  reversing: Reversing? = none,  // This is none if she doesn't back out of anywhere.
}
  where with_help is not some(helped) or helped.covers(alone),
    "a limit with help can't be below the same limit alone"

pub Traveller is Json

pub type Direction = up | down

pub fn Direction.opposite(self) -> Direction {
  if self is :up { :down } else { :up }
}

pub fn Limits.going(self, direction: Direction) -> Limit {
  match direction {
    :up => @up
    :down => @down
  }
}

fn Limits.covers(self, other: Limits) -> Bool { @up.covers(other.up) and @down.covers(other.down) }

fn Limit.covers(self, other: Limit) -> Bool {
  @step_mm >= other.step_mm
    and @steps_in_a_row >= other.steps_in_a_row
    and @slope_percent >= other.slope_percent
}

// Unknown fields are refused, since a misspelled one would silently leave a limit out.
pub fn Traveller.from_json(source: [u8]) -> Traveller fails json.Error {
  json.decode_strict<Traveller>(source)
}
