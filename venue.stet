// What's recorded about a venue: its places, and the passages between them. A measurement that's
// none hasn't been taken.

pub module

import json { Json }
import ./src/promises
import ./traveller { Millimetres, Percent, Steepness }

// A step and a slope are positive if they go up from a passage's `from` to its `to`.
pub type Step = i32 where it != 0, "a step can't be 0: write [] for a passage with no steps"
pub type Slope = Percent where -100 <= it <= 100

pub type Distance = Millimetres
  where it > 0, "a distance can't be 0: leave it out if it's unmeasured"

pub type RampRun = Millimetres where it > 0, "a run can't be 0: leave it out if it's unmeasured"

// A room, a landing, a corner, or the floor beside a table.
pub data Place {
  // The diameter of the largest circle of clear, level floor.
  space_mm: Millimetres? = none,
  // Pairs of passages that face each other, so that she can cross between them without turning.
  in_line: List<(Text, Text)> = [],
}

// A ramp that staff bring, and lay over all of a passage's steps. It may have a slope or a run, but
// not both.
pub data Ramp {
  width_mm: Millimetres? = none,
  slope_percent: Slope? = none,
  run_mm: RampRun? = none,  // From end to end when it's laid, measured on the level.
}

// Returns the recorded slope, or the one that the run gives over the passage's steps, rounded away
// from zero, with the passage's own slope added if that goes the same way. It's none if the ramp or
// the steps are unmeasured, if the run is over steps that go both up and down, or if it's too large
// to hold, which is a Mistake.
pub fn Ramp.slope_over(self, passage: Passage) -> Percent? {
  claim result == promises.ramp_slope(self, passage)
  claim if @run_mm is none { result == @slope_percent }

  // The rounded slope is within a limit just when the exact one is.
  claim if @run_mm is some(length) and passage.steps_mm is some(steps) and result is some(slope) {
    every limit: Steepness {
      (-limit <= slope <= limit)
        == (steps.sum(step => Int(step)).abs() * 10_000
          <= (limit.units - promises.added_hill(steps, passage.slope_percent)) * length)
    }
  }

  if @find_slope(passage) is :known(slope) { slope } else { none }
}

// A ramp's slope, or why the record gives none. The last three are for a ramp with a run.
internal type RampSlope =
  | known(Percent)
  | unmeasured
  | waits_for_steps     // The steps are unmeasured, and measuring them may give the slope too.
  | steps_go_both_ways  // A run doesn't say where the ramp peaks.
  | too_large           // For a Percent to hold.

// Works out what `slope_over` returns, with the reason if that's none.
internal fn Ramp.find_slope(self, passage: Passage) -> RampSlope {
  spec expected = promises.ramp_slope(self, passage)
  claim if result is :known(slope) { expected == slope } else { expected is none }
  claim (result is :waits_for_steps) == (@run_mm is not none and passage.steps_mm is none)
  claim (result is :too_large) == promises.slope_is_too_large(self, passage)

  if @run_mm is not some(run) {
    return if @slope_percent is some(recorded) { :known(recorded) } else { :unmeasured }
  }

  steps = passage.steps_mm else return :waits_for_steps
  if steps.any(step => step > 0) and steps.any(step => step < 0) { return :steps_go_both_ways }
  rise = steps.sum(step => Int(step))
  var steepness = Percent(100).mul_div(rise.abs(), run, :up) else return :too_large
  if passage.slope_percent is some(hill) and hill.units.sign() == rise.sign() {
    steepness = steepness.checked_add(hill.abs()) else return :too_large
  }

  :known(if rise < 0 { -steepness } else { steepness })
}

// Returns the run, or the length that the recorded slope takes to go up and down all of these
// steps, rounded up. It's 0 if the ramp is level or a measurement is missing. High enough steps at
// a gentle enough slope come to more than an Int holds.
pub fn Ramp.length_over(self, steps: List<Step>?) -> i128 {
  claim result == promises.ramp_length(self, steps)

  if @run_mm is some(run) { return run }
  slope = @slope_percent else return 0
  if slope == 0 { return 0 }
  height = (steps else return 0).sum(step => Int(step).abs())
  steepness = slope.units.abs()
  (i128(height) * 10_000 + steepness - 1) / steepness
}

pub data Lift { length_mm: Millimetres? = none }

// A straight way from one place to another, such as a doorway, a corridor, a hill or a lift.
pub data Passage {
  from: Text,
  to: Text,
  width_mm: Millimetres? = none,  // At its narrowest.
  steps_mm: List<Step>? = none,   // An empty list means that someone looked, and there are none.
  slope_percent: Slope? = none,   // At its steepest.
  staff_ramp: Ramp? = none,
  lift: Lift? = none,
  needs_staff: Bool = false,  // Staff have to unlock it or work it.
  one_way: Bool = false,
  distance_mm: Distance? = none,  // From the middle of one place to the middle of the other.
}

pub data Venue { name: Text, places: Map<Text, Place>, passages: Map<Text, Passage> }

pub Venue is Json
pub Place is Json
pub Passage is Json

// A record that contradicts itself.
pub type Mistake =
  | no_such_place(passage: Text, place: Text)
  | leads_nowhere(passage: Text)
  | level_ramp(passage: Text)
  | steps_above_ramp(passage: Text)
  | run_and_slope(passage: Text)
  | slope_too_large(passage: Text)
  | not_at_place(passage: Text, place: Text)
  | in_line_with_itself(passage: Text, place: Text)

pub Mistake is Shown {
  fn text(self) -> Text {
    match self {
      :no_such_place(passage, place) =>
        "the passage '{passage}' joins '{place}', which isn't one of the places"
      :leads_nowhere(passage) => "the passage '{passage}' starts and ends in the same place"
      :level_ramp(passage) =>
        "the passage '{passage}' has a 0% staff ramp over steps that change the level"
      :steps_above_ramp(passage) =>
        "the passage '{passage}' has a 0% staff ramp over steps that rise above it"
      :run_and_slope(passage) =>
        "the passage '{passage}' has a staff ramp with both a run and a slope: give just one"
      :slope_too_large(passage) =>
        "the passage '{passage}' has a staff ramp whose slope is too large to work out"
      :not_at_place(passage, place) =>
        "'{place}' has '{passage}' in line, which isn't a passage to or from there"
      :in_line_with_itself(passage, place) => "'{place}' has '{passage}' in line with itself"
    }
  }
}

// Fails with the first Mistake, if there is one.
pub fn Venue.validate(self) fails Mistake {
  claim succeeds == promises.is_consistent(self)

  for name, passage in @passages {
    if not @places.has(passage.from) { fail Mistake.no_such_place(name, passage.from) }
    if not @places.has(passage.to) { fail Mistake.no_such_place(name, passage.to) }
    if passage.from == passage.to { fail Mistake.leads_nowhere(name) }
    validate_ramp(name, passage)
  }

  for name, place in @places {
    for (first, second) in place.in_line {
      if not @has_passage_at(name, first) { fail Mistake.not_at_place(first, name) }
      if not @has_passage_at(name, second) { fail Mistake.not_at_place(second, name) }
      if first == second { fail Mistake.in_line_with_itself(first, name) }
    }
  }
}

// Fails if the passage has a ramp that couldn't be as it's recorded.
fn validate_ramp(name: Text, passage: Passage) fails Mistake {
  claim succeeds == (promises.ramp_could_be_real(passage) and promises.run_is_usable(passage))

  ramp = passage.staff_ramp else return
  if ramp.slope_percent == 0 and passage.steps_mm is some(steps) {
    if steps.sum(step => Int(step)) != 0 { fail Mistake.level_ramp(name) }
    if rise_above_start(steps) { fail Mistake.steps_above_ramp(name) }
  }

  if ramp.run_mm is not none and ramp.slope_percent is not none { fail Mistake.run_and_slope(name) }
  if ramp.find_slope(passage) is :too_large { fail Mistake.slope_too_large(name) }
}

fn rise_above_start(steps: [Step]) -> Bool {
  claim result == promises.rise_above_start(steps)

  var height = 0
  for step in steps {
    height += step
    if height > 0 { return true }
  }

  false
}

fn Venue.has_passage_at(self, place: Str, name: Str) -> Bool {
  @passages.get(name) is some(passage) and (passage.from == place or passage.to == place)
}

// Unknown fields are refused, since a misspelled `one_way` or `lift` would hide an obstacle.
pub fn Venue.from_json(source: [u8]) -> Venue fails json.Error | Mistake {
  venue = json.decode_strict<Venue>(source)
  venue.validate()
  venue
}
