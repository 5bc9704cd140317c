// A traveller and some building blocks for the tests.
import ../traveller { Reversing, Traveller }
import ../venue { Passage, Place, Ramp, RampRun, Slope, Step, Venue }

const ines_json: Str = embed "../examples/ines.json"

// She needs 760 mm to pass and 1400 mm to turn. Alone she takes one step of 30 mm up or 60 mm down,
// and 6% up or 8.33% down. With help she takes two of 120 mm up or 150 mm down, and 15% either way.
pub fn ines() -> Traveller {
  Traveller.from_json(ines_json) catch e { panic("{e}") }
}

// A wide, level passage.
pub fn level(from: Str, to: Str) -> Passage {
  Passage { from, to, width_mm: 900, steps_mm: [], slope_percent: 0 }
}

// A venue that has these passages, and plenty of room in each place that they join.
pub fn venue_of(passages: [(Text, Passage)]) -> Venue {
  var venue = Venue { name: "Test", places: Map(), passages: Map() }
  for (name, passage) in passages {
    venue.passages[name] = passage
    venue.places[passage.from] = Place { space_mm: 2000 }
    venue.places[passage.to] = Place { space_mm: 2000 }
  }

  venue
}

// She can back 2000 mm, and over a step of 20 mm.
pub fn reversing_ines() -> Traveller {
  Traveller { ..ines(), reversing: Reversing { distance_mm: 2000, step_mm: 20 } }
}

pub fn with_run(run_mm: RampRun) -> Ramp { Ramp { width_mm: 800, run_mm } }

pub fn with_slope(slope_percent: Slope) -> Ramp { Ramp { width_mm: 800, slope_percent } }

// A street and a table that she can turn in, with just a front door between them.
pub fn one_door(steps_mm: List<Step>?, staff_ramp: Ramp?) -> Venue {
  door = Passage { ..level("street", "table"), steps_mm, staff_ramp }
  var venue = venue_of([("front door", door)])
  venue.places["street"].space_mm = 1500
  venue.places["table"].space_mm = 1500
  venue
}
