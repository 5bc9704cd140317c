import ./src/samples { level, venue_of }

const sample: Str = embed "examples/tasca.json"

fn refusal(old_text: Str, new_text: Str) -> Text {
  _ = Venue.from_json(sample.replace(old_text, new_text)) catch e { return "{e}" }
  "accepted"
}

test "a venue is read, and what's left out is unmeasured" {
  venue = Venue.from_json(sample)
  expect venue.places["porch"].in_line == [("front door", "inner door")]
  expect venue.passages["front door"].steps_mm == [140]
  expect venue.passages["front door"].staff_ramp?.slope_percent == 12
  expect venue.passages["toilet door"].width_mm is none
}

test "steps that are left out aren't the same as no steps" {
  expect Venue.from_json(sample).passages["aisle"].steps_mm == []
  expect Venue.from_json(sample.replace(`"steps_mm": [],`, "")).passages["aisle"].steps_mm is none
  expect Venue.from_json(sample.replace("[]", "null")).passages["aisle"].steps_mm is none
}

fn aisle_distance(recorded: Str) -> Distance? {
  source = sample.replace(`"to": "table"`, `"to": "table", "distance_mm": ` + recorded)
  Venue.from_json(source).passages["aisle"].distance_mm
}

test "a distance is unmeasured if it's left out or null, and can't be 0" {
  expect Venue.from_json(sample).passages["aisle"].distance_mm is none
  expect aisle_distance("null") is none
  expect aisle_distance("1") == 1
  expect refusal(`"to": "table"`, `"to": "table", "distance_mm": 0`).contains("can't be 0")
  expect refusal(`"to": "table"`, `"to": "table", "distance_mm": -1`).contains("distance_mm")
}

test "a record that contradicts itself is refused" {
  expect refusal(`"to": "table"`, `"to": "bar"`)
    == "the passage 'aisle' joins 'bar', which isn't one of the places"
  expect refusal(`"from": "street"`, `"from": "rua"`)
    == "the passage 'front door' joins 'rua', which isn't one of the places"
  expect refusal(`"to": "table"`, `"to": "dining room"`)
    == "the passage 'aisle' starts and ends in the same place"
  expect refusal(`"inner door"]`, `"aisle"]`)
    == "'porch' has 'aisle' in line, which isn't a passage to or from there"
  expect refusal(`["front door"`, `["gate"`)
    == "'porch' has 'gate' in line, which isn't a passage to or from there"
  expect refusal(`"inner door"]`, `"front door"]`) == "'porch' has 'front door' in line with itself"
}

test "a bad number, a misspelled field and a repeated name are refused" {
  expect refusal("900", "-900").contains("width_mm")
  expect refusal("[140]", "[0]").contains("a step can't be 0")
  expect refusal(": 12}", ": 120}").contains("slope_percent")
  expect refusal("staff_ramp", "stafframp").contains("stafframp")
  expect refusal(`"aisle"`, `"toilet door"`).contains("line 22\": appears twice")
}

fn is_accepted(steps_mm: List<Step>?, slope_percent: Slope?) -> Bool {
  door = Passage { ..level("a", "b"), steps_mm, staff_ramp: Ramp { slope_percent } }
  venue_of([("door", door)]).validate() catch _ { return false }
  true
}

test "a ramp is believed, unless it's level over anything but a gutter" (
  steps: List<Step>,
  slope: Slope?,
) {
  heights = List.filled_by(steps.size + 1, count => steps[..count].sum(step => Int(step)))
  is_gutter = heights.last() == 0 and heights.max() == 0
  expect is_accepted(steps, 0) == is_gutter
  expect is_accepted(steps, slope) == (is_gutter or slope != 0)
  expect is_accepted(none, each<Slope?>(0, slope))
}

test "a level ramp may lie over any gutter, but not over a raised threshold" (heights: List<u8>) {
  rises = heights.map(height => Step(i32(height) + 1))
  drops = rises.map(rise => Step(-rise))
  expect is_accepted(drops + rises, 0) and is_accepted(drops + rises + drops + rises, 0)
  expect not is_accepted(drops + rises + [each<Step>(1, -1)], 0)
  expect is_accepted(rises + drops, 0) == heights.is_empty()
  expect not is_accepted(drops + rises + [1, -1], 0)
}

fn front_ramp(fields: Str) -> Ramp? {
  Venue.from_json(sample.replace(`"slope_percent": 12`, fields)).passages["front door"].staff_ramp
}

test "a ramp may have a run in place of a slope, and it's unmeasured if it's left out or null" {
  expect front_ramp(each(`"run_mm": 1600`, `"run_mm": 1600, "slope_percent": null`))
    == Ramp { width_mm: 800, run_mm: 1600 }
  expect front_ramp(each(`"slope_percent": 12`, `"slope_percent": 12, "run_mm": null`))
    == Ramp { width_mm: 800, slope_percent: 12 }
  expect front_ramp(`"run_mm": null`) == Ramp { width_mm: 800 }
}

test "a run of 0 is refused, and so is a run beside a slope" {
  expect refusal(`"slope_percent": 12`, `"run_mm": 0`).contains("a run can't be 0")
  expect refusal(`"slope_percent": 12`, each(`"run_mm": -1`, `"run_mm": 1.6`)).contains("run_mm")
  expect refusal(": 12}", `: 12, "run_mm": 1600}`)
    == "the passage 'front door' has a staff ramp with both a run and a slope: give just one"

  staff_ramp = Ramp { slope_percent: 0, run_mm: 1600 }
  door = Passage { ..level("a", "b"), steps_mm: each<List<Step>?>(none, []), staff_ramp }
  expect venue_of([("door", door)]).validate() fails Mistake.run_and_slope("door")
}

fn slope_of(steps_mm: List<Step>?, run_mm: RampRun, hill: Slope? = 0) -> Percent? {
  Ramp { run_mm }.slope_over(Passage { ..level("a", "b"), steps_mm, slope_percent: hill })
}

test "a run's slope is the steps' sum over the run, rounded away from zero" {
  expect slope_of([160], 1600) == 10
  expect slope_of([20, 160], 1199) == 15.02
  expect slope_of([-20, -160], 1199) == -15.02
  expect slope_of([1], 4_294_967_295) == 0.01
  expect slope_of([-2_147_483_648], 1) == -214_748_364_800
  expect slope_of([], 1600) == 0
  expect slope_of(each<List<Step>?>(none, [40, -200], [-40, 40]), 1600) is none
}

test "a hill is added to a run's slope if it goes the same way as the steps" {
  expect slope_of([160], 1600, 0.01) == 10.01
  expect slope_of([-20, -160], 1199, -100) == -115.02
  expect slope_of([160], 1600, each<Slope?>(none, -0.01, -100)) == 10
  expect slope_of([-160], 1600, 10) == -10
  expect slope_of([], 1600, each<Slope?>(10, -10)) == 0
  expect slope_of([160, -10], 1600, 10) is none
}

fn found_over(steps_mm: List<Step>?, ramp: Ramp) -> RampSlope {
  ramp.find_slope(Passage { ..level("a", "b"), steps_mm })
}

test "a ramp that has no slope says why" {
  expect found_over(each<List<Step>?>(none, [160]), Ramp {}) == :unmeasured
  expect found_over(none, Ramp { slope_percent: 5 }) == :known(5)
  expect found_over(none, Ramp { run_mm: 1600 }) == :waits_for_steps
  expect found_over([40, -200], Ramp { run_mm: 1600 }) == :steps_go_both_ways
  expect found_over(List.filled<Step>(429_497, 2_147_483_647), Ramp { run_mm: 1 }) == :too_large
}

fn validate_tower(step_count: Size) {
  steps_mm = List.filled<Step>(step_count, 2_147_483_647)
  door = Passage { ..level("a", "b"), steps_mm, staff_ramp: Ramp { run_mm: 1 } }
  venue_of([("door", door)]).validate()
}

test "a run's slope is only refused if it's too large to hold" {
  validate_tower(429_496)
  expect validate_tower(429_497) fails Mistake.slope_too_large("door")
}

test "a hill can be what makes a run's slope too large to hold" {
  // On the level, these steps leave a Percent just 58.07 to spare.
  steps_mm = List.filled<Step>(429_496, 2_147_483_647) + [1_567_233_565]
  var door = Passage { ..level("a", "b"), steps_mm, staff_ramp: Ramp { run_mm: 1 } }
  door.slope_percent = 58.07
  venue_of([("door", door)]).validate()

  door.slope_percent = 58.08
  expect venue_of([("door", door)]).validate() fails Mistake.slope_too_large("door")
}
