import ./src/samples { level, venue_of }

const sample: Str = embed "examples/tasca.json"

fn refusal(old_text: Str, new_text: Str) -> Text {
  _ = Venue.from_json(sample.replace(old_text, new_text)) catch e { return "{e}" }
  "accepted"
}

test "a venue is read, and what's left out is unmeasured" {
  venue = Venue.from_json(sample)
  expect venue.places["porch"].in_line == [("front door", "inner door")]
  expect venue.passages["front door"].steps_mm == [140]
  expect venue.passages["front door"].staff_ramp?.slope_percent == 12
  expect venue.passages["toilet door"].width_mm is none
}

test "steps that are left out aren't the same as no steps" {
  expect Venue.from_json(sample).passages["aisle"].steps_mm == []
  expect Venue.from_json(sample.replace(`"steps_mm": [],`, "")).passages["aisle"].steps_mm is none
  expect Venue.from_json(sample.replace("[]", "null")).passages["aisle"].steps_mm is none
}

fn aisle_distance(recorded: Str) -> Distance? {
  source = sample.replace(`"to": "table"`, `"to": "table", "distance_mm": ` + recorded)
  Venue.from_json(source).passages["aisle"].distance_mm
}

test "a distance is unmeasured if it's left out or null, and can't be 0" {
  expect Venue.from_json(sample).passages["aisle"].distance_mm is none
  expect aisle_distance("null") is none
  expect aisle_distance("1") == 1
  expect refusal(`"to": "table"`, `"to": "table", "distance_mm": 0`).contains("can't be 0")
  expect refusal(`"to": "table"`, `"to": "table", "distance_mm": -1`).contains("distance_mm")
}

test "a record that contradicts itself is refused" {
  expect refusal(`"to": "table"`, `"to": "bar"`)
    == "the passage 'aisle' joins 'bar', which isn't one of the places"
  expect refusal(`"from": "street"`, `"from": "rua"`)
    == "the passage 'front door' joins 'rua', which isn't one of the places"
  expect refusal(`"to": "table"`, `"to": "dining room"`)
    == "the passage 'aisle' starts and ends in the same place"
  expect refusal(`"inner door"]`, `"aisle"]`)
    == "'porch' has 'aisle' in line, which isn't a passage to or from there"
  expect refusal(`["front door"`, `["gate"`)
    == "'porch' has 'gate' in line, which isn't a passage to or from there"
  expect refusal(`"inner door"]`, `"front door"]`) == "'porch' has 'front door' in line with itself"
}

test "a bad number, a misspelled field and a repeated name are refused" {
  expect refusal("900", "-900").contains("width_mm")
  expect refusal("[140]", "[0]").contains("a step can't be 0")
  expect refusal(": 12}", ": 120}").contains("slope_percent")
  expect refusal("staff_ramp", "stafframp").contains("stafframp")
  expect refusal(`"aisle"`, `"toilet door"`).contains("line 22\": appears twice")
}

fn is_accepted(steps_mm: List<Step>?, slope_percent: Slope?) -> Bool {
  door = Passage { ..level("a", "b"), steps_mm, staff_ramp: Ramp { slope_percent } }
  venue_of([("door", door)]).validate() catch _ { return false }
  true
}

test "a ramp is believed, unless it's level and its ends aren't" (
  steps: List<Step>,
  slope: Slope?,
) {
  var height = 0
  for step in steps { height += step }
  expect is_accepted(steps, 0) == (height == 0)
  expect is_accepted(steps, slope) == (height == 0 or slope != 0)
  expect is_accepted(none, each<Slope?>(0, slope))
}

test "a level ramp may lie over any steps that come back to where they began" (heights: List<u8>) {
  rises = heights.map(height => i32(height) + 1)
  steps = rises.map(rise => Step(rise)) + rises.map(rise => Step(-rise))
  expect is_accepted(steps, 0)
  expect not is_accepted(steps + [each<Step>(1, -1)], 0)
}
