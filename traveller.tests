const sample: Str = embed "examples/ines.json"

fn refusal(source: Str) -> Text {
  _ = Traveller.from_json(source) catch e { return "{e}" }
  "accepted"
}

test "a traveller is read with her limits for each direction" {
  her = Traveller.from_json(sample)
  expect her.chair.width_mm == 680
  expect her.alone.going(:up).step_mm == 30
  expect her.alone.going(:down).slope_percent == 8.33
  expect her.with_help?.going(:down).step_mm == 150
}

test "a traveller who can't exist is refused, with the reason" {
  expect refusal(sample.replace("680", "0")).contains("must be above 0")
  expect refusal(sample.replace("680", "-680")).contains("chair.width_mm")
  expect refusal(sample.replace("1400", "140")).contains("smaller than the chair")
  expect refusal(sample.replace("120", "20")).contains("below the same limit alone")
  expect refusal(sample.replace("8.33", "-8")).contains("alone.down.slope_percent")
}

test "a chair's length and width are each checked" {
  expect refusal(sample.replace("1100", "0")).contains("must be above 0")
  measurement = each("680", "1100")
  expect refusal(sample.replace(measurement, "1400")) == "accepted"
  expect refusal(sample.replace(measurement, "1401")).contains("smaller than the chair")
}

test "each limit with help may equal the same limit alone, but not be below it" {
  (recorded, equal, below) = each(
    (": 120", ": 30", ": 29"),
    (": 150", ": 60", ": 59"),
    (`2, "slope_percent": 15},`, `1, "slope_percent": 15},`, `0, "slope_percent": 15},`),
    (`150, "steps_in_a_row": 2`, `150, "steps_in_a_row": 1`, `150, "steps_in_a_row": 0`),
    ("15},", "6},", "5.99},"),
    ("15}\n", "8.33}\n", "8.32}\n"),
  )
  expect refusal(sample.replace(recorded, equal)) == "accepted"
  expect refusal(sample.replace(recorded, below)).contains("below the same limit alone")
}

test "a misspelled field is refused" {
  expect refusal(sample.replace("with_help", "withhelp")).contains("withhelp")
}

fn with_reversing(fields: Str) -> Text {
  sample.replace(`"alone"`, `"reversing": {` + fields + `}, "alone"`)
}

test "reversing may be left out, but neither of its limits may" {
  expect Traveller.from_json(sample).reversing is none
  expect Traveller.from_json(with_reversing(`"distance_mm": 2000, "step_mm": 0`)).reversing
    == Reversing { distance_mm: 2000, step_mm: 0 }
  expect refusal(with_reversing(`"distance_mm": 2000`)).contains("step_mm")
  expect refusal(with_reversing(`"step_mm": 20`)).contains("distance_mm")
  expect refusal(with_reversing(`"distance_mm": null, "step_mm": 20`)).contains("distance_mm")
}
