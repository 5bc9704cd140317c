const sample: Str = embed "../examples/ines.json"

fn refusal(source: Str) -> Text {
  _ = Traveller.from_json(source) catch e { return "{e}" }
  "accepted"
}

test "a traveller is read with her limits for each direction" {
  her = Traveller.from_json(sample)
  expect her.chair.width_mm == 680
  expect her.alone.going(:up).step_mm == 30
  expect her.alone.going(:down).slope_percent == 8.33
  expect her.with_help?.going(:down).step_mm == 150
}

test "a traveller who can't exist is refused, with the reason" {
  expect refusal(sample.replace("680", "0")).contains("must be above 0")
  expect refusal(sample.replace("680", "-680")).contains("chair.width_mm")
  expect refusal(sample.replace("1400", "140")).contains("smaller than the chair")
  expect refusal(sample.replace("120", "20")).contains("below the same limit alone")
  expect refusal(sample.replace("8.33", "-8")).contains("alone.down.slope_percent")
}

test "a misspelled field is refused" {
  expect refusal(sample.replace("with_help", "withhelp")).contains("withhelp")
}
