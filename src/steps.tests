// Visits over flights of steps that span several passages.
import random
import ./draw
import ./reports { issues, said, there_and_back, verdicts }
import ./samples { ines, level, with_slope }
import ../traveller { Limits, Millimetres }
import ../venue { Passage, Place }

// Passages s1, s2 and so on, which lead in a straight line from the street to the table.
fn stairs(passages: [List<Step>], landing_mm: Millimetres?) -> Venue {
  var venue = Venue { name: "Stairs", places: Map(), passages: Map() }, from = "street"
  for stop in ["street", "table"] { venue.places[stop] = Place { space_mm: 1500 } }
  for at, steps_mm in passages {
    name = "s{at + 1}"
    to: Text = if at + 1 == passages.size { "table" } else { "landing {at + 1}" }
    venue.passages[name] = Passage { ..level(from, to), steps_mm }
    if to != "table" {
      venue.places[to] = Place { space_mm: landing_mm, in_line: [(name, "s{at + 2}")] }
    }

    from = to
  }

  venue
}

test "five steps with short landings are one flight, and one obstacle each way" {
  report = there_and_back(stairs([[30], [30], [30], [30], [30]], 800))
  expect verdicts(report) == [:unsuitable, :unsuitable]
  expect said(report, :unsuitable) == [
    "s3: with the steps before it, that makes 3 steps up in a row, and I can take 2.",
    "s3: with the steps before it, that makes 3 steps down in a row, and I can take 2.",
  ]
  expect said(report, :with_help) == []
}

test "a landing ends a flight only if it holds her whole chair" {
  report = there_and_back(stairs([[30], [30]], 1099))
  expect verdicts(report) == [:with_help, :with_help]
  expect said(report, :with_help) == [
    "s2: with the steps before it, that makes 2 steps up in a row, and I can take 1 alone. "
      + "Can someone help?",
    "s1: with the steps before it, that makes 2 steps down in a row, and I can take 1 alone. "
      + "Can someone help?",
  ]
  expect there_and_back(stairs([[30], [30]], 1100)).verdict == :independent
}

test "an unmeasured landing between steps is asked to hold her chair's length" {
  report = there_and_back(stairs([[30], [30], [30], [30], [30]], none))
  expect report.verdict == :unknown
  expect said(report, :unknown) == List.filled_by(
    4,
    at => "landing {at + 1}: what is the widest clear circle of floor? I need 1100 mm.",
  )
  expect said(report, :with_help) == []
}

test "steps up and down are counted apart, and a passage with none ends a flight" {
  expect there_and_back(stairs([[30], [-30]], 800)).verdict == :independent
  expect there_and_back(stairs([[30], [], [30]], 800)).verdict == :independent
  expect there_and_back(stairs([[30], [-30], [30]], 800)).verdict == :with_help
}

test "one high step is easier than two low ones that she can't take in a row" {
  var venue = stairs([[30], [30]], 800)
  venue.passages["side door"] = Passage { ..level("street", "table"), steps_mm: [100] }
  report = there_and_back(venue)
  expect verdicts(report) == [:with_help, :with_help]
  expect report.legs.all(leg => leg.route.map(crossing => crossing.passage) == ["side door"])
}

test "a step is a tip even after the passage where its flight became too long" {
  var her = ines(), venue = stairs([[30], [30], [30]], 800)
  if edit her.with_help is some(helped) { helped.up.steps_in_a_row = 3 }
  venue.passages["side door"] = Passage { ..level("street", "table"), steps_mm: [100, 100] }
  expect there_and_back(venue, her).legs[0].route.map(crossing => crossing.passage) == ["side door"]
}

test "a ramp ends a flight, and needs no landing that holds her chair" {
  var venue = stairs([[30], [170], [30]], 800)
  venue.passages["s2"].staff_ramp = with_slope(5)
  expect issues(there_and_back(venue), :with_help) == [("s2", :needs_ramp)]

  venue.places["landing 1"].space_mm = none
  expect issues(there_and_back(venue), :unknown)
    == [("landing 1", :gap_unmeasured(:room_width, 760))]
}

test "a cellar off a landing is no way to break up a flight" {
  var venue = stairs([[30], [30], [30]], each<Millimetres?>(800, none))
  without = there_and_back(venue)
  venue.places["cellar"] = Place { space_mm: 1500 }
  venue.passages["cellar door"] = level("landing 2", "cellar")
  if each(false, true) {
    venue.places["landing 2"].in_line.push(("s2", "cellar door"))
  }

  expect not without.verdict.passes() and there_and_back(venue) == without
}

test "a ring of short landings is gone round just once, however many steps she can take" {
  var her = ines(), venue = stairs([[30], [30], [30], [30]], 800)
  her.with_help = none
  her.alone.up.steps_in_a_row = u32.max_value()
  her.alone.down.steps_in_a_row = u32.max_value()
  venue.passages["ring"] = Passage { ..level("landing 3", "landing 1"), steps_mm: [30] }
  venue.places["landing 3"].in_line.push(("s3", "ring"))
  venue.places["landing 1"].in_line.push(("ring", "s2"))
  expect there_and_back(venue, her).verdict == :independent

  venue.passages["s4"].width_mm = 700
  expect issues(there_and_back(venue, her), :unsuitable)
    == [("s4", :too_small(:passage_width, 700, 760))]
}

test "flights that pass her limit in different passages each have their obstacle" {
  var venue = stairs([[30], [30], [30]], 800)
  venue.passages["side steps"] = Passage { ..level("street", "landing 1"), steps_mm: [30, 30] }
  venue.places["landing 1"].in_line.push(("side steps", "s2"))
  expect there_and_back(venue).legs[0].findings.map(finding => (finding.at, finding.issue))
    == [("s3", :long_flight(:up, 3, 2)), ("s2", :long_flight(:up, 3, 2))]
}

test "going straight back from a short landing is no way to break up a flight" {
  var her = ines()
  her.with_help = Limits {
    up: Limit { ..her.alone.up, steps_in_a_row: 300 },
    down: Limit { ..her.alone.down, steps_in_a_row: 300 },
  }

  venue = stairs(List.filled<List<Step>>(1000, [30]), 800)
  expect issues(there_and_back(venue, her), :unsuitable)
    == [("s301", :long_flight(:up, 301, 300)), ("s700", :long_flight(:down, 301, 300))]
}

test "dividing a flight with short landings changes no answer" (seed: u64) {
  var rng = random.new(seed)
  her = Traveller { ..draw.random_traveller(edit rng), chair: ines().chair }
  parts = List.filled_by(
    1 + rng.below(5),
    _ => List.filled_by<Step>(1 + rng.below(2), _ => if rng.below(3) == 0 { -30 } else { 30 }),
  )
  whole = there_and_back(stairs([parts.flat_map(steps => steps)], none), her)
  divided = there_and_back(stairs(parts, u32(760 + rng.below(340))), her)
  expect verdicts(divided) == verdicts(whole)
}
