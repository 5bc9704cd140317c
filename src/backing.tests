import ../findings { Verdict }
import ./reports { all_said, judged, said, there_and_back, verdicts }
import ./samples { ines, level, one_door, reversing_ines, venue_of, with_run, with_slope }
import ../venue { Distance, Passage, Place, Ramp, Slope, Step }
import ../visit { Report }
import ../wording

const no_turning = "toilet: the clear circle to turn in is 1200 mm, and I need 1400 mm."

fn measured(from: Str, to: Str, distance_mm: Distance) -> Passage {
  Passage { ..level(from, to), distance_mm }
}

fn small_toilet() -> Venue {
  var venue = venue_of([
    ("front door", level("street", "hall")),
    ("toilet door", measured("hall", "toilet", 1500)),
  ])
  venue.places["street"].space_mm = 1500
  venue.places["hall"].space_mm = 1500
  venue.places["toilet"].space_mm = 1200
  venue
}

// These visits are for Ines, when she can reverse.
fn to_toilet(venue: Venue) -> Report { judged(venue, reversing_ines(), ["street", "toilet"]) }

fn to_table(venue: Venue) -> Report { there_and_back(venue, reversing_ines()) }

// The passages that she backs through, on each leg.
fn backed(report: Report) -> List<Text> {
  report.legs.map(
    leg => leg.route.filter(each => each.backwards).map(each => each.passage).join(", ")
  )
}

fn how_far(passage: Str) -> Text {
  "{passage}: how far is it, from the middle of one place to the middle of the next? "
    + "I can back 2000 mm in all."
}

test "she backs out of a toilet that she can't turn in, if she can reverse" {
  expect wording.report_text("Cafe", to_toilet(small_toilet())).lines() == [
    "Cafe: independent",
    "",
    "From street to toilet: independent",
    "  by front door to hall",
    "  by toilet door to toilet",
    "From toilet to street: independent",
    "  by toilet door to hall, backwards",
    "  by front door to street",
  ]

  report = judged(small_toilet(), ines(), ["street", "toilet"])
  expect verdicts(report) == [:unsuitable, :unsuitable] and all_said(report) == [no_turning]
}

test "the toilet has to hold her chair, and she turns there if it holds her circle" {
  var venue = small_toilet()
  venue.places["toilet"].space_mm = 1100
  expect to_toilet(venue).verdict == :independent

  venue.places["toilet"].space_mm = 1099
  expect verdicts(to_toilet(venue)) == [:unsuitable, :unsuitable]
  expect all_said(to_toilet(venue)) == [
    "toilet: the clear circle to turn in is 1099 mm, and I need 1400 mm.",
    "toilet: the widest clear circle of floor is 1099 mm, and I need 1100 mm.",
  ]

  venue.places["toilet"].space_mm = 1400
  expect to_toilet(venue).verdict == :independent and backed(to_toilet(venue)) == ["", ""]
}

fn toilet_behind_lobby(arch_mm: Distance) -> Venue {
  var venue = small_toilet()
  venue.passages["arch"] = measured("hall", "lobby", arch_mm)
  venue.passages["toilet door"] = measured("lobby", "toilet", 800)
  venue.places["lobby"] = Place { space_mm: 800, in_line: [("arch", "toilet door")] }
  venue
}

test "the distances that she backs through are added up" {
  report = to_toilet(toilet_behind_lobby(1200))
  expect report.verdict == :independent and backed(report) == ["", "toilet door, arch"]

  too_far = to_toilet(toilet_behind_lobby(1201))
  expect verdicts(too_far) == [:independent, :unsuitable]
  expect all_said(too_far) == [
    "arch: backing out, that makes 2001 mm, and I can back 2000 mm.",
    "lobby: the clear circle to turn in is 800 mm, and I need 1400 mm.",
    no_turning,
  ]
}

test "she can back all the way to the street, once that distance is measured" {
  var venue = small_toilet()
  venue.places["hall"] = Place { space_mm: 1200, in_line: [("front door", "toilet door")] }
  expect verdicts(to_toilet(venue)) == [:independent, :unknown]
  expect all_said(to_toilet(venue)) == [how_far("front door")]

  venue.passages["front door"].distance_mm = 500
  expect to_toilet(venue).verdict == :independent
  expect backed(to_toilet(venue)) == ["", "toilet door, front door"]
}

test "a step has to be low enough to back over, even with help" {
  var venue = small_toilet()
  venue.passages["toilet door"].steps_mm = [20]
  expect to_toilet(venue).verdict == :independent

  venue.passages["toilet door"].steps_mm = [21]
  expect verdicts(to_toilet(venue)) == [:independent, :unsuitable]
  expect all_said(to_toilet(venue))
    == ["toilet door: there's a step of 21 mm, and I can back over 20 mm.", no_turning]
}

test "a slope is judged in the direction that she's moving" {
  var venue = small_toilet()
  venue.passages["toilet door"].slope_percent = -7
  report = to_toilet(venue)
  expect verdicts(report) == [:independent, :with_help] and backed(report) == ["", "toilet door"]
  expect all_said(report)
    == ["toilet door: the slope is 7% uphill, and I can take 6% alone. Can someone help?"]
}

test "an unmeasured toilet is asked about both for turning and for backing out" {
  var venue = small_toilet()
  venue.places["toilet"].space_mm = none
  venue.passages["toilet door"].distance_mm = none
  expect verdicts(to_toilet(venue)) == [:unknown, :unknown]
  expect all_said(to_toilet(venue)) == [
    how_far("toilet door"),
    "toilet: what is the clear circle to turn in? I need 1400 mm.",
    "toilet: what is the widest clear circle of floor? I need 1100 mm.",
  ]
}

test "she doesn't back out of a stop with two passages, or out of the first" {
  var two_doors = small_toilet()
  two_doors.passages["second door"] = two_doors.passages["toilet door"]
  expect verdicts(to_toilet(two_doors)) == [:unsuitable, :unsuitable]
  expect all_said(to_toilet(two_doors)) == [no_turning]

  var venue = small_toilet()
  venue.places["street"].space_mm = 1200
  venue.passages["front door"].distance_mm = 500
  report = to_toilet(venue)
  expect verdicts(report) == [:unsuitable, :unsuitable]
  expect all_said(report) == ["street: the clear circle to turn in is 1200 mm, and I need 1400 mm."]
  expect verdicts(judged(venue, reversing_ines(), ["street", "toilet", "street", "hall"]))
    == List.filled(4, Verdict.unsuitable)
}

// A table that she can't turn at, behind the only door.
fn small_table(steps_mm: List<Step>?, staff_ramp: Ramp?, distance_mm: Distance?) -> Venue {
  var venue = one_door(steps_mm, staff_ramp)
  venue.passages["front door"].distance_mm = distance_mm
  venue.places["table"].space_mm = 1200
  venue
}

test "a second passage stops her backing out, even if it's too narrow for her" {
  var venue = small_table([], none, 500)
  expect to_table(venue).verdict == :independent and backed(to_table(venue)) == ["", "front door"]

  venue.passages["gap"] = Passage { ..level("street", "table"), width_mm: 400 }
  expect verdicts(to_table(venue)) == [:unsuitable, :unsuitable]
  expect all_said(to_table(venue))
    == ["table: the clear circle to turn in is 1200 mm, and I need 1400 mm."]
}

test "steps that she backs over are one flight if the lobby between them is short" {
  var venue = small_table([], none, 500)
  venue.passages["front door"] = Passage { ..measured("lobby", "table", 500), steps_mm: [20] }
  venue.passages["arch"] = Passage { ..measured("street", "lobby", 500), steps_mm: [20] }
  venue.places["lobby"] = Place { space_mm: 1099, in_line: [("arch", "front door")] }
  report = to_table(venue)
  expect verdicts(report) == [:with_help, :with_help] and backed(report) == ["", "front door, arch"]
  expect all_said(report) == [
    "arch: with the steps before it, that makes 2 steps down in a row, and I can take 1 alone. "
      + "Can someone help?",
    "front door: with the steps before it, that makes 2 steps up in a row, and I can take 1 alone. "
      + "Can someone help?",
  ]

  venue.places["lobby"].space_mm = 1100
  expect to_table(venue).verdict == :independent
}

test "each stop starts a new count" {
  var venue = small_toilet()
  venue.passages["aisle"] = measured("hall", "table", 2000)
  venue.places["table"] = Place { space_mm: 1100 }
  report = judged(venue, reversing_ines())
  expect report.verdict == :independent and backed(report) == ["", "aisle", "toilet door"]
}

test "she backs down a staff ramp, over a step that's too high" {
  var venue = small_toilet()
  venue.passages["toilet door"].steps_mm = [25]
  venue.passages["toilet door"].staff_ramp = with_slope(5)
  expect wording.report_text("Cafe", to_toilet(venue)).lines()[5..8] == [
    "From toilet to street: with help",
    "  by toilet door to hall, backwards, on the staff ramp",
    "  by front door to street",
  ]
}

test "she's asked about an unmeasured distance, even if the measured ones use up her limit" {
  var venue = toilet_behind_lobby(1)
  venue.passages["arch"].distance_mm = none
  venue.passages["toilet door"].distance_mm = 2000
  expect to_toilet(venue).verdict == :unknown and all_said(to_toilet(venue)) == [how_far("arch")]
}

test "she only backs into the next stop if she can turn there" {
  var venue = small_toilet()
  venue.passages["aisle"] = measured("hall", "table", 500)
  venue.places["table"] = Place { space_mm: 1400 }
  venue.places["hall"] = Place {
    space_mm: 900,
    in_line: [("front door", "toilet door"), ("toilet door", "aisle"), ("aisle", "front door")],
  }

  her = reversing_ines()
  stops: List<Text> = ["street", "toilet", "table"]
  expect backed(judged(venue, her, stops)) == ["", "toilet door, aisle", ""]

  venue.places["table"].space_mm = 1399
  venue.passages["front door"].distance_mm = 501
  expect judged(venue, her, stops).legs[1].verdict == :unsuitable

  // She can still back to the street, turn there and drive in.
  venue.passages["front door"].distance_mm = 500
  expect backed(judged(venue, her, stops)) == ["", "toilet door, front door", "aisle, front door"]
}

test "ways that pass her limit by different amounts each have their obstacle" {
  var venue = toilet_behind_lobby(300)
  venue.passages["side arch"] = measured("hall", "lobby", 400)
  venue.passages["front door"].distance_mm = 1000
  venue.places["lobby"].in_line.push(("side arch", "toilet door"))
  venue.places["hall"] = Place {
    space_mm: 900,
    in_line: [("front door", "arch"), ("front door", "side arch")],
  }

  expect all_said(to_toilet(venue)).filter(line => line.contains("backing out")) == [
    "front door: backing out, that makes 2100 mm, and I can back 2000 mm.",
    "front door: backing out, that makes 2200 mm, and I can back 2000 mm.",
  ]
}

fn expect_too_far(venue: Venue, passage: Str, total: Str) {
  report = to_table(venue)
  expect verdicts(report) == [:with_help, :unsuitable]
  expect all_said(report)
    .has("{passage}: backing out, that makes {total} mm, and I can back 2000 mm.")
}

test "she backs down a ramp that has a run" {
  forwards = there_and_back(one_door([160], with_run(1600)))
  report = to_table(small_table([160], with_run(1600), 2000))
  expect report.verdict == :with_help and said(report, :with_help) == said(forwards, :with_help)
  expect wording.report_text("Cafe", report)
    .lines()
    .has("  by front door to street, backwards, on the staff ramp")
}

test "she doesn't back down a ramp that's longer than she can back" {
  ramp = each(with_run(3000), with_slope(6))
  expect_too_far(small_table([180], ramp, each<Distance?>(2000, none)), "front door", "3000")
}

test "a ramp that's short enough doesn't stand in for an unmeasured distance" {
  report = to_table(small_table([180], with_run(1600), none))
  expect verdicts(report) == [:with_help, :unknown]
  expect said(report, :unknown) == [how_far("front door")]
}

test "a recorded slope gives a ramp its length, rounded up" {
  expect to_table(small_table([160], with_slope(8), 500)).verdict == :with_help
  expect_too_far(small_table([160], with_slope(7.99), 500), "front door", "2003")
}

test "a hill makes a ramp steeper, but she only backs the length of its run" {
  var venue = small_table([160], with_run(2000), 500)
  venue.passages["front door"].slope_percent = 5
  report = to_table(venue)
  expect report.verdict == :with_help and backed(report) == ["", "front door"]
  expect report.legs[1].route.all(crossing => crossing.by_ramp)
  expect report.findings(:with_help).map(finding => finding.issue)
    == [:needs_ramp, :steep(:ramp, :up, 13, 6), :steep(:ramp, :down, 13, 8.33)]

  venue.passages["front door"].staff_ramp = with_run(2001)
  expect_too_far(venue, "front door", "2001")
}

test "a ramp's length is added to the rest of her way back" {
  var venue = small_table([160], with_run(1600), 500)
  venue.passages["front door"].from = "lobby"
  venue.passages["arch"] = measured("street", "lobby", 400)
  venue.places["lobby"] = Place { space_mm: 800, in_line: [("arch", "front door")] }
  expect to_table(venue).verdict == :with_help
  expect backed(to_table(venue)) == ["", "front door, arch"]

  venue.passages["arch"].distance_mm = 401
  expect_too_far(venue, "arch", "2001")
}

test "a ramp over a raised threshold is as long as both its sides" {
  expect to_table(small_table([120, -120], with_slope(12), 500)).verdict == :with_help
  expect_too_far(
    small_table([150, -150], with_slope(each<Slope>(12, -12)), 500),
    "front door",
    "2500",
  )
}

test "a ramp has no length if it's level, or if it has no run and lacks a measurement" {
  expect to_table(small_table([-400, 400], with_slope(0), 2000)).verdict == :with_help
  expect verdicts(to_table(small_table(none, with_slope(0.01), 2000))) == [:unknown, :unknown]
  expect verdicts(to_table(small_table([900], Ramp { width_mm: 800 }, 2000)))
    == [:unknown, :unknown]
}

test "a ramp's length only counts when she backs along it" {
  expect to_table(small_table([20], with_run(3000), 2000)).verdict == :independent

  var venue = small_table([180], with_run(3000), 2000)
  venue.places["table"].space_mm = 1400
  expect to_table(venue).verdict == :with_help
}

test "she's told the true length of a ramp that's longer than an Int can hold" {
  steps_mm = List.filled<Step>(500_000, 2_000_000_000)
  report = to_table(small_table(steps_mm, with_slope(0.01), 500))
  expect all_said(report)
    .has("front door: backing out, that makes 10000000000000000000 mm, and I can back 2000 mm.")
}
