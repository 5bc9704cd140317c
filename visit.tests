// Cases of a whole visit. Those on dead ends, flights, ramps and backing are in src/, and so are
// the tests on drawn venues.
import ./findings { Issue }
import ./src/reports { issues, judged, said, there_and_back, verdicts }
import ./src/samples { ines, level, venue_of }
import ./venue { Passage, Ramp }

fn cafe() -> Venue {
  venue_of([
    ("door", level("street", "room")),
    ("aisle", level("room", "table")),
    ("wc door", level("room", "toilet")),
  ])
}

test "a level cafe is independent, from the street and back to it" {
  report = judged(cafe())
  expect report.verdict == :independent
  expect report.legs.map(leg => leg.route.map(step => step.passage).join(", "))
    == ["door, aisle", "aisle, wc door", "wc door, door"]
  expect report.legs.all(leg => leg.findings.is_empty())
}

test "a slope that she can roll down needs help on the way back" {
  var venue = cafe()
  venue.passages["door"].slope_percent = -8
  report = judged(venue)
  expect report.verdict == :with_help
  expect report.legs.map(leg => leg.verdict) == [:independent, :independent, :with_help]
  expect issues(report, :with_help) == [("door", :steep(:floor, :up, 8, 6))]
}

test "she isn't given a way in if she can't get out again" {
  var venue = cafe()
  venue.passages["door"].steps_mm = [-140]
  report = judged(venue)
  expect report.verdict == :unsuitable
  expect report.legs.all(leg => leg.route.is_empty())
  expect issues(report, :unsuitable) == [("door", :high_step(:up, 140, 120))]
}

test "a toilet that she can enter but can't turn in is unsuitable" {
  var venue = cafe()
  venue.places["toilet"].space_mm = 1200
  report = judged(venue)
  expect report.legs.map(leg => leg.verdict) == [:independent, :unsuitable, :unsuitable]
  expect issues(report, :unsuitable) == [("toilet", :too_small(:turning_space, 1200, 1400))]
  expect there_and_back(venue).verdict == :independent
}

test "an unmeasured doorway is asked about once, and is on no route" {
  var venue = cafe()
  venue.passages["door"].width_mm = none
  report = judged(venue)
  expect report.verdict == :unknown
  expect report.legs.all(leg => leg.route.is_empty())
  expect issues(report, :unknown) == [("door", :gap_unmeasured(:passage_width, 760))]
}

test "a known obstacle outweighs a missing measurement" {
  var venue = cafe()
  venue.passages["door"].width_mm = none
  venue.passages["door"].steps_mm = [170, 170, 170]
  expect judged(venue).verdict == :unsuitable
  expect issues(judged(venue), :unknown) == []
}

test "a measured way with help is chosen over an unmeasured one" {
  var venue = cafe()
  venue.passages["door"].needs_staff = true
  venue.passages["side"] = Passage { from: "street", to: "room" }
  expect judged(venue).verdict == :with_help
  expect issues(judged(venue), :with_help) == [("door", :needs_staff)]
}

test "each entrance's obstacle is given, but not the cellar's" {
  var venue = cafe()
  venue.passages["door"].steps_mm = [200]
  venue.passages["door"].staff_ramp = Ramp { width_mm: 700, slope_percent: 5 }
  venue.passages["side"] = Passage { ..level("street", "room"), width_mm: 600 }
  venue.places["cellar"] = venue.places["room"]
  venue.passages["stairs"] = Passage { ..level("street", "cellar"), steps_mm: [-200, -200, -200] }
  expect Set.of(issues(judged(venue), :unsuitable)) == Set.of([
    ("door", Issue.high_step(:up, 200, 120)),
    ("door", Issue.high_step(:down, 200, 150)),
    ("door", Issue.too_small(:ramp_width, 700, 760)),
    ("side", Issue.too_small(:passage_width, 600, 760)),
  ])
}

test "the questions cover each way that may work, with the help that it would take" {
  var venue = cafe()
  venue.passages["door"].width_mm = none
  venue.passages["side"] = Passage { ..level("street", "room"), steps_mm: none, needs_staff: true }
  report = judged(venue)
  expect issues(report, :unknown) == [
    ("door", :gap_unmeasured(:passage_width, 760)),
    ("side", :steps_unmeasured("street", "room")),
  ]
  expect issues(report, :with_help) == [("side", :needs_staff)]
}

test "the way with the fewest obstacles comes first, and then the one with the fewest questions" {
  var venue = cafe()
  venue.passages["door"].width_mm = 600
  venue.passages["door"].slope_percent = 20
  venue.passages["side"] = Passage { from: "street", to: "room", width_mm: 650 }
  venue.passages["back"] = Passage { ..level("street", "room"), width_mm: 700, steps_mm: [100] }
  expect judged(venue).legs[0].findings.map(finding => finding.at)
    == ["back", "side", "door", "door"]
}

test "a question about steps goes the way that its passage is recorded" {
  venue = venue_of([
    ("front door", Passage { ..level("street", "table"), steps_mm: none }),
    ("side door", Passage { ..level("table", "street"), steps_mm: none }),
  ])
  report = there_and_back(venue)
  expect verdicts(report) == [:unknown, :unknown]
  expect said(report, :unknown).sorted() == [
    "front door: going from street to table, are there any steps? "
      + "How high is each, and does it go up or down?",
    "side door: going from table to street, are there any steps? "
      + "How high is each, and does it go up or down?",
  ]
}

test "an entrance with no exit is an obstacle" {
  var venue = cafe()
  venue.passages["door"].one_way = true
  expect issues(judged(venue), :unsuitable) == [("toilet", :no_way_to("street"))]
}

test "stops and venues that make no sense are refused" {
  expect judge(ines(), cafe(), []) fails BadStops.too_few
  expect judge(ines(), cafe(), ["street"]) fails BadStops.too_few
  expect judge(ines(), cafe(), ["street", "bar"]) fails BadStops.not_recorded("bar")
  expect judge(ines(), cafe(), ["street", "table", "street"]) fails BadStops.repeated("street")

  var venue = cafe()
  venue.passages["hatch"] = level("room", "attic")
  expect judge(ines(), venue, usual_stops) fails Mistake.no_such_place("hatch", "attic")
}
