// Visits through a door with a staff ramp. Backing along one is in backing.tests.
import ../findings { Verdict }
import ./reports { issues, said, there_and_back, verdicts }
import ./samples { ines, one_door, with_run, with_slope }
import ../traveller { Percent, Traveller }
import ../venue { Passage, Ramp, Slope, Venue }
import ../visit { Report }
import ../wording

const lay_ramp = "front door: can staff lay the ramp when I need it?"
const ramp_is = "front door: the staff ramp's slope is"

test "a ramp's slope is worked out from its run, whichever way the door is recorded" {
  var venue = one_door([160], with_run(1600))
  report = there_and_back(venue)
  expect verdicts(report) == [:with_help, :with_help]
  expect report.legs.flat_map(leg => leg.route).map(crossing => crossing.by_ramp) == [true, true]
  expect said(report, :with_help).sorted() == [
    lay_ramp,
    "{ramp_is} 10% downhill, and I can take 8.33% alone. Can someone help?",
    "{ramp_is} 10% uphill, and I can take 6% alone. Can someone help?",
  ]

  edit door = venue.passages["front door"]
  door = Passage { ..door, from: "table", to: "street", steps_mm: [-160] }
  expect there_and_back(venue) == report
}

test "the steps under a ramp are added up, and a millimetre too little run is an obstacle" {
  enough = there_and_back(one_door([20, 160], with_run(1200)))
  expect enough.verdict == :with_help
  expect said(enough, :with_help).sorted() == [
    lay_ramp,
    "{ramp_is} 15% downhill, and I can take 8.33% alone. Can someone help?",
    "{ramp_is} 15% uphill, and I can take 6% alone. Can someone help?",
  ]

  short = there_and_back(one_door([20, 160], with_run(1199)))
  expect verdicts(short) == [:unsuitable, :unsuitable]
  expect said(short, :unsuitable).sorted() == too_steep("15.02%")
}

fn too_steep(slope: Str) -> List<Text> {
  [
    "{ramp_is} {slope} downhill, and I can take 15%.",
    "{ramp_is} {slope} uphill, and I can take 15%.",
    "front door: there's a step of 160 mm down, and I can take 150 mm.",
    "front door: there's a step of 160 mm up, and I can take 120 mm.",
  ]
}

test "a ramp that comes to more than 100% is an ordinary obstacle" {
  report = there_and_back(one_door([160], with_run(100)))
  expect verdicts(report) == [:unsuitable, :unsuitable]
  expect said(report, :unsuitable).sorted() == too_steep("160%")
  expect issues(report, :unsuitable).has(("front door", :steep(:ramp, :up, 160, 15)))
}

test "rounding doesn't bring a ramp within her limit alone" {
  exact = there_and_back(one_door([180], with_run(3000)))
  expect exact.verdict == :with_help and said(exact, :with_help) == [lay_ramp]
  expect said(there_and_back(one_door([180], with_run(2999))), :with_help)
    == [lay_ramp, "{ramp_is} 6.01% uphill, and I can take 6% alone. Can someone help?"]
}

test "a ramp is laid for someone who won't be pushed, if she can take it alone" {
  her = Traveller { ..ines(), with_help: none }
  gentle = there_and_back(one_door([160], with_slope(6)), her)
  expect gentle.verdict == :with_help and said(gentle, :with_help) == [lay_ramp]

  steep = there_and_back(one_door([160], with_slope(6.01)), her)
  expect verdicts(steep) == [:unsuitable, :with_help]
  expect said(steep, :unsuitable).sorted() == [
    "{ramp_is} 6.01% uphill, and I can take 6%.",
    "front door: there's a step of 160 mm up, and I can take 30 mm.",
  ]
}

test "she's asked for the steps if a ramp has a run, and for its slope if it has none" {
  no_steps = there_and_back(one_door(none, with_run(1600)))
  expect verdicts(no_steps) == [:unknown, :unknown]
  expect issues(no_steps, :unknown) == [("front door", :steps_unmeasured("street", "table"))]

  no_run = there_and_back(one_door([160], Ramp { width_mm: 800 }))
  expect verdicts(no_run) == [:unknown, :unknown]
  expect said(no_run, :unknown)
    == ["front door: what is the staff ramp's slope, and which way does it rise?"]
}

test "a run gives no slope over a raised threshold, so she asks for it" {
  var venue = each(one_door([150, -150], with_run(600)), one_door([170, -130], with_run(800)))
  report = there_and_back(venue)
  expect verdicts(report) == [:unknown, :unknown]
  expect said(report, :unknown)
    == ["front door: what is the staff ramp's slope, and which way does it rise?"]

  venue.passages["front door"].staff_ramp = with_slope(12)
  expect there_and_back(venue).verdict == :with_help
}

fn on_hill(slope_percent: Slope?) -> Venue {
  var venue = one_door([160], with_run(1600))
  venue.passages["front door"].slope_percent = slope_percent
  venue
}

// The slopes that she's told the ramp has.
fn ramp_slopes(report: Report) -> Set<Percent> {
  Set.of(
    report.legs
      .flat_map(leg => leg.findings)
      .filter_map(finding => if finding.issue is :steep(:ramp, _, slope, _) { slope } else { none })
  )
}

test "a ramp on a hill is as steep as both together, whichever way the door is recorded" {
  var venue = on_hill(10)
  report = there_and_back(venue)
  expect verdicts(report) == [:unsuitable, :unsuitable]
  expect said(report, :unsuitable).sorted() == too_steep("20%")

  edit door = venue.passages["front door"]
  door = Passage { ..door, from: "table", to: "street", steps_mm: [-160], slope_percent: -10 }
  expect there_and_back(venue) == report
}

test "a hill is only added to a run's slope if it's measured, and goes the same way as the steps" {
  (hill, verdict, slope) = each<(Slope?, Verdict, Percent)>(
    (5, :with_help, 15),
    (5.01, :unsuitable, 15.01),
    (-10, :with_help, 10),
    (none, :unknown, 10),
  )
  report = there_and_back(on_hill(hill))
  expect report.verdict == verdict and ramp_slopes(report).keys() == [slope]
}

test "a hill is never added to a recorded slope" {
  var venue = on_hill(10)
  venue.passages["front door"].staff_ramp = with_slope(10)
  report = there_and_back(venue)
  expect report.verdict == :with_help and ramp_slopes(report).keys() == [10]
}

test "a ramp with a run isn't mentioned if there are no steps" {
  report = there_and_back(one_door([], with_run(1600)))
  expect report.verdict == :independent
  expect not wording.report_text("Cafe", report).contains("ramp")
}
