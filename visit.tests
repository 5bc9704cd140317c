import random
import ./src/draw
import ./findings { Issue }
import ./src/model { Outlook }
import ./src/reports { issues, judged, said, there_and_back, verdicts }
import ./src/samples { ines, level, reversing_ines, venue_of }
import ./src/survey { Survey }
import ./venue { Passage, Ramp, Step }

fn cafe() -> Venue {
  venue_of([
    ("door", level("street", "room")),
    ("aisle", level("room", "table")),
    ("wc door", level("room", "toilet")),
  ])
}

test "a level cafe is independent, from the street and back to it" {
  report = judged(cafe())
  expect report.verdict == :independent
  expect report.legs.map(leg => leg.route.map(step => step.passage).join(", "))
    == ["door, aisle", "aisle, wc door", "wc door, door"]
  expect report.legs.all(leg => leg.findings.is_empty())
}

test "a slope that she can roll down needs help on the way back" {
  var venue = cafe()
  venue.passages["door"].slope_percent = -8
  report = judged(venue)
  expect report.verdict == :with_help
  expect report.legs.map(leg => leg.verdict) == [:independent, :independent, :with_help]
  expect issues(report, :with_help) == [("door", :steep(:floor, :up, 8, 6))]
}

test "she isn't given a way in if she can't get out again" {
  var venue = cafe()
  venue.passages["door"].steps_mm = [-140]
  report = judged(venue)
  expect report.verdict == :unsuitable
  expect report.legs.all(leg => leg.route.is_empty())
  expect issues(report, :unsuitable) == [("door", :high_step(:up, 140, 120))]
}

test "a toilet that she can enter but can't turn in is unsuitable" {
  var venue = cafe()
  venue.places["toilet"].space_mm = 1200
  report = judged(venue)
  expect report.legs.map(leg => leg.verdict) == [:independent, :unsuitable, :unsuitable]
  expect issues(report, :unsuitable) == [("toilet", :too_small(:turning_space, 1200, 1400))]
  expect there_and_back(venue).verdict == :independent
}

test "an unmeasured doorway is asked about once, and is on no route" {
  var venue = cafe()
  venue.passages["door"].width_mm = none
  report = judged(venue)
  expect report.verdict == :unknown
  expect report.legs.all(leg => leg.route.is_empty())
  expect issues(report, :unknown) == [("door", :gap_unmeasured(:passage_width, 760))]
}

test "a known obstacle outweighs a missing measurement" {
  var venue = cafe()
  venue.passages["door"].width_mm = none
  venue.passages["door"].steps_mm = [170, 170, 170]
  expect judged(venue).verdict == :unsuitable
  expect issues(judged(venue), :unknown) == []
}

test "a measured way with help is chosen over an unmeasured one" {
  var venue = cafe()
  venue.passages["door"].needs_staff = true
  venue.passages["side"] = Passage { from: "street", to: "room" }
  expect judged(venue).verdict == :with_help
  expect issues(judged(venue), :with_help) == [("door", :needs_staff)]
}

test "each entrance's obstacle is given, but not the cellar's" {
  var venue = cafe()
  venue.passages["door"].steps_mm = [200]
  venue.passages["door"].staff_ramp = Ramp { width_mm: 700, slope_percent: 5 }
  venue.passages["side"] = Passage { ..level("street", "room"), width_mm: 600 }
  venue.places["cellar"] = venue.places["room"]
  venue.passages["stairs"] = Passage { ..level("street", "cellar"), steps_mm: [-200, -200, -200] }
  expect Set.of(issues(judged(venue), :unsuitable)) == Set.of([
    ("door", Issue.high_step(:up, 200, 120)),
    ("door", Issue.high_step(:down, 200, 150)),
    ("door", Issue.too_small(:ramp_width, 700, 760)),
    ("side", Issue.too_small(:passage_width, 600, 760)),
  ])
}

test "the questions cover each way that may work, with the help that it would take" {
  var venue = cafe()
  venue.passages["door"].width_mm = none
  venue.passages["side"] = Passage { ..level("street", "room"), steps_mm: none, needs_staff: true }
  report = judged(venue)
  expect issues(report, :unknown) == [
    ("door", :gap_unmeasured(:passage_width, 760)),
    ("side", :steps_unmeasured("street", "room")),
  ]
  expect issues(report, :with_help) == [("side", :needs_staff)]
}

test "the way with the fewest obstacles comes first, and then the one with the fewest questions" {
  var venue = cafe()
  venue.passages["door"].width_mm = 600
  venue.passages["door"].slope_percent = 20
  venue.passages["side"] = Passage { from: "street", to: "room", width_mm: 650 }
  venue.passages["back"] = Passage { ..level("street", "room"), width_mm: 700, steps_mm: [100] }
  expect judged(venue).legs[0].findings.map(finding => finding.at)
    == ["back", "side", "door", "door"]
}

test "a question about steps goes the way that its passage is recorded" {
  venue = venue_of([
    ("front door", Passage { ..level("street", "table"), steps_mm: none }),
    ("side door", Passage { ..level("table", "street"), steps_mm: none }),
  ])
  report = there_and_back(venue)
  expect verdicts(report) == [:unknown, :unknown]
  expect said(report, :unknown).sorted() == [
    "front door: going from street to table, are there any steps? "
      + "How high is each, and does it go up or down?",
    "side door: going from table to street, are there any steps? "
      + "How high is each, and does it go up or down?",
  ]
}

test "an entrance with no exit is an obstacle" {
  var venue = cafe()
  venue.passages["door"].one_way = true
  expect issues(judged(venue), :unsuitable) == [("toilet", :no_way_to("street"))]
}

test "stops and venues that make no sense are refused" {
  expect judge(ines(), cafe(), []) fails BadStops.too_few
  expect judge(ines(), cafe(), ["street"]) fails BadStops.too_few
  expect judge(ines(), cafe(), ["street", "bar"]) fails BadStops.not_recorded("bar")
  expect judge(ines(), cafe(), ["street", "table", "street"]) fails BadStops.repeated("street")

  var venue = cafe()
  venue.passages["hatch"] = level("room", "attic")
  expect judge(ines(), venue, usual_stops) fails Mistake.no_such_place("hatch", "attic")
}

fn expect_same_as_model(her: Traveller, venue: Venue) -> Verdict {
  report = judge(her, venue, usual_stops)
  expect report.legs.map(leg => "{leg.from}-{leg.to}")
    == ["street-table", "table-toilet", "toilet-street"]
  expect report.legs.map(leg => Int(leg.verdict)).max() == Int(report.verdict)
  for leg in report.legs {
    expect leg.verdict == model.leg_verdict(her, venue, leg.from, leg.to)
    expect (leg.findings.map(finding => Int(finding.verdict)).max() else 0) == Int(leg.verdict)
    if report.verdict is :independent | :with_help {
      expect Outlook.of(her, venue, leg.verdict).can_take(leg.route, leg.from, leg.to)
    } else {
      expect leg.route.is_empty()
    }
  }

  report.verdict
}

test "random venues get the model's verdicts, with routes and reasons" (
  seed: u64,
  takes_help: Bool,
) {
  var rng = random.new(seed), her = ines()
  if not takes_help { her.with_help = none }
  _ = expect_same_as_model(her, draw.random_venue(edit rng))
}

test "the random venues reach every verdict" {
  var rng = random.new(1), her = ines()
  verdicts = List.filled_by(1000, _ => expect_same_as_model(her, draw.random_venue(edit rng)))
  for verdict in Verdict.all { expect verdicts.count(each => each == verdict) >= 20 }
}

test "random staircases get the model's verdicts, and reach each of them" {
  var rng = random.new(4)
  verdicts = List.filled_by(
    1000,
    _ => expect_same_as_model(draw.random_traveller(edit rng), draw.stair_venue(edit rng)),
  )
  for verdict in Verdict.all { expect verdicts.count(each => each == verdict) >= 20 }
}

// She needn't hear of doubling back on a short landing, or on a floor that she's told she may not
// fit across.
fn excused_floors(survey: Survey, leg: Leg) -> List<Text> {
  survey.venue.places.filter_map((name, place) => {
    is_short = place.space_mm is some(space) and space < survey.her.chair.length_mm
    is_listed = leg.findings.any(
      told => told.at == name
        and told.issue is :too_small(:room_width, _, _) | :gap_unmeasured(:room_width, _)
    )
    if is_short or is_listed { name } else { none }
  })
}

fn expect_true_reasons(survey: Survey, leg: Leg) {
  // Doubling back on a floor with room to turn can't be told from two ways that meet there.
  tight = survey.venue.places.keys().filter(place => not survey.on_turning(place).is_empty())
  on_the_way = survey.on_any_way(
    leg.from,
    leg.to,
    tight,
    met => Int(met.verdict) > Int(leg.verdict),
  ) else {
    expect leg.findings
      == [Finding { at: leg.from, issue: :no_way_to(leg.to), verdict: :unsuitable }]
    return
  }

  // Each has the right place, measurement, direction and limit, and is on a real way to where she's
  // going. So she isn't asked for a turning circle that only a dead end would need.
  expect leg.findings.filter(finding => not on_the_way.has(finding)) == []

  // No way has been overlooked: each runs into an obstacle or a question that's listed.
  if leg.verdict is :unknown | :unsuitable {
    expect survey.on_any_way(
      leg.from,
      leg.to,
      excused_floors(survey, leg),
      met => Int(met.verdict) > Int(leg.verdict)
        or (met.verdict == leg.verdict and leg.findings.has(met)),
    ) is none
  }
}

// Checks what a random traveller is told about a venue, and returns it.
fn expect_true_findings(edit rng: random.Rng, venue: Venue) -> List<Finding> {
  expect_true_findings_for(Survey { her: draw.random_traveller(edit rng), venue })
}

fn expect_true_findings_for(survey: Survey) -> List<Finding> {
  _ = expect_same_as_model(survey.her, survey.venue)
  report = judge(survey.her, survey.venue, usual_stops)
  for leg in report.legs {
    expect_true_reasons(survey, leg)
    if report.verdict is :independent | :with_help {
      expect Set.of(leg.findings) == Set.of(survey.help_along(leg.route))
    }
  }

  told = report.legs.flat_map(leg => leg.findings)
  for verdict in Verdict.all {
    expected = Set.of(told.filter(finding => finding.verdict == verdict))
    expect Set.of(report.findings(verdict)) == expected
    expect report.findings(verdict).size == expected.size
  }

  told
}

test "what she's told is true of the venue, and leaves out no way and no help" (seed: u64) {
  var rng = random.new(seed)
  _ = expect_true_findings(edit rng, draw.random_venue(edit rng))
}

test "every real way through a cramped venue is covered, and no other" (seed: u64) {
  var rng = random.new(seed), venue = draw.cramped_venue(edit rng)
  if rng.below(2) == 0 { draw.add_dead_ends(edit rng, edit venue) }
  _ = expect_true_findings(edit rng, venue)
}

test "what she's told about a staircase is true, and leaves out no way and no help" (seed: u64) {
  var rng = random.new(seed)
  _ = expect_true_findings(edit rng, draw.stair_venue(edit rng))
}

// A finding without its place and its numbers.
fn kind_of(finding: Finding) -> Text {
  "{finding.verdict.name} " + match finding.issue {
    :too_small(gap, _, _) | :gap_unmeasured(gap, _) => "{gap.name}"
    :high_step(direction, _, _) => "high step {direction.name}"
    :many_steps(direction, _, _) => "many steps {direction.name}"
    :long_flight(direction, _, _) => "long flight {direction.name}"
    :steep(surface, direction, _, _) => "steep {surface.name} {direction.name}"
    :no_way_to(_) => "no way"
    :far_to_back(..) => "far to back"
    :high_to_back_over(..) => "high to back over"
    :steps_unmeasured(..) => "steps"
    :distance_unmeasured(_) => "distance"
    else => "{finding.issue}"
  }
}

test "the random visits reach every kind of finding" {
  var rng = random.new(2), kinds = Set<Text>()
  for _ in 0..500 {
    kinds.extend(expect_true_findings(edit rng, draw.random_venue(edit rng)).map(kind_of))
    kinds.extend(expect_true_findings(edit rng, draw.stair_venue(edit rng)).map(kind_of))
  }

  // There are 16 kinds of obstacle, 8 of question and 12 of help.
  expect kinds.size == 16 + 8 + 12
}

// Returns the effort of each leg of a random visit, if it passes.
fn expect_easiest_routes(her: Traveller, venue: Venue) -> List<(Int, Int, Int)> {
  report = judge(her, venue, usual_stops)
  if report.verdict is :unknown | :unsuitable { return [] }

  survey = Survey { her, venue }
  for leg in report.legs {
    outlook = Outlook.of(her, venue, leg.verdict)
    expect outlook.least_effort(leg.from, leg.to, route => survey.effort(route))
      == survey.effort(leg.route)
    expect Set.of(leg.findings) == Set.of(survey.help_along(leg.route))
  }

  report.legs.map(leg => survey.effort(leg.route))
}

test "she gets the fewest tips, then the fewest requests, then the fewest passages" (seed: u64) {
  var rng = random.new(seed)
  _ = expect_easiest_routes(draw.random_traveller(edit rng), draw.hilly_venue(edit rng))
  _ = expect_easiest_routes(draw.random_traveller(edit rng), draw.stair_venue(edit rng))
}

test "the easiest route is found on many staircases, where flights span passages" {
  var rng = random.new(5), her = ines()
  if edit her.with_help is some(helped) {
    helped.up.steps_in_a_row = 4
    helped.down.steps_in_a_row = 4
  }

  for _ in 0..1000 {
    var venue = draw.stair_venue(edit rng)
    steps_mm = List.filled<Step>(2 + rng.below(2), 100)
    venue.passages["side door"] = Passage { ..level("street", "table"), steps_mm }
    _ = expect_easiest_routes(her, venue)
  }
}

test "the hilly venues reach routes with several tips, requests and passages" {
  var rng = random.new(3), efforts = List<(Int, Int, Int)>()
  for _ in 0..1000 {
    efforts += expect_easiest_routes(draw.random_traveller(edit rng), draw.hilly_venue(edit rng))
  }

  expect efforts.count(((tips, _, _)) => tips >= 2) >= 50
  expect efforts.count(((tips, requests, _)) => tips == 0 and requests >= 2) >= 50
  expect efforts.count(((_, _, passages)) => passages >= 3) >= 50
}

test "someone who can reverse gets the model's verdicts, findings and routes" (seed: u64) {
  var rng = random.new(seed)
  var venue = match rng.below(6) {
    0 => draw.random_venue(edit rng)
    1 => draw.stair_venue(edit rng)
    else => draw.nook_venue(edit rng)
  }

  draw.measure_distances(edit rng, edit venue)
  her = draw.reversing_traveller(edit rng)
  _ = expect_true_findings_for(Survey { her, venue })
  _ = expect_easiest_routes(her, venue)
}

test "the nooks reach every verdict, long ways backwards and each finding about backing" {
  set_time_limit(120s)
  var rng = random.new(6), kinds = List<Text>(), reports = List<Report>()
  for _ in 0..2400 {
    survey = Survey { her: reversing_ines(), venue: draw.nook_venue(edit rng) }
    kinds += expect_true_findings_for(survey).map(kind_of)
    _ = expect_easiest_routes(survey.her, survey.venue)
    reports.push(judge(survey.her, survey.venue, usual_stops))
  }

  for verdict in Verdict.all {
    expect reports.count(report => report.verdict == verdict) >= 10
  }

  for kind in ["unsuitable far to back", "unsuitable high to back over", "unknown distance"] {
    expect kinds.count(each => each == kind) >= 50
  }

  legs = reports.flat_map(report => report.legs)
  expect legs.count(leg => leg.route.count(crossing => crossing.backwards) >= 2) >= 20
}

test "ramps with runs get the model's verdicts, findings and routes, and reach each finding" {
  var rng = random.new(7), kinds = List<Text>()
  for _ in 0..400 {
    survey = Survey {
      her: draw.reversing_traveller(edit rng),
      venue: draw.venue_with_runs(edit rng),
    }

    _ = expect_easiest_routes(survey.her, survey.venue)
    kinds += expect_true_findings_for(survey)
      .filter(finding => survey.venue.passages.get(finding.at)?.staff_ramp?.run_mm is not none)
      .map(kind_of)
  }

  for verdict in ["with_help", "unsuitable"] {
    for way in ["up", "down"] {
      expect kinds.count(kind => kind == "{verdict} steep ramp {way}") >= 10
    }
  }
}
