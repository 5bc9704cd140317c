// Compares reports on drawn venues with what the slow models say. model.tests gives the verdicts
// and the routes, and survey.tests gives the findings.
import random
import ./draw
import ../findings { Finding, Verdict }
import ./model { Outlook }
import ./samples { ines, level, reversing_ines }
import ./survey { Survey }
import ../traveller { Traveller }
import ../venue { Passage, Step, Venue }
import ../visit { Leg, Report, judge, usual_stops }

fn expect_same_as_model(her: Traveller, venue: Venue) -> Verdict {
  report = judge(her, venue, usual_stops)
  expect report.legs.map(leg => "{leg.from}-{leg.to}")
    == ["street-table", "table-toilet", "toilet-street"]
  expect report.legs.map(leg => Int(leg.verdict)).max() == Int(report.verdict)
  for leg in report.legs {
    expect leg.verdict == model.leg_verdict(her, venue, leg.from, leg.to)
    expect (leg.findings.map(finding => Int(finding.verdict)).max() else 0) == Int(leg.verdict)
    if report.verdict is :independent | :with_help {
      expect Outlook.of(her, venue, leg.verdict).can_take(leg.route, leg.from, leg.to)
    } else {
      expect leg.route.is_empty()
    }
  }

  report.verdict
}

test "random venues get the model's verdicts, with routes and reasons" (
  seed: u64,
  takes_help: Bool,
) {
  var rng = random.new(seed), her = ines()
  if not takes_help { her.with_help = none }
  _ = expect_same_as_model(her, draw.random_venue(edit rng))
}

test "the random venues reach every verdict" {
  var rng = random.new(1), her = ines()
  verdicts = List.filled_by(1000, _ => expect_same_as_model(her, draw.random_venue(edit rng)))
  for verdict in Verdict.all { expect verdicts.count(each => each == verdict) >= 20 }
}

test "random staircases get the model's verdicts, and reach each of them" {
  var rng = random.new(4)
  verdicts = List.filled_by(
    1000,
    _ => expect_same_as_model(draw.random_traveller(edit rng), draw.stair_venue(edit rng)),
  )
  for verdict in Verdict.all { expect verdicts.count(each => each == verdict) >= 20 }
}

// She needn't hear of doubling back on a short landing, or on a floor that she's told she may not
// fit across.
fn excused_floors(survey: Survey, leg: Leg) -> List<Text> {
  survey.venue.places.filter_map((name, place) => {
    is_short = place.space_mm is some(space) and space < survey.her.chair.length_mm
    is_listed = leg.findings.any(
      told => told.at == name
        and told.issue is :too_small(:room_width, _, _) | :gap_unmeasured(:room_width, _)
    )
    if is_short or is_listed { name } else { none }
  })
}

fn expect_true_reasons(survey: Survey, leg: Leg) {
  // Doubling back on a floor with room to turn can't be told from two ways that meet there.
  tight = survey.venue.places.keys().filter(place => not survey.on_turning(place).is_empty())
  on_the_way = survey.on_any_way(
    leg.from,
    leg.to,
    tight,
    met => Int(met.verdict) > Int(leg.verdict),
  ) else {
    expect leg.findings
      == [Finding { at: leg.from, issue: :no_way_to(leg.to), verdict: :unsuitable }]
    return
  }

  // Each has the right place, measurement, direction and limit, and is on a real way to where she's
  // going. So she isn't asked for a turning circle that only a dead end would need.
  expect leg.findings.filter(finding => not on_the_way.has(finding)) == []

  // No way has been overlooked: each runs into an obstacle or a question that's listed.
  if leg.verdict is :unknown | :unsuitable {
    expect survey.on_any_way(
      leg.from,
      leg.to,
      excused_floors(survey, leg),
      met => Int(met.verdict) > Int(leg.verdict)
        or (met.verdict == leg.verdict and leg.findings.has(met)),
    ) is none
  }
}

// Checks what a random traveller is told about a venue, and returns it.
fn expect_true_findings(edit rng: random.Rng, venue: Venue) -> List<Finding> {
  expect_true_findings_for(Survey { her: draw.random_traveller(edit rng), venue })
}

fn expect_true_findings_for(survey: Survey) -> List<Finding> {
  _ = expect_same_as_model(survey.her, survey.venue)
  report = judge(survey.her, survey.venue, usual_stops)
  for leg in report.legs {
    expect_true_reasons(survey, leg)
    if report.verdict is :independent | :with_help {
      expect Set.of(leg.findings) == Set.of(survey.help_along(leg.route))
    }
  }

  told = report.legs.flat_map(leg => leg.findings)
  for verdict in Verdict.all {
    expected = Set.of(told.filter(finding => finding.verdict == verdict))
    expect Set.of(report.findings(verdict)) == expected
    expect report.findings(verdict).size == expected.size
  }

  told
}

test "what she's told is true of the venue, and leaves out no way and no help" (seed: u64) {
  var rng = random.new(seed)
  _ = expect_true_findings(edit rng, draw.random_venue(edit rng))
}

test "every real way through a cramped venue is covered, and no other" (seed: u64) {
  var rng = random.new(seed), venue = draw.cramped_venue(edit rng)
  if rng.below(2) == 0 { draw.add_dead_ends(edit rng, edit venue) }
  _ = expect_true_findings(edit rng, venue)
}

test "what she's told about a staircase is true, and leaves out no way and no help" (seed: u64) {
  var rng = random.new(seed)
  _ = expect_true_findings(edit rng, draw.stair_venue(edit rng))
}

// A finding without its place and its numbers.
fn kind_of(finding: Finding) -> Text {
  "{finding.verdict.name} " + match finding.issue {
    :too_small(gap, _, _) | :gap_unmeasured(gap, _) => "{gap.name}"
    :high_step(direction, _, _) => "high step {direction.name}"
    :many_steps(direction, _, _) => "many steps {direction.name}"
    :long_flight(direction, _, _) => "long flight {direction.name}"
    :steep(surface, direction, _, _) => "steep {surface.name} {direction.name}"
    :no_way_to(_) => "no way"
    :far_to_back(..) => "far to back"
    :high_to_back_over(..) => "high to back over"
    :steps_unmeasured(..) => "steps"
    :distance_unmeasured(_) => "distance"
    else => "{finding.issue}"
  }
}

test "the random visits reach every kind of finding" {
  var rng = random.new(2), kinds = Set<Text>()
  for _ in 0..500 {
    kinds.extend(expect_true_findings(edit rng, draw.random_venue(edit rng)).map(kind_of))
    kinds.extend(expect_true_findings(edit rng, draw.stair_venue(edit rng)).map(kind_of))
  }

  // There are 16 kinds of obstacle, 8 of question and 12 of help.
  expect kinds.size == 16 + 8 + 12
}

// Returns the effort of each leg of a random visit, if it passes.
fn expect_easiest_routes(her: Traveller, venue: Venue) -> List<(Int, Int, Int)> {
  report = judge(her, venue, usual_stops)
  if report.verdict is :unknown | :unsuitable { return [] }

  survey = Survey { her, venue }
  for leg in report.legs {
    outlook = Outlook.of(her, venue, leg.verdict)
    expect outlook.least_effort(leg.from, leg.to, route => survey.effort(route))
      == survey.effort(leg.route)
    expect Set.of(leg.findings) == Set.of(survey.help_along(leg.route))
  }

  report.legs.map(leg => survey.effort(leg.route))
}

test "she gets the fewest tips, then the fewest requests, then the fewest passages" (seed: u64) {
  var rng = random.new(seed)
  _ = expect_easiest_routes(draw.random_traveller(edit rng), draw.hilly_venue(edit rng))
  _ = expect_easiest_routes(draw.random_traveller(edit rng), draw.stair_venue(edit rng))
}

test "the easiest route is found on many staircases, where flights span passages" {
  var rng = random.new(5), her = ines()
  if edit her.with_help is some(helped) {
    helped.up.steps_in_a_row = 4
    helped.down.steps_in_a_row = 4
  }

  for _ in 0..1000 {
    var venue = draw.stair_venue(edit rng)
    steps_mm = List.filled<Step>(2 + rng.below(2), 100)
    venue.passages["side door"] = Passage { ..level("street", "table"), steps_mm }
    _ = expect_easiest_routes(her, venue)
  }
}

test "the hilly venues reach routes with several tips, requests and passages" {
  var rng = random.new(3), efforts = List<(Int, Int, Int)>()
  for _ in 0..1000 {
    efforts += expect_easiest_routes(draw.random_traveller(edit rng), draw.hilly_venue(edit rng))
  }

  expect efforts.count(((tips, _, _)) => tips >= 2) >= 50
  expect efforts.count(((tips, requests, _)) => tips == 0 and requests >= 2) >= 50
  expect efforts.count(((_, _, passages)) => passages >= 3) >= 50
}

test "someone who can reverse gets the model's verdicts, findings and routes" (seed: u64) {
  var rng = random.new(seed)
  var venue = match rng.below(6) {
    0 => draw.random_venue(edit rng)
    1 => draw.stair_venue(edit rng)
    else => draw.nook_venue(edit rng)
  }

  draw.measure_distances(edit rng, edit venue)
  her = draw.reversing_traveller(edit rng)
  _ = expect_true_findings_for(Survey { her, venue })
  _ = expect_easiest_routes(her, venue)
}

test "the nooks reach every verdict, long ways backwards and each finding about backing" {
  set_time_limit(120s)
  var rng = random.new(6), kinds = List<Text>(), reports = List<Report>()
  for _ in 0..2400 {
    survey = Survey { her: reversing_ines(), venue: draw.nook_venue(edit rng) }
    kinds += expect_true_findings_for(survey).map(kind_of)
    _ = expect_easiest_routes(survey.her, survey.venue)
    reports.push(judge(survey.her, survey.venue, usual_stops))
  }

  for verdict in Verdict.all {
    expect reports.count(report => report.verdict == verdict) >= 10
  }

  for kind in ["unsuitable far to back", "unsuitable high to back over", "unknown distance"] {
    expect kinds.count(each => each == kind) >= 50
  }

  legs = reports.flat_map(report => report.legs)
  expect legs.count(leg => leg.route.count(crossing => crossing.backwards) >= 2) >= 20
}

test "ramps with runs get the model's verdicts, findings and routes, and reach each finding" {
  var rng = random.new(7), kinds = List<Text>()
  for _ in 0..400 {
    survey = Survey {
      her: draw.reversing_traveller(edit rng),
      venue: draw.venue_with_runs(edit rng),
    }

    _ = expect_easiest_routes(survey.her, survey.venue)
    kinds += expect_true_findings_for(survey)
      .filter(finding => survey.venue.passages.get(finding.at)?.staff_ramp?.run_mm is not none)
      .map(kind_of)
  }

  for verdict in ["with_help", "unsuitable"] {
    for way in ["up", "down"] {
      expect kinds.count(kind => kind == "{verdict} steep ramp {way}") >= 10
    }
  }
}
