// A ramp must never be steeper than she's told. This is worded without the rounded slope, so a slip
// in that wouldn't get past it. None of this runs.
import ../findings { Finding, Surface, Verdict }
import ./promises
import ./reasons
import ../traveller { Direction, Percent, Traveller }
import ./trips { Crossing }
import ../venue { Step, Venue }
import ../visit

// What a ramp has to climb or descend within its run, on top of the slope of the ground. That's in
// hundredths of a percent, and negative if it goes the other way.
spec data Incline { direction: Direction, height: Int, run: Int, ground: Int }

// This multiplies in place of dividing, so nothing is rounded.
spec fn Incline.is_at_most(self, slope: Percent) -> Bool {
  @height * 10_000 + @ground * @run <= slope.units * @run
}

// It's within her limit alone. Or it's within her limit with help, and she's told to ask for that,
// on a slope that's no gentler. If the steps add to it, that's the ramp's slope.
spec fn Incline.is_within_her_limits(self, her: Traveller, passage: Text, told: [Finding]) -> Bool {
  @is_at_most(her.alone.going(@direction).slope_percent)
    or (her.with_help is some(helped)
      and @is_at_most(helped.going(@direction).slope_percent)
      and any finding in told {
        finding.at == passage
          and finding.verdict == :with_help
          and finding.issue is :steep(surface, named, slope, _)
          and (surface == :ramp or @height == 0)
          and named == @direction
          and @is_at_most(slope)
      })
}

// All the height that these steps gain, or else all that they lose. Neither cancels the other.
spec fn height_of(steps: [Step], is_gain: Bool) -> Int {
  steps.sum(step => if (step > 0) == is_gain { Int(step).abs() } else { 0 })
}

// What a ramp over these steps has to climb and to descend, both on a level part of the passage and
// on its hill. The steps and the hill are signed as they're recorded.
spec fn inclines(steps: [Step], run: Int, hill: Percent, is_as_recorded: Bool) -> [Incline] {
  rising: Direction = if is_as_recorded { :up } else { :down }
  falling: Direction = if is_as_recorded { :down } else { :up }
  gain = Incline { direction: rising, height: height_of(steps, true), run, ground: 0 }
  loss = Incline { direction: falling, height: height_of(steps, false), run, ground: 0 }
  [gain, loss, Incline { ..gain, ground: hill.units }, Incline { ..loss, ground: -hill.units }]
}

// If she takes a ramp that has a run, it has to clear all the steps that go up within that run, and
// all that go down. It may stand on the passage's hill, or on a level part.
spec fn ramp_is_truly_within_limits(
  her: Traveller,
  venue: Venue,
  crossing: Crossing,
  told: [Finding],
) -> Bool {
  if not crossing.by_ramp { return true }
  passage = venue.passages.get(crossing.passage) else return false
  run = passage.staff_ramp?.run_mm else return true
  steps = passage.steps_mm else return false
  hill = passage.slope_percent else return false
  every incline in inclines(steps, run, hill, crossing.from == passage.from) {
    incline.is_within_her_limits(her, crossing.passage, told)
  }
}

// A run never makes a ramp seem gentler than its steps and its hill make it, even by rounding.
pub proof fn runs_never_flatter(her: Traveller, venue: Venue, stops: [Text]) {
  claim if visit.judge(her, venue, stops) returns report {
    every leg in report.legs {
      every crossing in leg.route {
        ramp_is_truly_within_limits(her, venue, crossing, leg.findings)
      }
    }
  }

  if visit.judge(her, venue, stops) returns report and report.verdict.passes() {
    prove every leg in report.legs {
      every at in 0..leg.route.size {
        ramp_is_truly_within_limits(her, venue, leg.route[at], leg.findings)
      }
    } by {
      crossing_is_not_flattered(her, venue, leg.route[at], leg.findings, leg.verdict)
    }
  }
}

proof fn crossing_is_not_flattered(
  her: Traveller,
  venue: Venue,
  crossing: Crossing,
  told: [Finding],
  outlook: Verdict,
) {
  require outlook is :independent | :with_help and promises.can_cross(her, venue, crossing, outlook)
  require every finding: Finding {
    if reasons.on_crossing(her, venue, crossing, finding) { told.has(finding) }
  }

  claim ramp_is_truly_within_limits(her, venue, crossing, told)

  if crossing.by_ramp
      and venue.passages.get(crossing.passage) is some(passage)
      and passage.staff_ramp is some(ramp)
      and ramp.run_mm is some(run)
      and passage.steps_mm is some(steps)
      and passage.slope_percent is some(hill)
      and promises.ramp_slope(ramp, passage) is some(slope) {
    nothing_cancels(steps)
    prove every incline in inclines(steps, run, hill, crossing.from == passage.from) {
      incline.is_within_her_limits(her, crossing.passage, told)
    } by {
      // With steps to clear, it's no steeper than the ramp was judged to be. With none, it's just
      // the hill, which was judged too.
      if incline.height > 0 {
        is_as_judged(incline, :ramp, slope.abs(), her, venue, crossing, told)
      } else if incline.ground > 0 {
        is_as_judged(incline, :floor, hill.abs(), her, venue, crossing, told)
      }
    }
  }
}

// An incline is within her limits if it's no steeper than a slope that was judged.
proof fn is_as_judged(
  incline: Incline,
  surface: Surface,
  slope: Percent,
  her: Traveller,
  venue: Venue,
  crossing: Crossing,
  told: [Finding],
) {
  spec alone = her.alone.going(incline.direction).slope_percent
  spec request = Finding {
    at: crossing.passage,
    issue: :steep(surface, incline.direction, slope, alone),
    verdict: :with_help,
  }

  require incline.run > 0 and incline.height >= 0
  require (incline.height * 10_000).ceil_div(incline.run) + incline.ground <= slope.units
  require surface == :ramp or incline.height == 0
  require slope <= promises.limit(her, incline.direction == :up, :with_help).slope_percent
  require slope <= alone or reasons.on_crossing(her, venue, crossing, request)
  require every finding: Finding {
    if reasons.on_crossing(her, venue, crossing, finding) { told.has(finding) }
  }

  claim incline.is_within_her_limits(her, crossing.passage, told)

  prove incline.is_at_most(slope)
}

proof fn nothing_cancels(steps: [Step]) {
  require promises.go_one_way(steps)

  spec rise = steps.sum(step => Int(step))
  claim height_of(steps, true) == max(rise, 0) and height_of(steps, false) == max(-rise, 0)

  decreases steps.size

  if steps.size > 0 { nothing_cancels(steps[..steps.size - 1]) }
}

// If she takes a ramp that's recorded as level, nothing under it is higher than either of its ends.
spec fn level_ramp_lies_flat(venue: Venue, crossing: Crossing) -> Bool {
  passage = venue.passages.get(crossing.passage) else return false
  if not crossing.by_ramp or passage.staff_ramp?.slope_percent != 0 { return true }
  steps = passage.steps_mm else return false
  every count in 0..=steps.size {
    steps[..count].sum(step => Int(step)) <= 0 and steps[count..].sum(step => Int(step)) >= 0
  }
}

// She's never told that a ramp is level if it has to climb.
pub proof fn level_ramps_never_climb(her: Traveller, venue: Venue, stops: [Text]) {
  claim if visit.judge(her, venue, stops) returns report {
    every leg in report.legs {
      every crossing in leg.route { level_ramp_lies_flat(venue, crossing) }
    }
  }

  if visit.judge(her, venue, stops) returns report and report.verdict.passes() {
    prove every leg in report.legs {
      every at in 0..leg.route.size { level_ramp_lies_flat(venue, leg.route[at]) }
    } by {
      crossing_lies_flat(her, venue, leg.route[at], leg.verdict)
    }
  }
}

proof fn crossing_lies_flat(her: Traveller, venue: Venue, crossing: Crossing, outlook: Verdict) {
  require outlook is :independent | :with_help and promises.can_cross(her, venue, crossing, outlook)
  require promises.is_consistent(venue)
  claim level_ramp_lies_flat(venue, crossing)
}
