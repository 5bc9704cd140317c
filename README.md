# Will This Venue Work

Judges a venue against one wheelchair user's own limits, from street to table to toilet and back
out. It's a library, with a small command that drives it.

| Answer | Meaning |
|-|-|
| independent | She can make the whole visit by herself. |
| with help | She can make it, if she's pushed, a ramp is brought or a door is opened. |
| unknown | It depends on something that nobody has measured. |
| unsuitable | No recorded way works, whatever the missing measurements turn out to be. |

## The command
    stet build src/venue/main.stet -o tmp/venue
    tmp/venue examples/ines.json examples/tasca.json

prints

    Tasca do Monte: unknown

    From street to table: with help
    From table to toilet: unknown
    From toilet to street: unknown

    Phone ahead to ask:
    - toilet door: what is the clear width? I need 760 mm.

    Phone ahead to arrange help:
    - front door: can staff lay the ramp when I need it?
    - front door: the staff ramp's slope is 12% uphill, and I can take 6% alone. Can someone help?
    - front door: the staff ramp's slope is 12% downhill, and I can take 8.33% alone. Can someone help?

Add the answers to the venue's file, and run it again. A visit that passes comes with its routes.
The stops are the places named `street`, `table` and `toilet`, unless you list your own. The way
back to the first is always checked too:

    tmp/venue examples/ines.json examples/tasca.json street table

It exits with 0 if the visit passes, alone or with help, 1 if it's unknown or unsuitable, 2 for bad
input, and 3 if the report couldn't be written. A bad value or an unknown field in a place or a passage
is refused by name:

    venue: tasca.json: in the passage 'front door', width_mm: must be a whole number

## The two files
Lengths are whole millimetres. Recorded slopes are percentages up to 100, with at most two decimals.

**The traveller** ([examples/ines.json](examples/ines.json)) has:
- `chair`: its `width_mm` and `length_mm`, the `turning_circle_mm` that she needs, and the
  `spare_width_mm` that she wants for her hands, both sides together.
- `alone`: for `up` and for `down`, the highest `step_mm`, the most `steps_in_a_row` and the steepest
  `slope_percent` that she can take.
- `with_help`: the same when she's pushed or tipped. Leave it out if she doesn't allow that.
- `reversing`: the furthest `distance_mm` that she backs in one go, and the highest `step_mm` that she
  backs over. Leave it out if she doesn't back out of anywhere.

**The venue** ([examples/tasca.json](examples/tasca.json)) has a `name`, and `places` and `passages`
by name. **A measurement that's left out or null is unmeasured.** A passage is straight, so record
each corner as a place.

| A place's field | Meaning |
|-|-|
| `space_mm` | The diameter of the largest circle of clear, level floor. It has to hold her turning circle at each stop that she can't back out of, and wherever she changes direction. |
| `in_line` | Pairs of passages that face each other. Between those, the space only has to be as wide as she needs. |

| A passage's field | Meaning |
|-|-|
| `from`, `to` | The places that it joins. |
| `width_mm` | The clear width, at its narrowest. |
| `steps_mm` | Each step's height, going from `from` to `to`, and negative if it goes down. `[]` is no steps, and `[20, -20]` is a raised threshold. A question about steps names `from` and `to`, whichever way she travels. |
| `slope_percent` | The steepest slope, signed in the same way. Record a rise and a fall as two passages. |
| `distance_mm` | From the middle of one place to the middle of the other, and never 0. It only matters when she backs through the passage. |
| `staff_ramp` | A ramp that staff can lay over the steps, with its `width_mm` and either its signed `slope_percent` or its `run_mm`, but not both. A 0% ramp is refused if its measured steps don't add up to zero, or ever rise above where they start, so it may only lie over a gutter. Any other recorded slope is believed. |
| `lift` | Makes the passage a lift, whose `length_mm` has to hold the chair. |
| `needs_staff` | True if staff have to unlock it or work it. |
| `one_way` | True if it can't be taken from `to` to `from`. |

A ramp's `run_mm` is how far it reaches from end to end when it's laid, measured on the level, and is
never 0. Its slope is then the passage's steps added up, divided by the run, and rounded away from
zero to two decimals. This one is 10%:

    "steps_mm": [160], "staff_ramp": {"width_mm": 800, "run_mm": 1600}

If the passage's own slope is measured, and has the same sign as the steps, it's added, so on a 10%
hill that ramp is 20%. Nothing is ever added to a recorded slope. **The hill is taken to lie under the
ramp, so where it doesn't, record the ramp's slope.**

A ramp that comes to more than 100% is an ordinary obstacle. If the steps are unmeasured, she's asked
about them, and not about the slope. Over steps that go both up and down, a run gives no slope, so
she's asked for it. **Record the answer in place of the run.**

Her limits on steps in a row apply to a whole flight, up and down counted apart. A landing is short
if its `space_mm` is less than her chair's length, and steps with only short landings between them
are one flight. A passage with no steps ends a flight, and so does one that she takes by its ramp.
**A distance doesn't end a flight, so record a long corridor as a step-free passage of its own.** As
a narrow place between two steps, it would count as a short landing.

With `reversing`, she can back out of a stop that she can't turn in. **That's only from a stop with
exactly one recorded passage, and never from the place where the visit starts.** Other stops and all
corners need her whole circle. Such a stop need only hold her chair: a circle of its length, or of
the width that she needs if that's more. She drives in forwards, and backs out in a straight line to
the first floor that holds her turning circle. The route shows it:

    From toilet to street: independent
      by toilet door to hall, backwards
      by front door to street

The distances that she backs through add up to no more than hers, and no step that she backs over is
higher than her reversing `step_mm`, even with help. Her other limits apply as well, in the direction
that she's moving. Backing is not help.

When she backs along a ramp, its passage counts as its distance or the ramp's length, whichever is
more. A ramp's length is its run. With a recorded slope instead, it's the heights of all its steps, up
or down, divided by that slope and rounded up to a whole millimetre. At 0%, or with the steps or the
slope unmeasured, it's nothing. An unmeasured distance is still a question, and the ramp's length
counts meanwhile.

Nothing else is judged: not sideways slopes, cobbles, a door's weight, a ramp's load, a table's
height or a toilet's rails.

## The library
Add it to your own project with `stet add DIR access/venue`, under any scope that you like:

```stet
import access/venue { Venue }
import access/venue/traveller { Traveller }
import access/venue/visit
import access/venue/wording

pub fn questions(her_json: Str, venue_json: Str) -> List<Text> {
  report = visit.judge(Traveller.from_json(her_json), Venue.from_json(venue_json), visit.usual_stops)
  report.findings(:unknown).map(wording.sentence)
}
```

A Traveller and a Venue are plain records, which you can also build in code. A report has a
`verdict` and `legs`, and each leg has its own `verdict`, `route` and `findings`. Each crossing in a
route says whether it's `backwards`, and whether it's `by_ramp`. The library does no input or output.

## What's proved
These hold for every report that `visit.judge` returns. A leg is the way from one stop to the next.
The exact terms are in src/promises.stet, src/flights.stet, src/reversing.stet, src/reasons.stet,
src/reversing_safeguards.stet, src/slope_safeguards.stet and src/effort.stet.

**Her routes**
- A visit passes only if there's a route from each stop to the next, and from the last back to the
  first. A visit that doesn't pass comes with no routes.
- Every route is an unbroken list of recorded passages, each within her limits in the direction that
  she takes it, with room for each turn between them.
- On a visit that passes, she can turn in each stop, or back straight out of it to a floor where she
  can turn. The steps that she backs over, and the sum of those passages' `distance_mm`, are within
  her reversing limits. A ramp that she's on counts in place of its passage's distance, if it's longer.
- She only backs out of a stop that holds her chair, has one passage and isn't where the visit starts.
  She never backs out of, or past, a floor that's measured and holds her circle.
- A ramp with a run is never steeper than she can take, alone or with the help that she's told to ask
  for, and that request never gives a gentler slope than the true one. This counts all that its steps
  go up, all that they go down and the passage's hill, with nothing rounded.
- A ramp with no run is judged by its recorded slope. If that's 0%, nothing under it is above its ends.
- No route has more steps in a row than she can take, even if short landings divide the flight.
- No route relies on a missing measurement, so an unmeasured doorway never counts as wide enough,
  nor an unmeasured distance as short enough.
- Each route is the easiest of those that deserve its leg's answer: the fewest steps to be tipped
  over, then the fewest requests for help, then the fewest passages. Short landings don't change how
  many steps she's tipped over.
- She's never sent over a step that's too high for her alone, if there's a step-free route that she
  can take.

**Her answer**
- An independent visit is within her limits alone, and uses no staff ramp and no passage that's
  recorded as needing staff.
- No leg gets a worse answer than some route deserves, by the rules above. The visit gets its worst
  leg's answer.
- A leg is unknown only if some route could still turn out to work, taking an unmeasured distance to
  add nothing, and likewise a ramp whose length isn't known.
- Being able to reverse never gets her a worse answer, for the visit or for any leg.
- It refuses a venue whose names don't fit together, a level ramp over steps that change the level
  or rise above it, a ramp with both a run and a slope, a run whose slope is too large to hold (over
  92 quadrillion percent), and a list of stops that isn't a visit. It refuses nothing else.

**What she's told**
- A leg that isn't independent always has a reason to match: an obstacle, a question or a request
  for help. An independent leg has none.
- Each reason has the right place, measurement, direction and limit, and lies on some way between the
  leg's stops. She's only told that no passages lead there if none do.
- A question about steps carries the passage's own `from` and `to`, in that order.
- If the leg doesn't pass, that way doesn't double back, as it would by turning off into a dead end.
  To double back is to come more than once to a floor that she turns on.
- Every way along an unsuitable leg runs into a listed obstacle. Every way that might work along an
  unknown leg runs into a listed question. The only exceptions are ways that double back, or turn back
  on a short landing. A way may have more obstacles or questions than are listed.
- A visit that passes lists all the help that its routes need, and no other.

**Where these stop.** They're about the record, so a route can meet them all and still be beyond her.
REVIEWS.md has a case of each of these.
- Nothing checks that a laid ramp leaves her room to turn.
- A ramp can be steeper than it's judged to be. Any recorded slope but 0% is believed.
- A passage with no steps ends a flight, even if it's too short for her chair to rest in.

**The command** is proved to do the following. src/layout.stet defines a report's lines.
- It judges the traveller and the venue as it parsed them, for the stops that she asked for, and
  then tries to print that report, once. Nothing else goes to standard output, except its usage.
- The text has the visit's answer, each leg's answer and route in order, each finding once under
  its heading, and no other line. A name can't add a line.
- Once the report is written, it exits with 0 if the visit passes, and with 1 if it doesn't. If it
  refuses a file or the stops, or can't write the report, it exits with neither.

## What's only tested
- Reading the arguments and the two files, which includes accepting good ones, and refusing a
  traveller who can't exist, or a run or a distance of 0. The proofs start from what was parsed.
- That a refusal names the place or the passage, and the field.
- The sentence for each finding. The proofs cover its facts and where it's printed, but not its
  words.
- Which ways are chosen to explain a leg that doesn't pass: that the most promising comes first.
- That a visit that doesn't pass still lists the help that she would need, except on an unsuitable
  leg.
- That good answers to the questions make an unknown visit pass. There may be no good answer about a
  distance or a ramp's slope, if what's measured leaves too little of her reversing limit for it.
- That the program finishes without crashing. Some lookups and sums are only checked as it runs.

On random venues, staircases, small stops and travellers, the tests also compare the verdicts, the
findings and the choice of route with a plain model (src/model.tests and src/survey.tests). The
scripts in test/ check every line of the built program's reports, and call the library from another
project.

A venue of real size takes milliseconds. A corridor of 100,000 passages takes about a second, and one
room with 2,000 doors about two. Entrances that each have to be asked about cost more: 400 take two
seconds, and twice as many take eight times as long.

Telling real ways from those that double back can also be slow on a contrived venue. If she can take
300 steps in a row, a longer flight with a cellar off every landing takes ten seconds or more. In the
worst case, the time grows exponentially with the tight or unmeasured floors that have side ways.

Backing through 100,000 passages takes about a second. Each floor that she can't turn on, and each
total that's too far, is an obstacle with a search of its own. A thousand of them take three to six
seconds, and ten pairs of doors in line with each other can make that many totals. So can a dozen
ramps of different lengths in one line, since she may take each ramp or its steps.
