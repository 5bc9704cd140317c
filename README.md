# Will This Venue Work

This program tells a wheelchair user whether she can visit a venue, such as a restaurant. She gives
it the size of her chair, her limits for steps and slopes, and what has been measured of the venue.
It checks the whole visit, from the street to the table to the toilet and back out, and says what's
in the way and what to phone ahead about. It's a Stet library, with a small command that drives it.

There are four answers:

| Answer | Meaning |
|-|-|
| independent | She can make the whole visit by herself. |
| with help | She can make it, if she's pushed, a ramp is brought or a door is opened. |
| unknown | It depends on something that nobody has measured. |
| unsuitable | No recorded way works, whatever the missing measurements turn out to be. |

## Judging a visit
The command reads two JSON files. The first describes the traveller. In
[examples/ines.json](examples/ines.json), Ines needs 760 mm to get through a door and 1400 mm to turn.
Alone, she can go up one step of 30 mm or a slope of 6%, and she can do more with help.

The second describes the venue, as places that are joined by passages. This is
[examples/tasca.json](examples/tasca.json). Its front door has a step, which staff can lay a ramp
over, and nobody has measured the width of its toilet door.

```json
{
  "name": "Tasca do Monte",
  "places": {
    "street": {"space_mm": 2000},
    "porch": {"space_mm": 1100, "in_line": [["front door", "inner door"]]},
    "dining room": {"space_mm": 1800},
    "table": {"space_mm": 1500},
    "toilet": {"space_mm": 1500}
  },
  "passages": {
    "front door": {
      "from": "street", "to": "porch", "width_mm": 900, "steps_mm": [140], "slope_percent": 0,
      "staff_ramp": {"width_mm": 800, "slope_percent": 12}
    },
    "inner door": {
      "from": "porch", "to": "dining room", "width_mm": 850, "steps_mm": [], "slope_percent": 0
    },
    "aisle": {
      "from": "dining room", "to": "table", "width_mm": 1000, "steps_mm": [], "slope_percent": 0
    },
    "toilet door": {"from": "dining room", "to": "toilet", "steps_mm": [], "slope_percent": 0}
  }
}
```

From the top of this project, build the command and run it on the two files:

    stet build src/venue/main.stet -o tmp/venue
    tmp/venue examples/ines.json examples/tasca.json

It prints this report:

```text
Tasca do Monte: unknown

From street to table: with help
From table to toilet: unknown
From toilet to street: unknown

Phone ahead to ask:
- toilet door: what is the clear width? I need 760 mm.

Phone ahead to arrange help:
- front door: can staff lay the ramp when I need it?
- front door: the staff ramp's slope is 12% uphill, and I can take 6% alone. Can someone help?
- front door: the staff ramp's slope is 12% downhill, and I can take 8.33% alone. Can someone help?
```

She phones, adds the answers to the venue's file, and runs it again. If staff say that the toilet door
is 800 mm wide, she adds `"width_mm": 800` to it, and the answer becomes "with help". A visit that
passes, alone or with help, comes with a route for each leg. A leg is the way from one stop to the
next.

The stops are the places named `street`, `table` and `toilet`, unless she lists her own. The way back
to the first is always checked too, but she only returns to the table if she names it again. This
visit leaves out the toilet, so it passes:

    tmp/venue examples/ines.json examples/tasca.json street table

The command exits with 0 if the visit passes, 1 if it's unknown or unsuitable, 2 for bad input, and 3
if the report couldn't be written. A bad value or an unknown field in a place or a passage is refused
by name:

    venue: tasca.json: in the passage 'front door', width_mm: must be a whole number

## Writing the two files
Lengths are whole millimetres. Recorded slopes are percentages up to 100, with at most two decimals.

**The traveller** has these fields:

| A traveller's field | Meaning |
|-|-|
| `chair` | Its `width_mm` and `length_mm`, the `turning_circle_mm` that she needs, and the `spare_width_mm` that she wants for her hands, both sides together. |
| `alone` | For `up` and for `down`, the highest `step_mm`, the most `steps_in_a_row` and the steepest `slope_percent` that she can take. |
| `with_help` | The same when she's pushed or tipped. Leave it out if she doesn't allow that. |
| `reversing` | The furthest `distance_mm` that she backs in one go, and the highest `step_mm` that she backs over. Leave it out if she doesn't back out of anywhere. |

**The venue** has a `name`, and `places` and `passages` by name. **A measurement that's left out or
null is unmeasured.** A passage is straight, so record each corner as a place. The street is a stop
like any other, so record its space too.

| A place's field | Meaning |
|-|-|
| `space_mm` | The diameter of the largest circle of clear, level floor. It has to hold her turning circle at each stop that she can't back out of, and wherever she changes direction. |
| `in_line` | Pairs of passages that face each other. Between those, the space only has to be as wide as she needs. |

| A passage's field | Meaning |
|-|-|
| `from`, `to` | The places that it joins. |
| `width_mm` | The clear width, at its narrowest. |
| `steps_mm` | Each step's height, going from `from` to `to`, and negative if it goes down. `[]` is no steps, and `[20, -20]` is a raised threshold. A question about steps names `from` and `to`, whichever way she travels. |
| `slope_percent` | The steepest slope, signed in the same way. Record a rise and a fall as two passages. |
| `distance_mm` | From the middle of one place to the middle of the other, and never 0. It only matters when she backs through the passage. |
| `staff_ramp` | A ramp that staff can lay over the steps, with its `width_mm` and either its signed `slope_percent` or its `run_mm`, but not both. |
| `lift` | Makes the passage a lift, whose `length_mm` has to hold the chair. |
| `needs_staff` | True if staff have to unlock it or work it. |
| `one_way` | True if it can't be taken from `to` to `from`. |

### Ramps
A ramp can be recorded by its slope or by its run. The run is how far it reaches from end to end when
it's laid, measured on the level, and is never 0. With a run, its slope is the passage's steps added
up, divided by the run, and rounded away from zero to two decimals. This one is 10%:

    "steps_mm": [160], "staff_ramp": {"width_mm": 800, "run_mm": 1600}

If the passage's own slope is measured, and has the same sign as the steps, it's added, so on a 10%
hill that ramp is 20%. Nothing is ever added to a recorded slope. **The hill is taken to lie under the
ramp, so where it doesn't, record the ramp's slope.**

A ramp that comes to more than 100% is an ordinary obstacle. If the steps are unmeasured, she's asked
about them, and not about the slope. Over steps that go both up and down, a run gives no slope, so
she's asked for it. **Record the answer in place of the run.**

A ramp that's recorded as 0% may only lie over a gutter. It's refused if its measured steps don't add
up to zero, or ever rise above where they start.

### Flights of steps
Her limits on steps in a row apply to a whole flight, up and down counted apart. A landing is short
if its `space_mm` is less than her chair's length, and steps with only short landings between them
are one flight. A passage with no steps ends a flight, and so does one that she takes by its ramp.
**A distance doesn't end a flight, so record a long corridor as a step-free passage of its own.** As
a narrow place between two steps, it would count as a short landing.

### Backing out
With `reversing`, she can back out of a stop that she can't turn in. **That's only from a stop with
exactly one recorded passage, and never from the place where the visit starts.** Such a stop need only
hold her chair: a circle of its length, or of the width that she needs if that's more. Other stops and
all corners need her whole circle. She drives in forwards, and backs out in a straight line to the
first floor that holds her turning circle. The route shows it:

    From toilet to street: independent
      by toilet door to hall, backwards
      by front door to street

The distances that she backs through add up to no more than hers, and no step that she backs over is
higher than her reversing `step_mm`. Help doesn't raise either limit, and backing doesn't count as
help. Her other limits apply as well, in the direction that she's moving.

When she backs along a ramp, its passage counts as its distance or the ramp's length, whichever is
more. A ramp's length is its run. With a recorded slope instead, it's the heights of all its steps,
each without its sign, divided by that slope and rounded up to a whole millimetre. So a 12% ramp over
`[150, -150]` is 2500 mm long. At 0%, or with the steps or the slope unmeasured, the length is nothing.
An unmeasured distance is still a question, and the ramp's length counts meanwhile.

## Limits
The answer is about what's recorded, so a visit can pass and still be beyond her, or fail when she
could have made it.
- A lift is taken to be straight through, so nothing checks backing out of one with a single door.
- A laid ramp takes up no turning room, and any recorded slope but 0% is believed, even 0.12 written
  for 12%.
- A step-free passage ends a flight however short it is. A passage whose steps she takes doesn't, even
  if it's long or a lift.
- Steps and slope are judged apart, so she may be tipped over a step on a hill.
- A door with no `needs_staff` is taken to need nobody.
- A second passage stops her backing out of a stop, even if she can't use it.
- The table and the toilet are reached, but using them isn't judged. Nor are sideways slopes, cobbles,
  a door's weight or a ramp's load.
- A contrived venue can be slow, though one of real size takes milliseconds.

These figures show how slow. A corridor of 100,000 passages takes about a second, forwards or
backwards, and one room with 2,000 doors takes about two. Three things cost more:
- Each entrance that has to be asked about has a search of its own. So 400 take two seconds, and twice
  as many take eight times as long.
- When she backs, so does each floor that she can't turn on, and each total that's too far. A thousand
  of those take three to six seconds. Ten pairs of doors in line with each other can make that many
  totals, and so can a dozen ramps of different lengths, since she may take each ramp or its steps.
- In the worst case, the time to rule out dead ends grows exponentially with the tight or unmeasured
  floors that have side ways. If she can take 300 steps in a row, a longer flight with a cellar off
  every landing takes ten seconds or more.

## Using the library
Add it to your own project with `stet add DIR access/venue`, under any scope that you like:

```stet
import access/venue { Venue }
import access/venue/traveller { Traveller }
import access/venue/visit
import access/venue/wording

pub fn questions(her_json: Str, venue_json: Str) -> List<Text> {
  report = visit.judge(Traveller.from_json(her_json), Venue.from_json(venue_json), visit.usual_stops)
  report.findings(:unknown).map(wording.sentence)
}
```

A Traveller and a Venue are plain records, which you can also build in code. A report has a
`verdict` and `legs`, and each leg has its own `verdict`, `route` and `findings`. Each crossing in a
route says whether it's `backwards`, and whether it's `by_ramp`. The library does no input or output.

## What's proved
Stet's prover checks that these hold for every report that `visit.judge` returns. They're about the
record, so the limits above apply to them too.

**Her routes**
- A visit passes only if there's a route from each stop to the next, and from the last back to the
  first. A visit that doesn't pass comes with no routes.
- Every route is an unbroken list of recorded passages, each within her limits in the direction that
  she takes it, with room for each turn between them.
- On a visit that passes, she can turn in each stop, or back straight out of it to a floor where she
  can turn. The steps that she backs over, and the sum of those passages' `distance_mm`, are within
  her reversing limits. A ramp that she's on counts in place of its passage's distance, if it's longer.
- She only backs out of a stop that holds her chair, has one passage and isn't where the visit starts.
  She never backs out of, or past, a floor that's measured and holds her circle.
- A ramp with a run is never steeper than she can take, alone or with the help that she's told to ask
  for, and that request never gives a gentler slope than the true one. This counts all that its steps
  go up, all that they go down and the passage's hill, with nothing rounded.
- A ramp with no run is judged by its recorded slope. If that's 0%, nothing under it is above its ends.
- No route has more steps in a row than she can take, even if short landings divide the flight.
- No route relies on a missing measurement, so an unmeasured doorway never counts as wide enough,
  nor an unmeasured distance as short enough.
- Each route is the easiest of those that deserve its leg's answer: the fewest steps to be tipped
  over, then the fewest requests for help, then the fewest passages. Short landings don't change how
  many steps she's tipped over.
- She's never sent over a step that's too high for her alone, if there's a step-free route that she
  can take.

**Her answer**
- An independent visit is within her limits alone, and uses no staff ramp and no passage that's
  recorded as needing staff.
- No leg gets a worse answer than some route deserves, by the rules above. The visit gets its worst
  leg's answer.
- A leg is unknown only if some route could still turn out to work, taking an unmeasured distance to
  add nothing, and likewise a ramp whose length isn't known.
- Being able to reverse never gets her a worse answer, for the visit or for any leg.
- It refuses a venue whose names don't fit together, a level ramp over steps that change the level
  or rise above it, a ramp with both a run and a slope, a run whose slope is too large to hold (over
  92 quadrillion percent), and a list of stops that isn't a visit. It refuses nothing else.

**What she's told**
- A leg that isn't independent always has a reason to match: an obstacle, a question or a request
  for help. An independent leg has none.
- Each reason has the right place, measurement, direction and limit, and lies on some way between the
  leg's stops. She's only told that no passages lead there if none do.
- A question about steps carries the passage's own `from` and `to`, in that order.
- If the leg doesn't pass, that way doesn't double back, as it would by turning off into a dead end.
  To double back is to come more than once to a floor that she turns on.
- Every way along an unsuitable leg runs into a listed obstacle. Every way that might work along an
  unknown leg runs into a listed question. The only exceptions are ways that double back, or turn back
  on a short landing. A way may have more obstacles or questions than are listed.
- A visit that passes lists all the help that its routes need, and no other.

**The command** is proved to do the following.
- It judges the traveller and the venue as it parsed them, for the stops that she asked for, and
  then tries to print that report, once. Nothing else goes to standard output, except its usage.
- The text has the visit's answer, each leg's answer and route in order, each finding once under
  its heading, and no other line. A name can't add a line.
- Once the report is written, it exits with 0 if the visit passes, and with 1 if it doesn't. If it
  refuses a file or the stops, or can't write the report, it exits with neither.

## What's only tested
- Reading the arguments and the two files, which includes accepting good ones, and refusing a
  traveller who can't exist, or a run or a distance of 0. The proofs start from what was parsed.
- That a refusal names the place or the passage, and the field.
- The sentence for each finding. The proofs cover its facts and where it's printed, but not its
  words.
- Which ways are chosen to explain a leg that doesn't pass: that the most promising comes first.
- That a visit that doesn't pass still lists the help that she would need, except on an unsuitable
  leg.
- That good answers to the questions make an unknown visit pass. There may be no good answer about a
  distance or a ramp's slope, if what's measured leaves too little of her reversing limit for it.
- That the program finishes without crashing. Some lookups and sums are only checked as it runs.

On random venues, staircases, small stops and travellers, the tests also compare the verdicts, the
findings and the choice of route with a slow, plain model. The scripts in test/ check every line of
the built program's reports, try it on very large venues, and run this page's examples.

## For programmers
To check a change, run `stet prove --thorough` and then `stet test --thorough --scripts`.
[NOTES.md](NOTES.md) has the rules that must always hold, and the finer ones that this page leaves out.

The library's public modules are at the top. traveller.stet and venue.stet read the two records,
visit.stet judges a visit, findings.stet lists what can be found, and wording.stet words the report.
The command is in src/venue/.

In src/, some files run, and others only state the rules for the prover. Those repeat the code's rules
on purpose, so that one slip can't change both. **Never merge one with the code that it checks.**

| Subject | Runs | Only states the rules, or proves them |
|-|-|-|
| A trip, and a route's crossings | trips.stet | |
| The search for the easiest route | routes.stet | effort.stet, proofs/search.stet |
| What she can get through, and what she's told | checks.stet for one passage or place, and route_checks.stet along a route | promises.stet, reasons.stet |
| Steps in a row | steps.stet | flights.stet |
| Backing out | backing.stet | reversing.stet |
| Dead ends | doubling.stet | shortcuts.stet |
| Harm that must never happen, worded without the rules above | | reversing_safeguards.stet, slope_safeguards.stet |
| The lines of a report | | layout.stet |

A module's tests are in the .tests file beside it, and src/ramps.tests has the cases on ramps. In
src/, samples.tests and reports.tests have shared helpers, and draw.tests draws random venues and
travellers. comparisons.tests checks those visits against the slow models in model.tests and
survey.tests, which call none of the library's code. variations.tests changes them in ways whose
effect is known.
