# Reviews

## 2027-01-08, at 34ac0fe
One bug. Unless a case says otherwise, the traveller is examples/ines.json, the stops are
`street table` with 1500 mm circles, and passages are level and 900 mm wide, with 800 mm ramps.

### Bug: she's sent backwards down a ramp that's longer than she can back
Give Ines `"reversing": {"distance_mm": 2000, "step_mm": 20}`. The venue is case 7 of the ticket on
runs, with the step and the ramp of its case 3, so the ramp reaches out along the street:

    {"name": "V", "places": {"street": {"space_mm": 1500}, "table": {"space_mm": 1200}},
     "passages": {"front door": {"from": "street", "to": "table", "width_mm": 900,
       "slope_percent": 0, "steps_mm": [180], "distance_mm": 2000,
       "staff_ramp": {"width_mm": 800, "run_mm": 3000}}}}

**Right answer:** the visit doesn't pass. She can't turn at the table or on the ramp, so she has to
back its whole recorded 3000 mm, and the furthest that she backs in one go is 2000 mm. Rule 1 in
NOTES.md only lets a visit pass if she can back out within her reversing limits.

**What it did:** "with help", exit 0, and the way out is "by front door to street, backwards, on the
staff ramp". The one request is to lay the ramp. The library gives the same report. With the distance
left out, it's "unknown" and she's asked for the distance, though no answer could shorten the ramp.

The tickets only speak of adding up `distance_mm`, and don't cover a run that's longer than that.
It's counted as a bug because the record itself shows that the route is beyond her limit.

### For the owner to decide
Each of these was seen, and follows a ticket, README.md or NOTES.md. The first five pass a visit that
she may be unable to make.
1. **Steps up and down cancel out** (open in NOTES.md). Over `[150, -150]`, a run of 600 mm counts as
   0%, though it has to climb at 50% or more. It passes even without `with_help`, and she only asks
   for the ramp to be laid.
2. **A run takes the ground to be level.** In a passage that rises at 10%, a 160 mm step with a run of
   1600 mm passes with help, as a 10% floor and a 10% ramp. If its foot stands on that slope, the ramp
   is 20%, and her limit is 15%.
3. **A laid ramp takes up no floor.** She's sent round a 1400 mm corner and straight onto a ramp with
   a run of 3000 mm. Nothing asks whether it fits, or leaves her room to turn.
4. **A recorded 0.12 for 12% is still believed.** Over a 160 mm step that's a ramp 133 m long, and it
   passes without `with_help`.
5. **A step-free passage ends a flight, however short it's measured to be.** Two pairs of 120 mm steps
   with a 900 mm landing are unsuitable. Record that landing as two 800 mm places with a distance of
   100 mm between them, and she's sent over all four, though her chair is 1100 mm long.
6. **A gap that she can't use stops her from backing out.** A 1200 mm table that she backs out of is
   independent. Record a second, 400 mm way to it, and it's unsuitable, for want of a turning circle.
7. **A contrived venue can take minutes,** as README.md warns. Twelve pairs of doors to back through
   take 35 s and give over 4,000 obstacles. Or put the pairs from test/large.py in front
   of the one-way cellar from "doubling back is noticed…" in visit.tests, and 12 pairs take 18 s. With
   14 (75 places), it was stopped after 100 s. No realistic venue was slow.

### What was tried
- The ticket's eight cases, extreme steps and runs, a corridor of 100,000 ramps (1.2 s), and the
  library from another project.
- 20,000 random venues with runs, flights, lifts, one-way doors and backing, against a new model that
  uses exact fractions. Every leg's verdict and every exit code agreed. All 2,018 unknown visits passed
  once their questions had good answers.
- Some 25,000 grids and aisles of tight or unmeasured floors. None crashed or took over 1.5 s.
- Odd numbers, repeated and escaped keys, wrong types, a byte order mark, Latin-1, files that are
  empty, doubled, cut short or deeply nested, control characters in names, bad arguments, and a full
  or closed output. Each was read rightly or refused. A message about a bad number says
  `passages.*.staff_ramp.run_mm`, and doesn't name the passage.

## 2027-01-08, second review, at f5717e9
No new bug. The code hasn't changed, and the bug above still happens. Cases have the same defaults.

### For the owner to decide
Each of these was seen, and follows a ticket, README.md or NOTES.md. The first five pass a visit that
she may be unable to make.
1. **She's never asked whether she has to back out of a lift.** A lift that's 900 by 1100 mm is
   independent, though Ines has no `reversing`. A passage is taken to be straight, but if the lift has
   one door, she can't turn in it or leave it forwards.
2. **"Does it go up or down?" doesn't say from where.** The front door is recorded from the street, and
   the side door from the table. Staff say "one step of 50 mm, down" of each, and she records `[-50]`
   for both. That's independent: down to the table, and down again to the street, which can't be so.
   Both ways out are really 50 mm up, and she can take 30 mm alone.
3. **A 0% ramp over a raised threshold is believed.** Over `[300, -300]` it passes even without
   `with_help`. The ticket allowed 0% for a gutter. So README.md's advice to record the slope there,
   and not the run, doesn't close the first gap of the review above.
4. **Steps and slope are judged apart.** Two 120 mm steps in a passage that rises at 15% pass with
   help, with each at her limit. She has no way to say that she won't be tipped on a hill.
5. **A door that nobody asked about needs no staff.** With `needs_staff` left out, a door or a lift is
   independent, and null is refused. So "it may be locked" can't be recorded, and is never a question.
6. **A floor where she can rest may not end a flight.** Three `[10, -10]` thresholds, in line across two
   1000 mm places, are unsuitable as 3 steps in a row, even with 5000 mm as each passage's distance.
   README.md warns of that, but not of this: three passages with a 20 mm step each are also unsuitable
   if the middle one is a 1400 mm lift, which holds her whole chair.
7. **She may ask for more floor than she needs.** For an unmeasured landing in line between `[20]` and
   `[-20]`, she says "I need 1100 mm", though those steps can't make too long a flight.

### What was tried
- 10,000 random venues with three stops, each changed in ways whose effect is known. Reordering the
  file or recording passages from the other end changed no verdict. In 219 it changed which obstacles
  were listed, as NOTES.md allows. A smaller chair with higher limits, up to 4,294,967,295, was never
  worse off.
- The same venues with some or all measurements hidden, and her printed questions answered truthfully
  until none was left. No leg was wrongly passed or turned away, nothing already known was asked, and
  it took at most five calls.
- 40,000 grids of up to 900 floors, with stairs, doors side by side, one-way doors and backing. None
  crashed or took over 3 s. A visit to 300 tables, backing out of each, took 0.06 s.
- Nulls and wrong shapes for lifts, flags, steps and `in_line`. Stops that are empty or look like flags,
  and names with Unicode line breaks or direction marks. Files that are swapped, or come through a slow
  pipe, and a folder. Each was read rightly or refused. A stop named `-h` needs `--` before it.
- From another project, a passage built in code, and both records written as JSON and read back.
