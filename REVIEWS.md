# Reviews

## 2027-01-08, at 34ac0fe
One bug. Unless a case says otherwise, the traveller is examples/ines.json, the stops are
`street table` with 1500 mm circles, and passages are level and 900 mm wide, with 800 mm ramps.

### Bug: she's sent backwards down a ramp that's longer than she can back
Give Ines `"reversing": {"distance_mm": 2000, "step_mm": 20}`. The venue is case 7 of the ticket on
runs, with the step and the ramp of its case 3, so the ramp reaches out along the street:

    {"name": "V", "places": {"street": {"space_mm": 1500}, "table": {"space_mm": 1200}},
     "passages": {"front door": {"from": "street", "to": "table", "width_mm": 900,
       "slope_percent": 0, "steps_mm": [180], "distance_mm": 2000,
       "staff_ramp": {"width_mm": 800, "run_mm": 3000}}}}

**Right answer:** the visit doesn't pass. She can't turn at the table or on the ramp, so she has to
back its whole recorded 3000 mm, and the furthest that she backs in one go is 2000 mm. Rule 1 in
NOTES.md only lets a visit pass if she can back out within her reversing limits.

**What it did:** "with help", exit 0, and the way out is "by front door to street, backwards, on the
staff ramp". The one request is to lay the ramp. The library gives the same report. With the distance
left out, it's "unknown" and she's asked for the distance, though no answer could shorten the ramp.

The tickets only speak of adding up `distance_mm`, and don't cover a run that's longer than that.
It's counted as a bug because the record itself shows that the route is beyond her limit.

### For the owner to decide
Each of these was seen, and follows a ticket, README.md or NOTES.md. The first five pass a visit that
she may be unable to make.
1. **Steps up and down cancel out** (open in NOTES.md). Over `[150, -150]`, a run of 600 mm counts as
   0%, though it has to climb at 50% or more. It passes even without `with_help`, and she only asks
   for the ramp to be laid.
2. **A run takes the ground to be level.** In a passage that rises at 10%, a 160 mm step with a run of
   1600 mm passes with help, as a 10% floor and a 10% ramp. If its foot stands on that slope, the ramp
   is 20%, and her limit is 15%.
3. **A laid ramp takes up no floor.** She's sent round a 1400 mm corner and straight onto a ramp with
   a run of 3000 mm. Nothing asks whether it fits, or leaves her room to turn.
4. **A recorded 0.12 for 12% is still believed.** Over a 160 mm step that's a ramp 133 m long, and it
   passes without `with_help`.
5. **A step-free passage ends a flight, however short it's measured to be.** Two pairs of 120 mm steps
   with a 900 mm landing are unsuitable. Record that landing as two 800 mm places with a distance of
   100 mm between them, and she's sent over all four, though her chair is 1100 mm long.
6. **A gap that she can't use stops her from backing out.** A 1200 mm table that she backs out of is
   independent. Record a second, 400 mm way to it, and it's unsuitable, for want of a turning circle.
7. **A contrived venue can take minutes,** as README.md warns. Twelve pairs of doors to back through
   take 35 s and give over 4,000 obstacles. Or put the pairs from test/large.py in front
   of the one-way cellar from "doubling back is noticed…" in visit.tests, and 12 pairs take 18 s. With
   14 (75 places), it was stopped after 100 s. No realistic venue was slow.

### What was tried
- The ticket's eight cases, extreme steps and runs, a corridor of 100,000 ramps (1.2 s), and the
  library from another project.
- 20,000 random venues with runs, flights, lifts, one-way doors and backing, against a new model that
  uses exact fractions. Every leg's verdict and every exit code agreed. All 2,018 unknown visits passed
  once their questions had good answers.
- Some 25,000 grids and aisles of tight or unmeasured floors. None crashed or took over 1.5 s.
- Odd numbers, repeated and escaped keys, wrong types, a byte order mark, Latin-1, files that are
  empty, doubled, cut short or deeply nested, control characters in names, bad arguments, and a full
  or closed output. Each was read rightly or refused. A message about a bad number says
  `passages.*.staff_ramp.run_mm`, and doesn't name the passage.
