// These tests run the real main on a simulated machine.
import server/scenarios { CommandResult, run_command, start_command, write_file }

const ines: Str = embed "../../examples/ines.json"
const tasca: Str = embed "../../examples/tasca.json"

fn with_tool(scene: fn()) {
  scenarios.run(main, autostart: false, files: [("ines", ines), ("tasca", tasca)], scene)
}

fn refused(message: Str) -> CommandResult {
  CommandResult { exit_code: 2, stderr: "venue: {message}\n" }
}

test "the usual visit includes the toilet, whose door nobody measured" with scenarios {
  with_tool(() => {
    result = run_command("ines tasca")
    expect result.exit_code == 1 and result.stderr == ""
    expect result.stdout.lines()[..8] == [
      "Tasca do Monte: unknown",
      "",
      "From street to table: with help",
      "From table to toilet: unknown",
      "From toilet to street: unknown",
      "",
      "Phone ahead to ask:",
      "- toilet door: what is the clear width? I need 760 mm.",
    ]
  })
}

fn with_toilet_door(width_mm: Int) -> Text {
  tasca.replace(`"to": "toilet",`, `"to": "toilet", "width_mm": ` + "{width_mm},")
}

test "the answer to the phone call settles it" with scenarios {
  with_tool(() => {
    write_file("wide", with_toilet_door(760))
    passed = run_command("ines wide")
    expect passed.exit_code == 0 and passed.stdout.starts_with("Tasca do Monte: with help\n")

    write_file("narrow", with_toilet_door(700))
    failed = run_command("ines narrow")
    expect failed.exit_code == 1 and failed.stdout.starts_with("Tasca do Monte: unsuitable\n")
    expect failed.stdout.contains("Obstacles:\n- toilet door: the clear width is 700 mm")
  })
}

test "she can choose her own stops" with scenarios {
  with_tool(() => {
    result = run_command("ines tasca street table")
    expect result.exit_code == 0
    expect result.stdout.contains("  by front door to porch, on the staff ramp\n")
  })
}

test "she can go back to her table, and each request is listed once" with scenarios {
  with_tool(() => {
    write_file("wide", with_toilet_door(760))
    result = run_command("ines wide street table toilet table")
    expect result.exit_code == 0
    expect result.stdout.lines() == [
      "Tasca do Monte: with help",
      "",
      "From street to table: with help",
      "  by front door to porch, on the staff ramp",
      "  by inner door to dining room",
      "  by aisle to table",
      "From table to toilet: independent",
      "  by aisle to dining room",
      "  by toilet door to toilet",
      "From toilet to table: independent",
      "  by toilet door to dining room",
      "  by aisle to table",
      "From table to street: with help",
      "  by aisle to dining room",
      "  by inner door to porch",
      "  by front door to street, on the staff ramp",
      "",
      "Phone ahead to arrange help:",
      "- front door: can staff lay the ramp when I need it?",
      "- front door: the staff ramp's slope is 12% uphill, and I can take 6% alone. "
        + "Can someone help?",
      "- front door: the staff ramp's slope is 12% downhill, and I can take 8.33% alone. "
        + "Can someone help?",
    ]
  })
}

test "a report gives obstacles, questions and then help for the legs that may work" with scenarios {
  with_tool(() => {
    write_file("narrow", with_toilet_door(700).replace(`"width_mm": 1000,`, ""))
    result = run_command("ines narrow")
    expect result.exit_code == 1
    expect result.stdout.lines() == [
      "Tasca do Monte: unsuitable",
      "",
      "From street to table: unknown",
      "From table to toilet: unsuitable",
      "From toilet to street: unsuitable",
      "",
      "Obstacles:",
      "- toilet door: the clear width is 700 mm, and I need 760 mm.",
      "",
      "Phone ahead to ask:",
      "- aisle: what is the clear width? I need 760 mm.",
      "",
      "Phone ahead to arrange help:",
      "- front door: can staff lay the ramp when I need it?",
      "- front door: the staff ramp's slope is 12% uphill, and I can take 6% alone. "
        + "Can someone help?",
    ]
  })
}

test "bad input exits with 2, and gives no verdict" with scenarios {
  with_tool(() => {
    expect run_command("ines x") == refused(`"x": no such file or folder`)
    expect run_command("tasca ines")
      == refused("tasca: line 2: the name at column 3 isn't allowed here")
    expect run_command("ines tasca street bar")
      == refused("the visit needs 'bar', which isn't one of the venue's places")
    expect run_command("ines").exit_code == 2
    expect run_command("--help").stdout.contains("usage")
  })
}

test "a file that isn't JSON is refused by its line and column" with scenarios {
  with_tool(() => {
    write_file("bad", `{"name": "V",` + "\n" + `"places": {"street": {"space_mm": 1500,,}}}`)
    result = run_command("ines bad")
    expect result.exit_code == 2 and result.stdout == ""
    expect result.stderr.contains("line 2, column 40")
  })
}

fn level_ramp_over(steps: Str) -> Text {
  `{"name": "Ramp", "places": {"street": {"space_mm": 1500}, "table": {"space_mm": 1500}},`
    + `"passages": {"front door": {"from": "street", "to": "table", "width_mm": 900,`
    + `"slope_percent": 0, "staff_ramp": {"width_mm": 800, "slope_percent": 0}, "steps_mm": `
    + steps
    + `}}}`
}

test "a level ramp is refused over a staircase, and taken over a gutter" with scenarios {
  with_tool(() => {
    write_file("stairs", level_ramp_over("[170, 170, 170]"))
    expect run_command("ines stairs street table") == refused(
      "stairs: the passage 'front door' has a 0% staff ramp over steps that change the level"
    )

    write_file("gutter", level_ramp_over("[-40, 40]"))
    result = run_command("ines gutter street table")
    expect result.exit_code == 0 and result.stdout.starts_with("Ramp: with help\n")
    expect result.stdout.contains("  by front door to table, on the staff ramp\n")
    expect result.stdout.contains("  by front door to street, on the staff ramp\n")
  })
}

test "a level ramp is refused over steps that rise above it" with scenarios {
  with_tool(() => {
    for steps in ["[300, -300]", "[-40, 80, -40]"] {
      write_file("sill", level_ramp_over(steps))
      expect run_command("ines sill street table") == refused(
        "sill: the passage 'front door' has a 0% staff ramp over steps that rise above it"
      )
    }
  })
}

fn expect_refusal_naming(venue: Str, name: Str, field: Str) {
  write_file("bad", venue)
  result = run_command("ines bad street table")
  expect result.exit_code == 2 and result.stdout == ""
  expect result.stderr.contains(name) and result.stderr.contains(field)
}

test "a bad value is refused with its place or passage, and its field" with scenarios {
  with_tool(() => {
    expect_refusal_naming(tasca.replace("900", "90.5"), "front door", "width_mm")
    no_run = tasca.replace(`"slope_percent": 12`, `"run_mm": 0`)
    expect_refusal_naming(no_run, "front door", "run_mm")
    misspelled = tasca.replace(`"width_mm": 900`, `"widht_mm": 900`)
    expect_refusal_naming(misspelled, "front door", "widht_mm")
    no_circle = tasca.replace(`"table": {"space_mm": 1500`, `"table": {"space_mm": -5`)
    expect_refusal_naming(no_circle, "table", "space_mm")
  })
}

// The fields of a place or a passage that's refused, and the one that's at fault.
const bad_entries: List<(Text, Text, Text)> = [
  ("places", `"space_mm": "wide"`, "space_mm"),
  ("places", `"in_line": [["door"]]`, "in_line"),
  ("places", `"in_line": null`, "in_line"),
  ("places", `"colour": "red"`, "colour"),
  ("passages", `"from": "a"`, "to"),
  ("passages", `"from": 1, "to": "b"`, "from"),
  ("passages", `"from": "a", "to": "b", "from": "a"`, "from"),
  ("passages", `"from": "a", "to": "b", "width_mm": 4294967296`, "width_mm"),
  ("passages", `"from": "a", "to": "b", "steps_mm": [20, 0]`, "steps_mm"),
  ("passages", `"from": "a", "to": "b", "slope_percent": 1.234`, "slope_percent"),
  ("passages", `"from": "a", "to": "b", "distance_mm": 0`, "distance_mm"),
  ("passages", `"from": "a", "to": "b", "needs_staff": null`, "needs_staff"),
  ("passages", `"from": "a", "to": "b", "one_way": "yes"`, "one_way"),
  ("passages", `"from": "a", "to": "b", "lift": true`, "lift"),
  ("passages", `"from": "a", "to": "b", "lift": {"length_mm": -1}`, "length_mm"),
  ("passages", `"from": "a", "to": "b", "staff_ramp": {"slope_percent": 101}`, "slope_percent"),
  ("passages", `"from": "a", "to": "b", "staff_ramp": {"weight_kg": 9}`, "weight_kg"),
]

test "whatever is wrong in a place or a passage, it's named as she would write it" with scenarios {
  // Each name is given as the file spells it too. Many programs write an accent as an escape.
  (spelled, name) = each<(Text, Text)>(
    ("salão", "salão"),
    (`sal\u00e3o`, "salão"),
    (`the \"old\" no. 2 [left]`, `the "old" no. 2 [left]`),
    ("long ".repeat(30) + "way", "long ".repeat(30) + "way"),
  )
  with_tool(() => {
    for (section, fields, field) in bad_entries {
      last = if section == "places" { `"toilet": {` } else { `"toilet door": {` }
      entry = `"` + spelled + `": {` + fields + "}, "
      expect_refusal_naming(tasca.replace(last, entry + last), name, field)
    }
  })
}

fn refusal_of(old_text: Str, new_text: Str) -> CommandResult {
  write_file("bad", tasca.replace(old_text, new_text))
  run_command("ines bad")
}

test "a refusal says what's wrong as well as where, on one line" with scenarios {
  with_tool(() => {
    not_whole = refused("bad: in the passage 'front door', width_mm: must be a whole number")
    expect refusal_of("900", "90.5") == not_whole
    expect refusal_of("900", "[".repeat(200) + "]".repeat(200)) == not_whole
    expect refusal_of(`{"space_mm": 1800}`, "3")
      == refused("bad: the place 'dining room' must be an object")
    expect refusal_of(`"aisle"`, `"toilet door"`)
      == refused("bad: the passage 'toilet door' appears twice")
    expect refusal_of(`"aisle": {`, `"a\nb": {"x": 1, `)
      == refused(`bad: in the passage 'a\x0ab', x: isn't allowed here`)
    expect refusal_of(`"Tasca do Monte"`, "3") == refused(`bad: "name": must be a string`)
  })
}

test "a report that can't be written exits with 3" with scenarios {
  with_tool(() => {
    process = start_command("ines tasca")
    process.close_output()
    expect process.wait_for_exit(1m) == 3
  })
}
