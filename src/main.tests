// These tests run the real main on a simulated machine.
import server/scenarios { CommandResult, run_command, write_file }

const fish_base: [u8] = embed "../patterns/fish-base.txt"
const fish_base_cp: [u8] = embed "../patterns/fish-base.cp"
const map_fold: [u8] = embed "../patterns/map-fold.fold"
const mistakes: [u8] = embed "../patterns/mistakes.txt"
const square = "sheet 0,0 1,0 1,1 0,1\n"
const large_square = "sheet 0,0 10,0 10,10 0,10\n"
const cp_square = "1 0 0 10 0\n1 10 0 10 10\n1 10 10 0 10\n1 0 10 0 0\n"
const warning = "The whole sheet is unproven: distant layers might still collide.\n"

fn with_tool(scene: fn()) { scenarios.run(main, autostart: false, scene) }

fn is_refused(result: CommandResult, word: Str) -> Bool {
  result.exit_code == 2 and result.stdout == "" and result.stderr.contains(word)
}

// Verdicts, and the tolerance.

test "a pass always says that the whole sheet is unproven" with scenarios {
  with_tool(() => {
    write_file("fish", fish_base)
    expect run_command("fish")
      == CommandResult { stdout: "Locally foldable (2 interior vertices, none failing). {warning}" }
    expect run_command("", input: square)
      == CommandResult { stdout: "Locally foldable (0 interior vertices, none failing). {warning}" }
  })
}

test "a failure names each vertex and its reason" with scenarios {
  with_tool(() => {
    write_file("mistakes", mistakes)
    result = run_command("mistakes")
    expect result.exit_code == 1 and result.stderr == ""
    expect result.stdout.lines() == [
      "vertex (2, 2) on lines 3, 6: the number of creases is odd (3)",
      "vertex (6, 2) on lines 3, 9, 10: alternate angles sum to 225 and 135 degrees, not 180",
      "vertex (11, 2) on lines 3, 13: mountains (2) and valleys (2) don't differ by two",
      "vertex (16, 2) on lines 3, 16, 17, 18, 19: no wedge can be folded away with 4 creases left: "
        + "the narrowest (26.565051 degrees) lies between two mountains",
      "Cannot fold flat (4 interior vertices, 4 failing).",
    ]

    expect run_command("-", input: "{square}valley 0,0 0.25,0.5").stdout.lines() == [
      "vertex (0.25, 0.5) on line 2: the number of creases is odd (1)",
      "Cannot fold flat (1 interior vertex, 1 failing).",
    ]
  })
}

test "the tolerance can be changed, within its range" with scenarios {
  with_tool(() => {
    write_file("bent", "{square}valley 0,0.5 0.5,0.5\nvalley 0.5,0.5 1,0.501")
    expect run_command("bent").exit_code == 1
    expect run_command("bent --tolerance 0.2").exit_code == 0
    for tolerance in ["0", "-1", "1.5", "wide"] {
      result = run_command("bent --tolerance {tolerance}")
      expect result.exit_code == 2 and result.stdout == "" and result.stderr.contains("--tolerance")
    }
  })
}

test "a kink beside a short piece passes, unless a tolerance is given" with scenarios {
  with_tool(() => {
    input = "{square}valley 0,0.5 0.499900000000,0.5\nvalley 0.499900000000,0.5 0.5,0.5\n"
      + "valley 0.5,0.5 1,0.507\n"
    expect run_command("", input: input)
      == CommandResult { stdout: "Locally foldable (2 interior vertices, none failing). {warning}" }
    expect run_command("--tolerance 0.01", input: input) == CommandResult {
      exit_code: 1,
      stdout: "vertex (0.5, 0.5) on lines 3, 4: "
        + "alternate angles sum to 179.197911 and 180.802089 degrees, not 180\n"
        + "Cannot fold flat (2 interior vertices, 1 failing).\n",
    }
  })
}

// The three formats, and bad input.

test "input that isn't a pattern gets no verdict" with scenarios {
  with_tool(() => {
    expect run_command("x")
      == CommandResult { exit_code: 2, stderr: "flatfold: \"x\": no such file or folder\n" }
    expect run_command("", input: "")
      == CommandResult { exit_code: 2, stderr: "flatfold: the pattern has no sheet\n" }
    expect run_command("", input: "{square}valley 0,0 2,2") == CommandResult {
      exit_code: 2,
      stderr: "flatfold: line 2: the crease goes outside the sheet\n",
    }
  })
}

test "a pattern may have comments, end its lines with CR, and list its sheet last" with scenarios {
  with_tool(() => {
    input = "# a triangle\rvalley 0,0 2,2 # the diagonal\rmountain 2,2 2,0\rmountain 2,2 0,2\r"
      + "mountain 2,2 4,4\rsheet 0,0 0,8 8,0\r"
    expect run_command("", input: input)
      == CommandResult { stdout: "Locally foldable (1 interior vertex, none failing). {warning}" }
  })
}

test "an editor's files are read as they are" with scenarios {
  with_tool(() => {
    write_file("fish.cp", fish_base_cp.replace("\n", "\r\n"))
    expect run_command("fish.cp")
      == CommandResult { stdout: "Locally foldable (3 interior vertices, none failing). {warning}" }

    write_file("map.fold", map_fold)
    expect run_command("map.fold")
      == CommandResult { stdout: "Locally foldable (2 interior vertices, none failing). {warning}" }
  })
}

test "failures name a .cp file's lines, and a FOLD file's edges" with scenarios {
  with_tool(() => {
    write_file(
      "STRIP.CP",
      "1 0 0 12 0\n2 0 2 12 2\n1 12 4 0 4\n\n0 2 0 2 2\n3 2 2 2 4\n1 0 0 0 4\n3\t8 0\t8 4\n"
        + "4 5 5 5 5\n1 12 0 12 4\n",
    )

    expect run_command("STRIP.CP") == CommandResult {
      exit_code: 1,
      stdout: "vertex (2, 2) on lines 2, 6: the number of creases is odd (3)\n"
        + "vertex (8, 2) on lines 2, 8: mountains (2) and valleys (2) don't differ by two\n"
        + "Cannot fold flat (2 interior vertices, 2 failing).\n",
    }

    input = `{"vertices_coords": [[0, 0], [4, 0], [4, 4], [0, 4], [3, 0], [3, 0.5]], `
      + `"edges_vertices": [[0, 2], [0, 1], [1, 2], [2, 3], [3, 0], [1, 3], [4, 5]], `
      + `"edges_assignment": ["M", "B", "B", "B", "B", "V", "V"]}`
    expect run_command("--format fold", input: input) == CommandResult {
      exit_code: 1,
      stdout: "vertex (2, 2) on edges 0, 5: mountains (2) and valleys (2) don't differ by two\n"
        + "vertex (3, 0.5) on edge 6: the number of creases is odd (1)\n"
        + "Cannot fold flat (2 interior vertices, 2 failing).\n",
    }
  })
}

test "an unassigned crease, a gap or a hole gets no verdict" with scenarios {
  with_tool(() => {
    write_file(
      "draft.fold",
      `{"vertices_coords": [[0, 0], [1, 0], [1, 1], [0, 1]], `
        + `"edges_vertices": [[0, 1], [1, 2], [2, 3], [3, 0], [0, 2], [1, 3]], `
        + `"edges_assignment": ["B", "B", "B", "B", "V", "U"]}`,
    )

    expect is_refused(run_command("draft.fold"), "edge 5: the crease is unassigned")

    write_file(
      "gap.cp",
      "1 0 0 10 0\n1 10 0 10 10\n1 10 10 0 10\n1 0 10 0 6\n1 0 5 0 0\n3 0 0 10 10\n",
    )
    expect is_refused(run_command("gap.cp"), "outline")

    write_file("hole.cp", "{cp_square}1 4 4 6 4\n1 6 4 5 6\n1 5 6 4 4\n")
    expect is_refused(run_command("hole.cp"), "outline")
  })
}

test "a folded form gets no verdict" with scenarios {
  with_tool(() => {
    write_file(
      "folded.fold",
      `{"frame_classes": ["foldedForm"], `
        + `"vertices_coords": [[0, 0, 0], [1, 0, 0], [1, 1, 0], [0.5, 0.5, 0.7]], `
        + `"edges_vertices": [[0, 1], [1, 2], [2, 3], [3, 0], [0, 2]], `
        + `"edges_assignment": ["B", "B", "B", "B", "V"]}`,
    )

    expect is_refused(run_command("folded.fold"), "foldedForm")
  })
}

test "--format overrides a file's name" with scenarios {
  with_tool(() => {
    write_file("kink.txt", "{cp_square}3 0 5 5 5\n3 5 5 10 5.05\n")
    expect run_command("kink.txt --format cp --tolerance 1")
      == CommandResult { stdout: "Locally foldable (1 interior vertex, none failing). {warning}" }
    expect run_command("kink.txt --format cp").exit_code == 1
    expect is_refused(run_command("kink.txt"), "expected sheet")
    expect is_refused(run_command("", input: cp_square), "expected sheet")
    expect is_refused(run_command("-", input: cp_square), "expected sheet")

    write_file("plain.fold", square)
    expect run_command("plain.fold --format text").exit_code == 0
    expect is_refused(run_command("plain.fold"), "JSON")
    for value in ["svg", "CP", "f", ".cp", ""] {
      expect is_refused(run_command("--format={value}", input: cp_square), "--format")
    }
  })
}

// Boxes.

const strip = "sheet 0,0 20,0 20,4 0,4\nmountain 0,2 8,2\nvalley 2,2 2,4\nvalley 5,0 5,4\n"
  + "mountain 8,2 20,2\nvalley 12,0 12,4\nvalley 17,2 17,0\n"

const two_and_two = "mountains (2) and valleys (2) don't differ by two\n"

test "--box lists and counts only the vertices in the box, in each format" with scenarios {
  with_tool(() => {
    write_file("strip.txt", strip)
    expect run_command("strip.txt --box 4,1,13,3") == CommandResult {
      exit_code: 1,
      stdout: "vertex (5, 2) on lines 2, 4: {two_and_two}vertex (12, 2) on lines 5, 6: {two_and_two}"
        + "Cannot fold flat (3 interior vertices in the box, 2 failing).\n",
    }

    write_file(
      "draft.cp",
      "1 -200 -200 200 -200\n1 200 -200 200 200\n1 200 200 -200 200\n1 -200 200 -200 -200\n"
        + "2 -200 -100 200 -100\n3 -100 -200 -100 200\n2 -200 100 200 100\n3 100 -200 100 200\n",
    )

    expect run_command("--box -100,300,-250,-100 draft.cp") == CommandResult {
      exit_code: 1,
      stdout: "vertex (-100, -100) on lines 5, 6: {two_and_two}"
        + "vertex (-100, 100) on lines 6, 7: {two_and_two}"
        + "Cannot fold flat (2 interior vertices in the box, 2 failing).\n",
    }

    write_file(
      "draft.fold",
      `{"vertices_coords": [[0, 0], [10, 0], [10, 10], [0, 10], [0, 5], [5, 5], [10, 5.05], `
        + `[6, 0], [6, 2], [6.00005, 10], [6.00005, 8], [6.0003, 7], [10, 7]], `
        + `"edges_vertices": [[0, 1], [1, 2], [2, 3], [3, 0], [4, 5], [5, 6], [7, 8], [9, 10], `
        + `[11, 12]], "edges_assignment": ["B", "B", "B", "B", "V", "V", "M", "M", "M"]}`,
    )

    expect run_command("draft.fold --box 0,0,6,10 --tolerance 1") == CommandResult {
      exit_code: 1,
      stdout: "vertex (6, 2) on edge 6: the number of creases is odd (1)\n"
        + "vertex (6.00005, 8) on edge 7: the number of creases is odd (1)\n"
        + "Cannot fold flat (3 interior vertices in the box, 2 failing).\n",
    }
  })
}

test "a box may be a single point" with scenarios {
  with_tool(() => {
    input = "{square}valley 0,0 1,1\nmountain 0,0.5 1,0\nmountain 0,1 1,0.5\n"
    expect run_command("--box 0.33333333,0.33333333,0.33333333,0.33333333", input: input)
      == CommandResult {
        exit_code: 1,
        stdout: "vertex (0.33333333, 0.33333333) on lines 2, 3: "
          + "alternate angles sum to 216.869898 and 143.130102 degrees, not 180\n"
          + "Cannot fold flat (1 interior vertex in the box, 1 failing).\n",
      }
  })
}

test "a box on a good pattern passes, even if it misses the sheet" with scenarios {
  with_tool(() => {
    write_file("fish.cp", fish_base_cp.replace("\n", "\r\n"))
    expect run_command("fish.cp --box 10,-200,200,-10") == CommandResult {
      stdout: "Locally foldable (1 interior vertex in the box, none failing). {warning}",
    }

    expect run_command("fish.cp --box 300,300,400,400") == CommandResult {
      stdout: "Locally foldable (0 interior vertices in the box, none failing). {warning}",
    }
  })
}

test "no box is called locally foldable while a vertex outside it fails" with scenarios {
  with_tool(() => {
    ending = "in the box, none failing). At least one vertex outside the box fails.\n"
    expect run_command("--box 7,1,9,3", input: strip)
      == CommandResult { exit_code: 1, stdout: "Cannot fold flat (1 interior vertex {ending}" }
    expect run_command("--box 30,30,40,40", input: strip)
      == CommandResult { exit_code: 1, stdout: "Cannot fold flat (0 interior vertices {ending}" }
  })
}

test "a bad box gets no verdict, and nor does a bad pattern outside the box" with scenarios {
  with_tool(() => {
    write_file("fish.cp", fish_base_cp)
    for value in ["0,0,200", "0,0,1,1,1", "0,0,1,x", "-inf,0,1,1", "--tolerance 1", ""] {
      expect is_refused(run_command("fish.cp --box {value}"), "--box")
    }

    input = "sheet 0,0 10,0 10,10 0,10\nmountain 8,0 8,10\nvalley 8,5 8,10\n"
    expect is_refused(run_command("--box 0,0,2,2", input: input), "overlaps")
  })
}

const two_flaps = "sheet 0,0 20,0 20,4 0,4\nvalley 0,2 20,2\nvalley 5,0 5,2\nmountain 5,2 5,4\n"
  + "valley 15,0 15,4\n"

test "a second box is bad input" with scenarios {
  with_tool(() => {
    expect is_refused(run_command("--box 14,1,16,3 --box 4,1,6,3", input: two_flaps), "box")

    write_file("--box", two_flaps)
    expect run_command("--box 4,1,6,3 -- --box").exit_code == 1
    expect run_command("--box 4,1,6,3", input: two_flaps) == CommandResult {
      exit_code: 1,
      stdout: "Cannot fold flat (1 interior vertex in the box, none failing). "
        + "At least one vertex outside the box fails.\n",
    }
  })
}

table Choice | words: Str {
  left_box   | "--box 4,1,6,3"
  right_box  | "--box=14,1,16,3"
  tolerance  | "--tolerance 0.5"
  format     | "--format text"
}

test "no box is ever dropped, and the other options may repeat" with scenarios {
  chosen = [each(Choice.all), each(Choice.all), each(Choice.all)]
  with_tool(() => {
    result = run_command(chosen.map(choice => choice.words).join(" "), input: two_flaps)
    if chosen.count(choice => choice is :left_box | :right_box) > 1 {
      expect is_refused(result, "--box")
    } else {
      expect result.exit_code == 1
      expect result.stdout.contains("vertex (15, 2)") == not chosen.has(:left_box)
    }
  })
}

// Loose ends, overlaps and creases along the edge.

test "ends that are scattered around a vertex are judged together" with scenarios {
  with_tool(() => {
    five = "{square}mountain 0,0.5 0.5,0.5\nmountain 0.5,0.5 1,1\nmountain 0.5,0.5 1,0\n"
      + "valley 0.5,0 0.5,0.499994\nvalley 0.5,0.500006 0.5,1\n"
    expect run_command("", input: five) == CommandResult {
      exit_code: 1,
      stdout: "vertex (0.5, 0.5) on lines 2, 3, 4, 5, 6: the number of creases is odd (5)\n"
        + "Cannot fold flat (1 interior vertex, 1 failing).\n",
    }

    x = each("0.499999", "0.500001")
    four = "{square}valley 0,0.5 0.5,0.5\nvalley 0.5,0.5 1,0.5\n"
      + "valley {x},0 {x},0.499994\nmountain {x},0.500006 {x},1\n"
    expect run_command("", input: four)
      == CommandResult { stdout: "Locally foldable (1 interior vertex, none failing). {warning}" }
  })
}

test "ends that are too strung out to be one vertex are bad input" with scenarios {
  with_tool(() => {
    input = "{large_square}valley 4.99985,5 0,10\nvalley 4.99994,5 3,10\nvalley 5.00003,5 6,10\n"
      + "valley 5.00012,5 9,10\n"
    expect is_refused(run_command("", input: input), "strung out")
  })
}

test "two creases of the same fold that overlap are one" with scenarios {
  with_tool(() => {
    expect run_command("", input: "{large_square}mountain 0,5 6,5\nmountain 10,5 4,5\n")
      == CommandResult { stdout: "Locally foldable (2 interior vertices, none failing). {warning}" }
  })
}

test "creases along a side are ignored, even if it's split a little out of line" with scenarios {
  with_tool(() => {
    write_file(
      "edge.cp",
      "1 0 0 5 -0.00008\n1 5 -0.00008 10 0\n1 10 0 10 10\n1 10 10 0 10\n1 0 10 0 0\n"
        + "2 0 0 10 0\n3 0 0 10 0\n",
    )

    write_file(
      "edge.txt",
      "sheet 0,0 5,-0.00008 10,0 10,10 0,10\nmountain 0,0 10,0\nvalley 0,0 10,0",
    )
    expect run_command(each("edge.cp", "edge.txt"))
      == CommandResult { stdout: "Locally foldable (0 interior vertices, none failing). {warning}" }
  })
}

// Split creases and slivers.

test "a sliver is part of the crease that it carries on, and otherwise bad input" with scenarios {
  with_tool(() => {
    write_file(
      "guided.cp",
      "{cp_square}3 0 5 4.9998 5\n3 4.9998 5 5 5\n3 5 5 10 5\n3 5 0 5 5\n2 5 5 5 10\n"
        + "4 4.9998 0 4.9998 10\n",
    )

    expect run_command("guided.cp")
      == CommandResult { stdout: "Locally foldable (1 interior vertex, none failing). {warning}" }

    write_file(
      "guided.fold",
      `{"vertices_coords": [[0, 0], [4, 0], [4, 4], [0, 4], [2, 2], [1.99995, 1.99995]], `
        + `"edges_vertices": [[0, 1], [1, 2], [2, 3], [3, 0], [4, 5], [0, 5]], `
        + `"edges_assignment": ["B", "B", "B", "B", "M", "M"]}`,
    )

    expect run_command("guided.fold").stdout
      .starts_with("vertex (2, 2) on edges 4, 5: the number of creases is odd (1)\n")

    start = "{large_square}valley 0,5 4.9998,5\n"
    expect run_command("", input: "{start}valley 4.9998,5 5,5\nvalley 5,5 10,5\nvalley 5,0 5,10\n")
      == CommandResult {
        exit_code: 1,
        stdout: "vertex (5, 5) on lines 2, 3, 4, 5: "
          + "mountains (0) and valleys (4) don't differ by two\n"
          + "Cannot fold flat (1 interior vertex, 1 failing).\n",
      }

    expect is_refused(
      run_command("", input: "{start}mountain 4.9998,5 5,5\nvalley 5,5 10,5\n"),
      "too close",
    )
  })
}

test "a crease that's split into nothing but slivers is bad input" with scenarios {
  with_tool(() => {
    expect run_command("", input: "{large_square}valley 5,5 5.0004,5\n").exit_code == 1

    split = "{large_square}valley 5,5 5.0002,5\nvalley 5.0002,5 5.0004,5\n"
    expect is_refused(run_command("", input: split), "too close")
  })
}

test "a piece that's longer than a sliver can overlap the other side of a narrow wedge"
    with scenarios {
  with_tool(() => {
    others = "valley 5,5 10,5.8\nmountain 5,5 0,5.8\nmountain 5,5 0,5\n"
    expect run_command("", input: "{large_square}mountain 5,5 10,5\n{others}").stdout
      .starts_with("vertex (5, 5) on lines 2, 3, 4, 5: alternate angles sum to 18.180554 and ")

    split = "{large_square}mountain 5,5 5.0004,5\nmountain 5.0004,5 10,5\n{others}"
    expect is_refused(run_command("", input: split), "overlaps")
  })
}

test "a piece that's longer than a sliver counts as one with a crease that it lies on"
    with scenarios {
  with_tool(() => {
    others = "{large_square}mountain 5,5 10,5\nmountain 5,5 0,5\nvalley 5,5 10,4.2\n"
    expect run_command("", input: "{others}mountain 5,5 10,5.8\n").exit_code == 0

    split = "{others}mountain 5,5 5.0004,5.000064\nmountain 5.0004,5.000064 10,5.8\n"
    expect run_command("", input: split) == CommandResult {
      exit_code: 1,
      stdout: "vertex (5, 5) on lines 2, 3, 4, 5: the number of creases is odd (3)\n"
        + "vertex (5.0004, 5.000064) on lines 2, 5, 6: the number of creases is odd (3)\n"
        + "Cannot fold flat (2 interior vertices, 2 failing).\n",
    }
  })
}

// The lines that a failure names.

test "a failure names a sliver once, however many ends it carries on from" with scenarios {
  with_tool(() => {
    ending = "Cannot fold flat (1 interior vertex, 1 failing).\n"
    input = "{large_square}valley 0,5 4.99998,5\nvalley 4.99998,5 5,5\nvalley 0,0 5,5\n"
      + "mountain 5,5 10,5\n"
    expect run_command("", input: input) == CommandResult {
      exit_code: 1,
      stdout: "vertex (5, 5) on lines 2, 3, 4, 5: the number of creases is odd (3)\n{ending}",
    }

    write_file(
      "guided.cp",
      "{cp_square}3 0 5 4.99998 5\n3 4.99998 5 5 5\n3 0 0 4.99998 4.99998\n3 4.99998 4.99998 5 5\n"
        + "3 5 5 10 0\n2 5 5 5 10\n4 4.99998 0 4.99998 10\n",
    )

    expect run_command("guided.cp") == CommandResult {
      exit_code: 1,
      stdout: "vertex (5, 5) on lines 5, 6, 7, 8, 9, 10: no wedge can be folded away with 4 creases "
        + "left: the narrowest (45 degrees) lies between two valleys\n{ending}",
    }

    write_file(
      "point.fold",
      `{"vertices_coords": [[0, 0], [10, 0], [10, 10], [0, 10], [5, 5], [0, 5], [5, 0]], `
        + `"edges_vertices": [[0, 1], [1, 2], [2, 3], [3, 0], [5, 4], [0, 4], [6, 4], [4, 4]], `
        + `"edges_assignment": ["B", "B", "B", "B", "M", "M", "M", "M"]}`,
    )

    expect run_command("point.fold") == CommandResult {
      exit_code: 1,
      stdout: "vertex (5, 5) on edges 4, 5, 6, 7: the number of creases is odd (3)\n{ending}",
    }
  })
}

test "both lines that draw one crease are named, and the sliver that they share once"
    with scenarios {
  with_tool(() => {
    input = "{large_square}valley 0,5 4.9998,5\nvalley 0,5 4.9998,5\nvalley 4.9998,5 5,5\n"
    expect run_command("--box 5,5,5,5", input: input) == CommandResult {
      exit_code: 1,
      stdout: "vertex (5, 5) on lines 2, 3, 4: the number of creases is odd (1)\n"
        + "Cannot fold flat (1 interior vertex in the box, 1 failing).\n",
    }
  })
}

test "slivers that pass through a loosely drawn vertex are named" with scenarios {
  with_tool(() => {
    input = "{large_square}mountain 0,10 4.99999,5.00028\nmountain 10,10 5.00001,5.00028\n"
      + "mountain 5,10 5,5.00009\nvalley 0,5 4.9998,5\nvalley 4.9998,5 5,5\n"
      + "valley 5,5 5.00028,5\n"
    expect run_command("", input: input).stdout.lines() == [
      "vertex (5, 5.00021667) on lines 2, 3, 4, 5, 6, 7: the number of creases is odd (5)",
      "vertex (5.00028, 5) on lines 5, 6, 7: the number of creases is odd (1)",
      "Cannot fold flat (2 interior vertices, 2 failing).",
    ]
  })
}

test "pieces that reach a vertex are named, even if their joined crease misses it" with scenarios {
  with_tool(() => {
    start = "{large_square}valley 0,5 5,5\n"
    input = "{start}valley 5,5 5.0002,5.00009\nmountain 4,0 4,4.99995\n"
    expect run_command("", input: input) == CommandResult {
      exit_code: 1,
      stdout: "vertex (4, 4.99995) on lines 2, 4: the number of creases is odd (1)\n"
        + "vertex (5.0002, 5.00009) on lines 2, 3: the number of creases is odd (1)\n"
        + "Cannot fold flat (2 interior vertices, 2 failing).\n",
    }

    expect run_command("--box 4,5,4,5", input: input).stdout
      .starts_with("vertex (4, 4.99995) on lines 2, 4: the number of creases is odd (1)\n")

    wavy = "{start}valley 5,5 5.0002,4.99995\nvalley 5.0002,4.99995 5.0004,5\n"
      + "valley 5.0004,5 5.0006,5.00009\nmountain 5.0002,0 5.0002,4.99995\n"
    expect run_command("", input: wavy).stdout
      .starts_with("vertex (5.0002, 4.99995) on lines 3, 4, 6: the number of creases is odd (1)\n")
  })
}

test "a crease along the edge isn't named, even if it's close to a vertex" with scenarios {
  with_tool(() => {
    sliver = each("", "valley 10,0.00008 10,0.00008\n")
    input = "{large_square}valley 0,0.00008 10,0.00008\nmountain 5,10 5,0.00015\n{sliver}"
    expect run_command("", input: input).stdout
      .starts_with("vertex (5, 0.00015) on line 3: the number of creases is odd (1)\n")
  })
}
