// The --scale option.

import server/scenarios { CommandResult, read_file_bytes, run_command, write_file }
import ../main {
  art_obj, art_summary, hand_obj, quad_summary, refused, show_list, with_tool, write_originals,
}

const textured_quad = "vt 0 0\nvt 1 0\nvt 1 1\nvt 0 1\nf 1/1 2/2 3/3 4/4\n"

test "a scaled model is the one that would be made by hand" with scenarios {
  (positions, options) = each<(Text, Text)>(
    ("v 0 0 0\nv 5 0 0\nv 5 180 25\nv 0 180 25\nusemtl oak", "0.01 --materials show.txt"),
    ("v -0 -0 0\nv -0.025 -0 0\nv -0.025 -3.6 0.25\nv -0 -3.6 0.25\nusemtl 7", "-2,-0.5,1"),
  )

  with_tool(() => {
    write_file("show.txt", "7 oak\n")
    write_file("art.obj", "{positions}\n{textured_quad}")
    write_file(
      "hand.obj",
      "v 0 0 0\nv 0.05 0 0\nv 0.05 1.8 0.25\nv 0 1.8 0.25\nusemtl 7\n{textured_quad}",
    )
    expect run_command("import art.obj art --scale {options}")
      == CommandResult { stdout: quad_summary }
    expect run_command("import hand.obj hand") == CommandResult { stdout: quad_summary }
    expect run_command("compare art hand")
      == CommandResult { stdout: "both have the same 2 triangles\n" }
  })
}

test "a mirrored model keeps its facing" with scenarios {
  options = each("--scale -1,1,1", "--scale 5 --scale -1,1,1")
  imported = CommandResult { stdout: "1 triangle in 86 bytes, 100.0% of the old writer's 86\n" }
  with_tool(() => {
    write_file("right.obj", "v 1 0 0\nv 2 0 0\nv 1 1 0\nf 1 2 3")
    write_file("left.obj", "v -2 0 0\nv -1 0 0\nv -1 1 0\nf 1 2 3")
    expect run_command("import right.obj mirrored {options}") == imported
    expect run_command("import left.obj left") == imported
    expect run_command("compare mirrored left")
      == CommandResult { stdout: "both have the same 1 triangle\n" }
  })
}

test "a scale of 1 saves the same bytes as no scale" with scenarios {
  with_tool(() => {
    write_file("show.txt", show_list)
    write_file("art.obj", art_obj)
    expect run_command("import art.obj a --materials show.txt").exit_code == 0
    expect run_command("import art.obj b --materials show.txt --scale {each("1", "1.0,+1,10e-1")}")
      == CommandResult { stdout: art_summary }
    expect read_file_bytes("a") == read_file_bytes("b")
  })
}

test "of two scales, the last counts" with scenarios {
  with_tool(() => {
    write_originals()
    expect run_command("import square.obj a --scale 5 --scale 2").exit_code == 0
    expect run_command("import square.obj b --scale 2").exit_code == 0
    expect read_file_bytes("a") == read_file_bytes("b")
  })
}

test "the summary counts corners that scaling has joined as one" with scenarios {
  with_tool(() => {
    write_file("a.obj", "v 0 0 0\nv 0 1 0\nv 1 0 0\nv 1 0 1\nf 1 2 3\nf 2 1 4")
    expect run_command("import a.obj a --scale 1,1,1e-50")
      == CommandResult { stdout: "2 triangles in 88 bytes, 91.7% of the old writer's 96\n" }
  })
}

test "a model that can't be scaled is refused, and leaves the output" with scenarios {
  (factor, message) = each<(Text, Text)>(
    ("100", "line 5: --scale makes a coordinate too large for a 32-bit float"),
    ("1e-50", "line 4: --scale makes two corners of a triangle the same, so it would vanish"),
  )

  with_tool(() => {
    write_file("far.obj", "v 0 0 0\nv 1 0 0\nv 0 1 0\nf 1 2 3\nv 0 0 1e37\n")
    write_file("a", "precious")
    expect run_command("import far.obj a --scale {factor}") == refused("far.obj: {message}")
    expect read_file_bytes("a") == "precious".bytes
  })
}

test "a bad scale is refused, and so is one for another command" with scenarios {
  command = each<Text>(
    "import hand.obj a --scale {each("1,0,1", "1,2", "1e999", "-inf", "'1, 2, 3'")}",
    "{each("export quad a", "repack quad a", "generate sheet a", "count quad", "compare quad quad")} --scale 1",
  )

  with_tool(() => {
    write_originals()
    write_file("hand.obj", hand_obj)
    write_file("a", "precious")
    result = run_command(command)
    expect result.exit_code == 2 and result.stdout == "" and result.stderr.contains("--scale")
    expect read_file_bytes("a") == "precious".bytes
  })
}

test "the help shows the scale" with scenarios {
  with_tool(() => {
    expect run_command("import --help").stdout.contains("--scale FACTORS")
  })
}
