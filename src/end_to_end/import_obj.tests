// Importing an OBJ, and refusing a bad one.

import server/scenarios { CommandResult, read_file_bytes, run_command, write_file }
import ../importing
import ../main {
  art_obj, art_summary, hand_obj, quad_summary, refused, saved_model, show_list, skin_obj,
  with_tool, write_originals,
}
import ../materials
import ../model { Triangle }
import ../samples { file_of_chunks, tally }

const wall_positions = "v 0 0 0\nv 4 0 0\nv 4 4 0\nv 0 4 0\nv 1 1 0\nv 1 3 0\nv 3 3 0\nv 3 1 0\n"

// Twice the area of a triangle that's seen from +z, which is negative if it faces away.
fn twice_area(triangle: Triangle) -> F32 {
  [(ax, ay), (bx, by), (cx, cy)] = [triangle.a, triangle.b, triangle.c].map(
    c => (F32.from_bits(c.x), F32.from_bits(c.y))
  ) else panic("a triangle has three corners")
  (bx - ax) * (cy - ay) - (by - ay) * (cx - ax)
}

test "import writes an OBJ's faces as strips" with scenarios {
  with_tool(() => {
    write_originals()
    expect run_command("import skin.obj a --materials show.txt")
      == CommandResult { stdout: quad_summary }
    expect tally(saved_model("a")) == tally(importing.read(skin_obj, materials.read(show_list)))
  })
}

test "import cuts an artist's faces as they'd be cut by hand" with scenarios {
  with_tool(() => {
    write_file("show.txt", show_list)
    write_file("art.obj", art_obj)
    write_file("hand.obj", hand_obj)
    expect run_command("import art.obj art.strp --materials show.txt")
      == CommandResult { stdout: art_summary }
    expect run_command("import hand.obj hand.strp") == CommandResult { stdout: art_summary }
    expect run_command("compare art.strp hand.strp")
      == CommandResult { stdout: "both have the same 6 triangles\n" }
  })
}

test "a wall's window stays open, even if its join crosses it" with scenarios {
  face = each("f 1 2 3 4 1 5 6 7 8 5", "f 1 2 3 4 1 7 8 5 6 7")
  with_tool(() => {
    write_file("wall.obj", "{wall_positions}{face}\n")
    expect run_command("import wall.obj wall.strp").stdout.starts_with("8 triangles in ")
    expect run_command("count wall.strp") == CommandResult { stdout: "8 triangles\n" }
    areas = saved_model("wall.strp").map(twice_area)
    expect areas.all(area => area > 0.0) and areas.sum() == 2.0 * (16.0 - 4.0)
  })
}

test "an OBJ with no visible triangles gives an empty model" with scenarios {
  (obj, summary) = each<(Text, Text)>(
    ("", "100.0% of the old writer's 8"),
    ("v 0 0 0\nv 1 0 0\nv 0 0 0\nf 1 2 3", "12.1% of the old writer's 66"),
  )
  with_tool(() => {
    write_file("a.obj", obj)
    expect run_command("import a.obj a")
      == CommandResult { stdout: "0 triangles in 8 bytes, {summary}\n" }
    expect read_file_bytes("a") == file_of_chunks([])
  })
}

test "a refused import names the file and the line, and leaves the output" with scenarios {
  (arguments, message) = each<(Text, Text)>(
    ("early.obj a", "early.obj: line 4: a corner doesn't name an earlier `v`"),
    (
      "coat.obj a --materials show.txt",
      `coat.obj: line 4: that material has no number. A --materials list has to name "velvet", "chrome"`,
    ),
    ("skin.obj a --materials twice.txt", "twice.txt: line 4: an earlier line has that name"),
    ("mac.obj a", "mac.obj: line 1: a CR has to have an LF right after it"),
    ("skin.obj a --materials x", `"x": no such file or folder`),
    ("x a", `"x": no such file or folder`),
  )
  with_tool(() => {
    write_originals()
    write_file("twice.txt", "{show_list}4 skin")
    write_file("mac.obj", "# from an old tool\rv 0 0 0\rv 1 0 0\rv 0 1 0\rf 1 2 3\r")
    write_file(
      "early.obj",
      "v 0 0 0\nv 1 0 0\n# the third corner comes too late\nf 1 2 3\nv 0 1 0\n",
    )
    write_file(
      "coat.obj",
      "v 0 0 0\nv 1 0 0\nv 0 1 0\nusemtl velvet\nf 1 2 3\nusemtl skin\nf 2 1 3\nusemtl chrome\nf 1 2 3\n",
    )
    write_file("a", "precious")
    expect run_command("import {arguments}") == refused(message)
    expect read_file_bytes("a") == "precious".bytes
  })
}
