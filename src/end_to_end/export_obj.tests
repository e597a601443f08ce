// Exporting a model, and importing it again.

import server/scenarios { CommandResult, read_file, read_file_bytes, run_command, write_file }
import ../main {
  art_obj, art_summary, hand_obj, refused, saved_model, show_list, with_tool, write_originals,
}
import ../samples { chunk_by_hand, corner, file_of_chunks, filled_corner, tally }
import ../strangers { StrangeFile }

test "an artist's model survives going out and coming in again" with scenarios {
  (list, name) = each<(Text, Text)>(("", "12"), (" --materials show.txt", "worn brass"))
  with_tool(() => {
    write_file("show.txt", show_list)
    write_file("art.obj", art_obj)
    write_file("hand.obj", hand_obj)
    expect run_command("import art.obj art.strp --materials show.txt").exit_code == 0
    expect run_command("export art.strp back.obj{list}")
      == CommandResult { stdout: "6 triangles\n" }
    expect read_file("back.obj") is some(back) and back.contains("\nusemtl {name}\n")
    expect run_command("import back.obj back.strp{list}") == CommandResult { stdout: art_summary }
    expect run_command("import hand.obj hand.strp").exit_code == 0
    expect run_command("compare back.strp hand.strp")
      == CommandResult { stdout: "both have the same 6 triangles\n" }
  })
}

test "any file's visible triangles come back from its export, if they're finite" (file: StrangeFile)
    with scenarios {
  expected = tally(file.triangles())
  is_finite = expected.all(((c, _, _, _), _) => {
    [c.x, c.y, c.z, c.u, c.v].all(bits => (bits & 0x7f80_0000) != 0x7f80_0000)
  })

  with_tool(() => {
    write_file("a", file.bytes())
    exported = run_command("export a a.obj")
    if is_finite {
      expect exported == run_command("count a")
      expect run_command("import a.obj b").exit_code == 0
      expect tally(saved_model("b")) == expected
    } else {
      expect exported
        == refused("a: a triangle has a NaN or an infinity, which an OBJ file can't hold")
      expect read_file_bytes("a.obj") is none
    }
  })
}

test "a refused export leaves the output" with scenarios {
  (arguments, message) = each<(Text, Text)>(
    ("skin.obj a", "skin.obj: it isn't a strip model (at byte 0)"),
    ("quad a --materials digits.txt", "digits.txt: line 1: a name can't be digits alone"),
    ("quad a --materials mac.txt", "mac.txt: line 1: a CR has to have an LF right after it"),
    ("nan a", "nan: a triangle has a NaN or an infinity, which an OBJ file can't hold"),
    ("x a", `"x": no such file or folder`),
  )

  corners = [corner(0), corner(1), filled_corner(:nan)]
  with_tool(() => {
    write_originals()
    write_file("nan", file_of_chunks([chunk_by_hand(corners, 1, [0, 3, 0, 1, 2])]))
    write_file("digits.txt", "0 1")
    write_file("mac.txt", "0 skin\r")
    write_file("a", "precious")
    expect run_command("export {arguments}") == refused(message)
    expect read_file_bytes("a") == "precious".bytes
  })
}
