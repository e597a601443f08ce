// What one run may replace, and what it leaves if it fails.

import file_details
import server/scenarios {
  CommandResult, check_all_or_nothing, read_file, read_file_bytes, run_command, write_file,
}
import ../legacy { Legacy }
import ../main { quad_summary, refused, separate_quad, with_tool, write_originals }

const table_obj = "v 0 0 0\nv 1 0 0\nv 0 1 0\nf 1 2 3\n"

test "an output that's the input or the list is refused, by any name" with scenarios {
  (command, input) = each<(Text, Text)>(("import", "skin.obj"), ("export", "quad"))
  original = each<Text>(input, "show.txt")
  out = each<Text>(original, "./{original}", "{original}.link", "{original}.hard")
  with_tool(() => {
    write_originals()
    file_details.make_symlink("skin.obj", "skin.obj.link")
    file_details.make_symlink("quad", "quad.link")
    file_details.make_symlink("show.txt", "show.txt.link")
    file_details.make_hard_link("./{original}", "./{original}.hard")
    before = [read_file_bytes(original), read_file_bytes(out)]
    expect run_command("{command} {input} {out} --materials show.txt")
      == refused("{original}: it's also the output, so converting would destroy it")
    expect [read_file_bytes(original), read_file_bytes(out)] == before
  })
}

test "converting `*.obj` or `*.strp` doesn't destroy the second file" with scenarios {
  with_tool(() => {
    write_originals()
    write_file("table.obj", table_obj)
    expect run_command("import square.obj table.obj")
      == refused("table.obj: it isn't a strip model, so importing won't replace it")
    expect run_command("import table.obj table.strp")
      == CommandResult { stdout: "1 triangle in 86 bytes, 100.0% of the old writer's 86\n" }

    write_file("wall.strp", separate_quad())
    expect run_command("export table.strp wall.strp")
      == refused("wall.strp: it's a strip model, so exporting won't replace it")
    expect read_file_bytes("wall.strp") == separate_quad()
    expect run_command("import square.obj wall.strp") == CommandResult { stdout: quad_summary }
  })
}

test "what a command may replace goes by the file's contents alone" (rest: List<u8>)
    with scenarios {
  command = each("import square.obj", "export quad", "repack quad", "generate fan --detail 3")
  start = each<Text>("", "STR", "STRP", "strp", " STRP", table_obj)
  contents = concat([start, rest])
  is_model = contents.starts_with("STRP")
  may_go = match command {
    "import square.obj" => is_model or contents.is_empty()
    "export quad" => not is_model
    else => true
  }

  with_tool(() => {
    write_originals()
    expect run_command("{command} fresh").exit_code == 0
    file_details.make_symlink("linked", "link")
    for (out, file) in [("a.obj", "a.obj"), ("a.strp", "a.strp"), ("link", "linked")] {
      write_file(file, contents)
      result = run_command("{command} {out}")
      if may_go {
        expect result.exit_code == 0 and read_file_bytes(file) == read_file_bytes("fresh")
      } else {
        expect result.exit_code == 2 and result.stderr.starts_with("strips: {out}: ")
        expect result.stdout == "" and read_file_bytes(file) == contents
      }
    }
  })
}

test "only a conversion needs to read the file that it replaces" with scenarios {
  (command, exit_code) = each<(Text, Int)>(
    ("import square.obj", 3),
    ("export quad", 3),
    ("repack quad", 0),
    ("generate fan --detail 3", 0),
  )

  with_tool(() => {
    write_originals()
    write_file("out", "precious")
    file_details.chmod("out", 0o200)
    expect run_command("{command} out").exit_code == exit_code
    file_details.chmod("out", 0o600)
    expect (read_file("out") == "precious") == (exit_code == 3)
  })
}

test "a file that fails the last check doesn't replace what was there" with scenarios {
  with_tool(() => {
    write_file("a", "precious")
    Legacy.read.answer_next([])
    expect run_command("generate sheet a --detail 3") == CommandResult {
      exit_code: 4,
      stderr: "strips: the file wasn't saved, because the old reader recovers different triangles from it\n",
    }

    expect read_file_bytes("a") == "precious".bytes
  })
}

test "import reports a file that fails the last check, or can't be saved" with scenarios {
  with_tool(() => {
    write_originals()
    expect run_command(
      "import skin.obj {each("nowhere", "show.txt")}/a --materials show.txt"
    ).exit_code == 3
    Legacy.read.answer_next([])
    expect run_command("import skin.obj a --materials show.txt").exit_code == 4
    expect read_file_bytes("a") is none
  })
}

test "whatever fails, repacking in place leaves the old file or the new one" with scenarios {
  with_tool(() => {
    write_file("model", separate_quad())
    check_all_or_nothing("repack model model")
  })
}

test "whatever fails, a conversion leaves the old output or the new one" with scenarios {
  with_tool(() => {
    write_originals()
    (command, older) = each<(Text, Text)>(("import skin.obj", "STRP"), ("export quad", "precious"))
    write_file("out", older)
    check_all_or_nothing("{command} out --materials show.txt")
  })
}
