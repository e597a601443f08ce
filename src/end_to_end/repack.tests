// Writing an existing model again.

import server/scenarios { CommandResult, read_file_bytes, run_command, write_file }
import ../legacy { Legacy }
import ../main {
  joined_quad, quad_summary, refused, saved_bytes, saved_model, separate_quad, with_tool,
}
import ../model { max_corners }
import ../samples { chunk_by_hand, corner, file_by_hand, file_of_chunks, tally }
import ../strangers { StrangeFile }

test "repack joins an old file's triangles, even in place" with scenarios {
  with_tool(() => {
    write_file("old", separate_quad())
    out = each("new", "old")
    expect run_command("repack old {out}") == CommandResult { stdout: quad_summary }
    expect read_file_bytes(out) == joined_quad()
  })
}

test "repack shrinks the old writer's fan, with the output as another name for it" with scenarios {
  with_tool(() => {
    expect run_command("generate fan disk.strp --detail 3 --old-writer")
      == CommandResult { stdout: "18 triangles in 576 bytes, 100.0% of the old writer's 576\n" }
    expect run_command("repack disk.strp ./disk.strp")
      == CommandResult { stdout: "18 triangles in 470 bytes, 81.6% of the old writer's 576\n" }
  })
}

test "repack keeps a file that it can't make smaller" with scenarios {
  // This strip crosses a gap by invisible triangles, in fewer bytes than a second strip takes.
  clever = file_by_hand(5, 1, [0, 6, 0, 1, 2, 2, 3, 4])
  with_tool(() => {
    write_file("old", clever)
    expect run_command("repack old new").exit_code == 0
    expect read_file_bytes("new") == clever
  })
}

test "repack keeps the rules for files that neither writer made" (file: StrangeFile)
    with scenarios {
  (original, model) = (file.bytes(), file.triangles())
  triangle_count = (tally(model).values().sum() / 3).with_noun("triangle", "triangles")
  with_tool(() => {
    write_file("old", original)
    expect run_command("count old") == CommandResult { stdout: "{triangle_count}\n" }
    expect run_command("repack old new").exit_code == 0
    expect run_command("compare old new")
      == CommandResult { stdout: "both have the same {triangle_count}\n" }
    expect read_file_bytes("old") == original

    repacked = saved_bytes("new")
    expect tally(saved_model("new")) == tally(model)
    expect repacked.size < original.size or repacked == original
    expect repacked.size <= Legacy.write(model, max_corners).size
  })
}

test "repack drops empty chunks, unused and repeated corners, and stitches" with scenarios {
  // Numbers 1 and 4 are one corner, so the last strip is invisible, though the reader returns it.
  corners = [0, 1, 2, 3, 1, 9].map(number => corner(number))
  wasteful = file_of_chunks([
    chunk_by_hand([], 0, []),
    chunk_by_hand(corners, 2, [0, 9, 0, 1, 2, 2, 2, 2, 2, 4, 3, 0, 3, 1, 4, 0]),
    chunk_by_hand(corners, 0, []),
  ])

  with_tool(() => {
    write_file("old", wasteful)
    expect run_command("repack old new")
      == CommandResult { stdout: "2 triangles in 108 bytes, 85.7% of the old writer's 126\n" }
    expect read_file_bytes("new") == joined_quad()
  })
}

test "repack writes nothing for a damaged file" with scenarios {
  size = each(4, 100)
  with_tool(() => {
    write_file("old", separate_quad()[..size])
    expect run_command("repack old new") == refused("old: it ends too soon (at byte {size})")
    expect read_file_bytes("new") is none
  })
}

test "repack blames its input first, even if a path leads through a file" with scenarios {
  (arguments, exit_code) =
    each<(Text, Int)>(("old/a new", 2), ("missing old/a", 2), ("old old/a", 3))
  with_tool(() => {
    write_file("old", separate_quad())
    expect run_command("repack {arguments}").exit_code == exit_code
  })
}
