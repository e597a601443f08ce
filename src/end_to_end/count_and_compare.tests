// The two commands that only read.

import server/scenarios { CommandResult, run_command, write_file }
import ../main { joined_quad, with_tool }
import ../samples { file_by_hand }

test "count says how many triangles a file has" with scenarios {
  with_tool(() => {
    write_file("quad", joined_quad())
    expect run_command("count quad") == CommandResult { stdout: "2 triangles\n" }
  })
}

test "a file that's missing or damaged is reported" with scenarios {
  with_tool(() => {
    write_file("junk", "junk")
    expect run_command("count x")
      == CommandResult { exit_code: 2, stderr: "strips: \"x\": no such file or folder\n" }
    expect run_command("count junk") == CommandResult {
      exit_code: 2,
      stderr: "strips: junk: it isn't a strip model (at byte 0)\n",
    }
  })
}

test "compare looks at triangles, and not at how they're stored" with scenarios {
  with_tool(() => {
    write_file("strip", joined_quad())
    write_file("apart", file_by_hand(4, 2, [0, 3, 1, 3, 2, 0, 3, 0, 1, 2]))
    write_file("flipped", file_by_hand(4, 1, [0, 5, 0, 0, 1, 2, 3]))
    write_file("half", file_by_hand(3, 1, [0, 3, 0, 1, 2]))
    expect run_command("compare strip apart")
      == CommandResult { stdout: "both have the same 2 triangles\n" }
    other = each("flipped", "half")
    expect run_command("compare strip {other}") == CommandResult {
      exit_code: 1,
      stderr: "strips: strip and {other} have different triangles\n",
    }
  })
}
