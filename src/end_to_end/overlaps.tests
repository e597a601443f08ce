// Two runs on one file, which have to act as if one ran after the other.

import file_details
import server/scenarios { check_concurrent, run_command, write_file }
import ../main { separate_quad, with_tool, write_originals }
import ../samples { file_by_hand }

// Every way to use the file `model`, including by its other names.
const uses_of_model: List<Text> = [
  "generate sheet model --detail 3",
  "generate fan link --detail 3",
  "repack model model",
  "repack model ./model",
  "repack model link",
  "repack link model",
  "repack other model",
  "repack model copy",
  "count model",
]

test "two runs on one file act as if one ran after the other" with scenarios {
  with_tool(() => {
    write_file("model", separate_quad())
    check_concurrent("repack model model", each("repack model model", "count model"))
  })
}

test "a model that's saved during a repack in place isn't lost" with scenarios {
  with_tool(() => {
    write_file("model", separate_quad())
    check_concurrent("repack model model", "generate sheet model --detail 3")
  })
}

test "any two runs on one file act as if one ran after the other" with scenarios {
  set_time_limit(120s)
  (first, second) = (each(uses_of_model), each(uses_of_model))
  with_tool(() => {
    write_file("model", separate_quad())
    write_file("other", file_by_hand(3, 1, [7, 3, 0, 1, 2]))
    file_details.make_symlink("model", "link")
    expect run_command("count link").exit_code == 0
    check_concurrent(first, second)
  })
}

test "a conversion doesn't destroy an original that's saved again meanwhile" with scenarios {
  (command, input) = each<(Text, Text)>(("import", "skin.obj"), ("export", "quad"))
  with_tool(() => {
    write_originals()
    check_concurrent(
      "{command} {input} {input} --materials show.txt",
      "generate sheet {input} --detail 3",
    )
  })
}

test "a conversion and another run act as if one ran after the other" with scenarios {
  conversion = each("import skin.obj quad --materials show.txt", "export quad skin.obj")
  with_tool(() => {
    write_originals()
    other = each("repack quad quad", "generate fan quad --detail 3")
    check_concurrent(conversion, other)
    check_concurrent(other, conversion)
  })
}

test "a conversion doesn't replace an original that another run saves meanwhile" with scenarios {
  (conversion, other) = each<(Text, Text)>(
    ("export quad out", "generate fan out --detail 3"),
    ("export quad out", "import skin.obj out --materials show.txt"),
    ("import skin.obj out --materials show.txt", "export quad out"),
  )

  with_tool(() => {
    write_originals()
    if each(false, true) { write_file("out", "") }
    check_concurrent(conversion, other)
  })
}
