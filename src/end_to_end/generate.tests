// Generating a model, with either writer.

import random
import server/scenarios { CommandResult, run_command }
import ../main { saved_model, with_tool }
import ../samples { tally }
import ../shapes

test "generate writes a model, whose triangles shuffling doesn't change" with scenarios {
  with_tool(() => {
    expect run_command("generate sheet a --detail 3")
      == CommandResult { stdout: "18 triangles in 400 bytes, 77.5% of the old writer's 516\n" }
    expect run_command("generate sheet b --detail 3 --shuffle").exit_code == 0
    expect run_command("compare a b")
      == CommandResult { stdout: "both have the same 18 triangles\n" }
  })
}

test "generate saves the model that its options name" with scenarios {
  (shape, flags) = (each(shapes.Shape.all), each("", " --shuffle", " --old-writer"))
  var rng = random.new(7)
  model = shapes.generate(shape, 5, edit rng)
  with_tool(() => {
    expect run_command("generate {shape.name} a --detail 5 --seed 7{flags}").exit_code == 0
    expect tally(saved_model("a")) == tally(model)
  })
}

test "the two writers' files have the same triangles" with scenarios {
  with_tool(() => {
    expect run_command("generate sheet old --detail 3 --old-writer")
      == CommandResult { stdout: "18 triangles in 516 bytes, 100.0% of the old writer's 516\n" }
    expect run_command("generate sheet new --detail 3").exit_code == 0
    expect run_command("compare old new").exit_code == 0
  })
}

test "generate reports a bad option, and a file that can't be saved" with scenarios {
  with_tool(() => {
    expect run_command("generate teapot a").exit_code == 2
    expect run_command("generate sheet a --detail 2").exit_code == 2
    expect run_command("generate sheet a --detail 9999999999").exit_code == 2
    expect run_command("generate sheet nowhere/a --detail 3")
      == CommandResult { exit_code: 3, stderr: "strips: \"nowhere/a\": no such file or folder\n" }
  })
}
