// These tests run the real main, and the real C code, on a simulated machine.
import file_details
import server/scenarios {
  CommandResult, HostProcess, check_all_or_nothing, check_concurrent, read_file, read_file_bytes,
  run_command, start_command, write_file,
}
import random
import sim
import ./model { max_corners }
import ./samples { chunk_by_hand, corner, file_by_hand, file_of_chunks, tally }
import ./strangers { StrangeFile }

fn with_tool(scene: fn()) { scenarios.run(main, autostart: false, scene) }

test "count says how many triangles a file has" with scenarios {
  with_tool(() => {
    write_file("quad", file_by_hand(4, 1, [0, 4, 0, 1, 2, 3]))
    expect run_command("count quad") == CommandResult { stdout: "2 triangles\n" }
  })
}

test "a file that's missing or damaged is reported" with scenarios {
  with_tool(() => {
    write_file("junk", "junk")
    expect run_command("count x")
      == CommandResult { exit_code: 2, stderr: "strips: \"x\": no such file or folder\n" }
    expect run_command("count junk") == CommandResult {
      exit_code: 2,
      stderr: "strips: junk: it isn't a strip model (at byte 0)\n",
    }
  })
}

test "compare looks at triangles, and not at how they're stored" with scenarios {
  with_tool(() => {
    write_file("strip", file_by_hand(4, 1, [0, 4, 0, 1, 2, 3]))
    write_file("apart", file_by_hand(4, 2, [0, 3, 1, 3, 2, 0, 3, 0, 1, 2]))
    write_file("flipped", file_by_hand(4, 1, [0, 5, 0, 0, 1, 2, 3]))
    expect run_command("compare strip apart")
      == CommandResult { stdout: "both have the same 2 triangles\n" }
    expect run_command("compare strip flipped") == CommandResult {
      exit_code: 1,
      stderr: "strips: strip and flipped have different triangles\n",
    }
  })
}

test "generate writes a model, whose triangles shuffling doesn't change" with scenarios {
  with_tool(() => {
    expect run_command("generate sheet a --detail 3")
      == CommandResult { stdout: "18 triangles in 400 bytes, 77.5% of the old writer's 516\n" }
    expect run_command("generate sheet b --detail 3 --shuffle").exit_code == 0
    expect run_command("compare a b")
      == CommandResult { stdout: "both have the same 18 triangles\n" }
  })
}

test "generate saves the model that its options name" with scenarios {
  (shape, flags) = (each(shapes.Shape.all), each("", " --shuffle", " --old-writer"))
  var rng = random.new(7)
  model = shapes.generate(shape, 5, edit rng)
  with_tool(() => {
    expect run_command("generate {shape.name} a --detail 5 --seed 7{flags}").exit_code == 0
    expect tally(Legacy.read(read_file_bytes("a") else panic("nothing was saved"))) == tally(model)
  })
}

test "generate reports a bad option, and a file that can't be saved" with scenarios {
  with_tool(() => {
    expect run_command("generate teapot a").exit_code == 2
    expect run_command("generate sheet a --detail 2").exit_code == 2
    expect run_command("generate sheet a --detail 9999999999").exit_code == 2
    expect run_command("generate sheet nowhere/a --detail 3")
      == CommandResult { exit_code: 3, stderr: "strips: \"nowhere/a\": no such file or folder\n" }
  })
}

test "the two writers' files have the same triangles" with scenarios {
  with_tool(() => {
    expect run_command("generate sheet old --detail 3 --old-writer")
      == CommandResult { stdout: "18 triangles in 516 bytes, 100.0% of the old writer's 516\n" }
    expect run_command("generate sheet new --detail 3").exit_code == 0
    expect run_command("compare old new").exit_code == 0
  })
}

test "a file that fails the last check doesn't replace what was there" with scenarios {
  with_tool(() => {
    write_file("a", "precious")
    Legacy.read.answer_next([])
    expect run_command("generate sheet a --detail 3") == CommandResult {
      exit_code: 4,
      stderr: "strips: the file wasn't saved, because the old reader recovers different triangles from it\n",
    }

    expect read_file_bytes("a") == "precious".bytes
  })
}

fn separate_quad() -> List<u8> { file_by_hand(4, 2, [0, 3, 0, 1, 2, 0, 3, 2, 1, 3]) }

test "repack joins an old file's triangles, even in place" with scenarios {
  with_tool(() => {
    write_file("old", separate_quad())
    out = each("new", "old")
    expect run_command("repack old {out}")
      == CommandResult { stdout: "2 triangles in 108 bytes, 93.1% of the old writer's 116\n" }
    expect read_file_bytes(out) == file_by_hand(4, 1, [0, 4, 0, 1, 2, 3])
  })
}

test "repack keeps a file that it can't make smaller" with scenarios {
  // This strip crosses a gap by invisible triangles, in fewer bytes than a second strip takes.
  clever = file_by_hand(5, 1, [0, 6, 0, 1, 2, 2, 3, 4])
  with_tool(() => {
    write_file("old", clever)
    expect run_command("repack old new").exit_code == 0
    expect read_file_bytes("new") == clever
  })
}

test "repack keeps the rules for files that neither writer made" (file: StrangeFile)
    with scenarios {
  (original, model) = (file.bytes(), file.triangles())
  triangle_count = (tally(model).values().sum() / 3).with_noun("triangle", "triangles")
  with_tool(() => {
    write_file("old", original)
    expect run_command("count old") == CommandResult { stdout: "{triangle_count}\n" }
    expect run_command("repack old new").exit_code == 0
    expect run_command("compare old new")
      == CommandResult { stdout: "both have the same {triangle_count}\n" }
    expect read_file_bytes("old") == original

    repacked = read_file_bytes("new") else panic("nothing was saved")
    expect tally(Legacy.read(repacked)) == tally(model)
    expect repacked.size < original.size or repacked == original
    expect repacked.size <= Legacy.write(model, max_corners).size
  })
}

test "repack drops empty chunks, unused and repeated corners, and stitches" with scenarios {
  // Numbers 1 and 4 are one corner, so the last strip is invisible, though the reader returns it.
  corners = [0, 1, 2, 3, 1, 9].map(number => corner(number))
  wasteful = file_of_chunks([
    chunk_by_hand([], 0, []),
    chunk_by_hand(corners, 2, [0, 9, 0, 1, 2, 2, 2, 2, 2, 4, 3, 0, 3, 1, 4, 0]),
    chunk_by_hand(corners, 0, []),
  ])

  with_tool(() => {
    write_file("old", wasteful)
    expect run_command("repack old new")
      == CommandResult { stdout: "2 triangles in 108 bytes, 85.7% of the old writer's 126\n" }
    expect read_file_bytes("new") == file_by_hand(4, 1, [0, 4, 0, 1, 2, 3])
  })
}

test "repack writes nothing for a damaged file" with scenarios {
  with_tool(() => {
    write_file("old", separate_quad()[..100])
    expect run_command("repack old new")
      == CommandResult { exit_code: 2, stderr: "strips: old: it ends too soon (at byte 100)\n" }
    expect read_file_bytes("new") is none
  })
}

test "repack blames its input first, even if a path leads through a file" with scenarios {
  (arguments, exit_code) =
    each<(Text, Int)>(("old/a new", 2), ("missing old/a", 2), ("old old/a", 3))
  with_tool(() => {
    write_file("old", separate_quad())
    expect run_command("repack {arguments}").exit_code == exit_code
  })
}

test "whatever fails, repacking in place leaves the old file or the new one" with scenarios {
  with_tool(() => {
    write_file("model", separate_quad())
    check_all_or_nothing("repack model model")
  })
}

test "two runs on one file act as if one ran after the other" with scenarios {
  with_tool(() => {
    write_file("model", separate_quad())
    check_concurrent("repack model model", each("repack model model", "count model"))
  })
}

test "a model that's saved during a repack in place isn't lost" with scenarios {
  with_tool(() => {
    write_file("model", separate_quad())
    check_concurrent("repack model model", "generate sheet model --detail 3")
  })
}

// Every way to use the file `model`, including by its other names.
const uses_of_model: List<Text> = [
  "generate sheet model --detail 3",
  "generate fan link --detail 3",
  "repack model model",
  "repack model ./model",
  "repack model link",
  "repack link model",
  "repack other model",
  "repack model copy",
  "count model",
]

test "any two runs on one file act as if one ran after the other" with scenarios {
  set_time_limit(120s)
  (first, second) = (each(uses_of_model), each(uses_of_model))
  with_tool(() => {
    write_file("model", separate_quad())
    write_file("other", file_by_hand(3, 1, [7, 3, 0, 1, 2]))
    file_details.make_symlink("model", "link")
    expect run_command("count link").exit_code == 0
    check_concurrent(first, second)
  })
}

// Lets a run go on as far as that file operation, counted from now, and stops it there.
fn advance(process: HostProcess, operation: Int) {
  process.signal(:cont)

  // The pause ends with the first of its two functions, so they have to end together.
  end = Clock.now() + 1s
  _ = sim.pause_at_file_operation(
    operation,
    1m,
    () => sim.sleep(1s),
    _ => sim.sleep(end - Clock.now()),
  )
  process.signal(:stop)
}

fn finish(process: HostProcess) -> Int? {
  process.signal(:cont)
  process.wait_for_exit(1m)
}

test "a repack that overlaps another doesn't undo a save that comes later" with scenarios {
  with_tool(() => {
    write_file("model", separate_quad())
    repack = start_command("repack model model")
    advance(repack, 2)
    expect run_command("repack model model").exit_code == 0
    advance(repack, 2)
    expect run_command("generate fan model --detail 3").exit_code == 0
    expect finish(repack) == 0
    expect run_command("count model").stdout == "18 triangles\n"
  })
}

// Starts a run, and lets it go on until it ends or has to wait for one that's stopped.
fn start_beside(command: Str) -> HostProcess {
  process = start_command(command)
  sim.sleep(1s)
  process
}

test "wherever a repack in place is held up, and however often, a newer model stays"
    with scenarios {
  set_time_limit(120s)
  (first_stop, second_stop) = (each(1..=26), each(1..=26))
  names = ["model model", "link model", "./model link"][(first_stop + second_stop) % 3]
  with_tool(() => {
    write_file("model", separate_quad())
    file_details.make_symlink("model", "link")
    repack = start_command("repack {names}")
    advance(repack, first_stop)
    other = start_beside("repack model model")
    other.signal(:stop)  // If it's still waiting, its operations mustn't be counted.
    advance(repack, second_stop)
    generate = start_beside("generate fan model --detail 3")
    expect [finish(repack), finish(other), finish(generate)] == [0, 0, 0]
    expect saved_model("model").size == 18
  })
}

// Holds up two saves and then a repack, each at one of its operations. The first save ends before
// the repack starts, and the second while it's held.
fn check_two_saves(first_stop: Int, second_stop: Int, repack_stop: Int) {
  write_file("model", separate_quad())
  first = start_command("generate sheet model --detail 4 --old-writer")
  advance(first, first_stop)
  second = start_command("generate fan model --detail 3")
  advance(second, second_stop)
  first.signal(:cont)
  sim.sleep(1s)
  first.signal(:stop)
  repack = start_command("repack model model")
  advance(repack, repack_stop)
  for process in [first, second] { process.signal(:cont) }
  sim.sleep(1s)

  // Once both saves are over, all that's left is a repack, which changes no triangles.
  are_saves_over = [first, second].all(process => process.exit_code() is not none)
  before = tally(saved_model("model"))
  expect [finish(repack), finish(first), finish(second)] == [0, 0, 0]
  if are_saves_over { expect tally(saved_model("model")) == before }
}

test "a repack in place doesn't undo the later of two saves that overlap" with scenarios {
  with_tool(() => check_two_saves(6, 4, 15))
}

// A save's file is open for several operations in a row, so every third one will do.
test "wherever two saves and a repack are held up, the repack undoes neither" with scenarios {
  set_time_limit(120s)
  (first_stop, second_stop, repack_stop) = (3 * each(1..=7), 3 * each(1..=7), each(1..=26))
  with_tool(() => check_two_saves(first_stop, second_stop, repack_stop))
}

const show_list = "# the show's shaders\n3 skin\n12 worn brass\n"
const square_obj = "v 0 0 0\nv 1 0 0\nv 1 1 0\nv 0 1 0\nusemtl skin\nf 1 2 3 4\n"

fn write_originals() {
  write_file("show.txt", show_list)
  write_file("square.obj", square_obj)
  write_file("quad", separate_quad())
}

fn saved_model(path: Str) -> List<Triangle> {
  Legacy.read(read_file_bytes(path) else panic("nothing was saved"))
}

fn refused(message: Str) -> CommandResult {
  CommandResult { exit_code: 2, stderr: "strips: {message}\n" }
}

test "import writes an OBJ's faces as strips" with scenarios {
  with_tool(() => {
    write_originals()
    expect run_command("import square.obj a --materials show.txt")
      == CommandResult { stdout: "2 triangles in 108 bytes, 93.1% of the old writer's 116\n" }
    expect tally(saved_model("a")) == tally(importing.read(square_obj, materials.read(show_list)))
  })
}

test "an OBJ with no visible triangles gives an empty model" with scenarios {
  (obj, summary) = each<(Text, Text)>(
    ("", "100.0% of the old writer's 8"),
    ("v 0 0 0\nv 1 0 0\nv 0 0 0\nf 1 2 3", "12.1% of the old writer's 66"),
  )
  with_tool(() => {
    write_file("a.obj", obj)
    expect run_command("import a.obj a")
      == CommandResult { stdout: "0 triangles in 8 bytes, {summary}\n" }
    expect read_file_bytes("a") == file_of_chunks([])
  })
}

test "a refused import names the file and the line, and leaves the output" with scenarios {
  (arguments, message) = each<(Text, Text)>(
    ("early.obj a", "early.obj: line 4: a corner doesn't name an earlier `v`"),
    (
      "coat.obj a --materials show.txt",
      `coat.obj: line 4: that material has no number. A --materials list has to name "velvet", "chrome"`,
    ),
    ("square.obj a --materials twice.txt", "twice.txt: line 4: an earlier line has that name"),
    ("mac.obj a", "mac.obj: line 1: a CR has to have an LF right after it"),
    ("square.obj a --materials x", `"x": no such file or folder`),
    ("x a", `"x": no such file or folder`),
  )
  with_tool(() => {
    write_originals()
    write_file("twice.txt", "{show_list}4 skin")
    write_file("mac.obj", "# from an old tool\rv 0 0 0\rv 1 0 0\rv 0 1 0\rf 1 2 3\r")
    write_file(
      "early.obj",
      "v 0 0 0\nv 1 0 0\n# the third corner comes too late\nf 1 2 3\nv 0 1 0\n",
    )
    write_file(
      "coat.obj",
      "v 0 0 0\nv 1 0 0\nv 0 1 0\nusemtl velvet\nf 1 2 3\nusemtl skin\nf 2 1 3\nusemtl chrome\nf 1 2 3\n",
    )
    write_file("a", "precious")
    expect run_command("import {arguments}") == refused(message)
    expect read_file_bytes("a") == "precious".bytes
  })
}

test "a refusal names every unlisted material, however many there are" with scenarios {
  names = List.filled_by(3000, n => "a material with a long name, number {n}")
  with_tool(() => {
    write_file("a.obj", names.map(name => "usemtl {name}\n").join(""))
    expect run_command("import a.obj a").stderr
      .ends_with(names.map(name => "\"{name}\"").join(", ") + "\n")
  })
}

test "import reports a file that fails the last check, or can't be saved" with scenarios {
  with_tool(() => {
    write_originals()
    expect run_command(
      "import square.obj {each("nowhere", "show.txt")}/a --materials show.txt"
    ).exit_code == 3
    Legacy.read.answer_next([])
    expect run_command("import square.obj a --materials show.txt").exit_code == 4
    expect read_file_bytes("a") is none
  })
}

test "an output that's the input or the list is refused, by any name" with scenarios {
  (command, input) = each<(Text, Text)>(("import", "square.obj"), ("export", "quad"))
  original = each<Text>(input, "show.txt")
  out = each<Text>(original, "./{original}", "{original}.link", "{original}.hard")
  with_tool(() => {
    write_originals()
    file_details.make_symlink("square.obj", "square.obj.link")
    file_details.make_symlink("quad", "quad.link")
    file_details.make_symlink("show.txt", "show.txt.link")
    file_details.make_hard_link("./{original}", "./{original}.hard")
    before = [read_file_bytes(original), read_file_bytes(out)]
    expect run_command("{command} {input} {out} --materials show.txt")
      == refused("{original}: it's also the output, so converting would destroy it")
    expect [read_file_bytes(original), read_file_bytes(out)] == before
  })
}

test "whatever fails, a conversion leaves the old output or the new one" with scenarios {
  with_tool(() => {
    write_originals()
    (command, older) =
      each<(Text, Text)>(("import square.obj", "STRP"), ("export quad", "precious"))
    write_file("out", older)
    check_all_or_nothing("{command} out --materials show.txt")
  })
}

test "a conversion doesn't destroy an original that's saved again meanwhile" with scenarios {
  (command, input) = each<(Text, Text)>(("import", "square.obj"), ("export", "quad"))
  with_tool(() => {
    write_originals()
    check_concurrent(
      "{command} {input} {input} --materials show.txt",
      "generate sheet {input} --detail 3",
    )
  })
}

test "a conversion and another run act as if one ran after the other" with scenarios {
  conversion = each("import square.obj quad --materials show.txt", "export quad square.obj")
  with_tool(() => {
    write_originals()
    other = each("repack quad quad", "generate fan quad --detail 3")
    check_concurrent(conversion, other)
    check_concurrent(other, conversion)
  })
}

test "a conversion doesn't replace an original that another run saves meanwhile" with scenarios {
  (conversion, other) = each<(Text, Text)>(
    ("export quad out", "generate fan out --detail 3"),
    ("export quad out", "import square.obj out --materials show.txt"),
    ("import square.obj out --materials show.txt", "export quad out"),
  )

  with_tool(() => {
    write_originals()
    if each(false, true) { write_file("out", "") }
    check_concurrent(conversion, other)
  })
}

const art_obj =
  "# two panels that meet at a seam, and an arrowhead\r\nmtllib art.mtl\r\no panels\r\n"
    + "v 0 0 0\r\nv 1 0 0\r\nv 1 1 0\r\nv -0 1 0\r\nv 2 0 1e-1\r\nv\t2 1 1e-1 1.0\r\nvt 0 0\r\n"
    + "vt 0.5\r\nvt 0.5 1 0\r\nvt 0 1\r\nvt 0.75 0\r\nvt 1 0\r\nvt 1 1\r\nvt 0.75 1\r\n"
    + "vn 0 0 1\r\ns off\r\n\r\nusemtl worn brass\r\nf 1/1/1 2/2/1 3/3/1 4/4/1\r\n"
    + "f 2/5 5/6 6/7 3/8\r\nl 1 2\r\ng arrow\r\nv 0 0 5\r\nv 2 1 5\r\nv 4 0 5\r\nv 2 3 5\r\n"
    + "usemtl 65535\r\nf -4//1 -3//1 -2//1 -1//1\r\n"

// The same model, cut into triangles by hand.
const hand_obj =
  "v 0 0 5\nv 2 1 5\nv 4 0 5\nv 2 3 5\nusemtl 65535\nf 2 3 4\nf 2 4 1\nv 0 0 0\nv 1 0 0\n"
    + "v 1 1 0\nv -0.0 1 0\nv 2 0 0.100000001\nv 2 1 0.100000001\nvt 0 0\nvt 0.5 0\nvt 0.5 1\n"
    + "vt 0 1\nvt 0.75 0\nvt 1 0\nvt 1 1\nvt 0.75 1\nusemtl 12\nf 5/1 6/2 7/3\nf 5/1 7/3 8/4\n"
    + "f 6/5 9/6 10/7\nf 6/5 10/7 7/8\n"

const art_summary = "6 triangles in 292 bytes, 92.4% of the old writer's 316\n"

test "import cuts an artist's faces as they'd be cut by hand" with scenarios {
  with_tool(() => {
    write_file("show.txt", show_list)
    write_file("art.obj", art_obj)
    write_file("hand.obj", hand_obj)
    expect run_command("import art.obj art.strp --materials show.txt")
      == CommandResult { stdout: art_summary }
    expect run_command("import hand.obj hand.strp") == CommandResult { stdout: art_summary }
    expect run_command("compare art.strp hand.strp")
      == CommandResult { stdout: "both have the same 6 triangles\n" }
  })
}

test "an artist's model survives going out and coming in again" with scenarios {
  (list, name) = each<(Text, Text)>(("", "12"), (" --materials show.txt", "worn brass"))
  with_tool(() => {
    write_file("show.txt", show_list)
    write_file("art.obj", art_obj)
    write_file("hand.obj", hand_obj)
    expect run_command("import art.obj art.strp --materials show.txt").exit_code == 0
    expect run_command("export art.strp back.obj{list}")
      == CommandResult { stdout: "6 triangles\n" }
    expect read_file("back.obj") is some(back) and back.contains("\nusemtl {name}\n")
    expect run_command("import back.obj back.strp{list}") == CommandResult { stdout: art_summary }
    expect run_command("import hand.obj hand.strp").exit_code == 0
    expect run_command("compare back.strp hand.strp")
      == CommandResult { stdout: "both have the same 6 triangles\n" }
  })
}

test "any file's visible triangles come back from its export, if they're finite" (file: StrangeFile)
    with scenarios {
  expected = tally(file.triangles())
  is_finite = expected.all(((c, _, _, _), _) => {
    [c.x, c.y, c.z, c.u, c.v].all(bits => (bits & 0x7f80_0000) != 0x7f80_0000)
  })

  with_tool(() => {
    write_file("a", file.bytes())
    exported = run_command("export a a.obj")
    if is_finite {
      expect exported == run_command("count a")
      expect run_command("import a.obj b").exit_code == 0
      expect tally(saved_model("b")) == expected
    } else {
      expect exported
        == refused("a: a triangle has a NaN or an infinity, which an OBJ file can't hold")
      expect read_file_bytes("a.obj") is none
    }
  })
}

test "a refused export leaves the output" with scenarios {
  (arguments, message) = each<(Text, Text)>(
    ("square.obj a", "square.obj: it isn't a strip model (at byte 0)"),
    ("quad a --materials digits.txt", "digits.txt: line 1: a name can't be digits alone"),
    ("quad a --materials mac.txt", "mac.txt: line 1: a CR has to have an LF right after it"),
    ("x a", `"x": no such file or folder`),
  )

  with_tool(() => {
    write_originals()
    write_file("digits.txt", "0 1")
    write_file("mac.txt", "0 skin\r")
    write_file("a", "precious")
    expect run_command("export {arguments}") == refused(message)
    expect read_file_bytes("a") == "precious".bytes
  })
}

const textured_quad = "vt 0 0\nvt 1 0\nvt 1 1\nvt 0 1\nf 1/1 2/2 3/3 4/4\n"
const quad_summary = "2 triangles in 108 bytes, 93.1% of the old writer's 116\n"

test "a scaled model is the one that would be made by hand" with scenarios {
  (positions, options) = each<(Text, Text)>(
    ("v 0 0 0\nv 5 0 0\nv 5 180 25\nv 0 180 25\nusemtl oak", "0.01 --materials show.txt"),
    ("v -0 -0 0\nv -0.025 -0 0\nv -0.025 -3.6 0.25\nv -0 -3.6 0.25\nusemtl 7", "-2,-0.5,1"),
  )

  with_tool(() => {
    write_file("show.txt", "7 oak\n")
    write_file("art.obj", "{positions}\n{textured_quad}")
    write_file(
      "hand.obj",
      "v 0 0 0\nv 0.05 0 0\nv 0.05 1.8 0.25\nv 0 1.8 0.25\nusemtl 7\n{textured_quad}",
    )
    expect run_command("import art.obj art --scale {options}")
      == CommandResult { stdout: quad_summary }
    expect run_command("import hand.obj hand") == CommandResult { stdout: quad_summary }
    expect run_command("compare art hand")
      == CommandResult { stdout: "both have the same 2 triangles\n" }
  })
}

test "a mirrored model keeps its facing" with scenarios {
  with_tool(() => {
    write_file("right.obj", "v 1 0 0\nv 2 0 0\nv 1 1 0\nf 1 2 3")
    write_file("left.obj", "v -2 0 0\nv -1 0 0\nv -1 1 0\nf 1 2 3")
    expect run_command("import right.obj mirrored --scale -1,1,1").exit_code == 0
    expect run_command("import left.obj left").exit_code == 0
    expect run_command("compare mirrored left").exit_code == 0
  })
}

test "a scale of 1 saves the same bytes as no scale" with scenarios {
  with_tool(() => {
    write_file("show.txt", show_list)
    write_file("art.obj", art_obj)
    expect run_command("import art.obj a --materials show.txt").exit_code == 0
    expect run_command("import art.obj b --materials show.txt --scale {each("1", "1.0,+1,10e-1")}")
      == CommandResult { stdout: art_summary }
    expect read_file_bytes("a") == read_file_bytes("b")
  })
}

test "the summary counts corners that scaling has joined as one" with scenarios {
  with_tool(() => {
    write_file("a.obj", "v 0 0 0\nv 0 1 0\nv 1 0 0\nv 1 0 1\nf 1 2 3\nf 2 1 4")
    expect run_command("import a.obj a --scale 1,1,1e-50")
      == CommandResult { stdout: "2 triangles in 88 bytes, 91.7% of the old writer's 96\n" }
  })
}

test "a model that can't be scaled is refused, and leaves the output" with scenarios {
  (factor, message) = each<(Text, Text)>(
    ("100", "line 5: --scale makes a coordinate too large for a 32-bit float"),
    ("1e-50", "line 4: --scale makes two corners of a triangle the same, so it would vanish"),
  )

  with_tool(() => {
    write_file("far.obj", "v 0 0 0\nv 1 0 0\nv 0 1 0\nf 1 2 3\nv 0 0 1e37\n")
    write_file("a", "precious")
    expect run_command("import far.obj a --scale {factor}") == refused("far.obj: {message}")
    expect read_file_bytes("a") == "precious".bytes
  })
}

test "a bad scale is refused, and so is one for another command" with scenarios {
  command = each<Text>(
    "import hand.obj a --scale {each("1,0,1", "1,2", "1e999", "-inf", "'1, 2, 3'")}",
    "{each("export quad a", "repack quad a", "generate sheet a", "count quad", "compare quad quad")} --scale 1",
  )

  with_tool(() => {
    write_originals()
    write_file("hand.obj", hand_obj)
    write_file("a", "precious")
    result = run_command(command)
    expect result.exit_code == 2 and result.stdout == "" and result.stderr.contains("--scale")
    expect read_file_bytes("a") == "precious".bytes
  })
}

test "the help shows the scale" with scenarios {
  with_tool(() => {
    expect run_command("import --help").stdout.contains("--scale FACTORS")
  })
}

const chair_obj = "v 0 0 0\nv 2 0 0\nv 2 2 0\nv 0 2 0\nf 1 2 3 4\n"
const table_obj = "v 0 0 0\nv 1 0 0\nv 0 1 0\nf 1 2 3\n"

test "converting `*.obj` or `*.strp` doesn't destroy the second file" with scenarios {
  with_tool(() => {
    write_file("chair.obj", chair_obj)
    write_file("table.obj", table_obj)
    expect run_command("import chair.obj table.obj")
      == refused("table.obj: it isn't a strip model, so importing won't replace it")
    expect run_command("import table.obj table.strp")
      == CommandResult { stdout: "1 triangle in 86 bytes, 100.0% of the old writer's 86\n" }

    write_file("wall.strp", separate_quad())
    expect run_command("export table.strp wall.strp")
      == refused("wall.strp: it's a strip model, so exporting won't replace it")
    expect read_file_bytes("wall.strp") == separate_quad()
    expect run_command("import chair.obj wall.strp") == CommandResult { stdout: quad_summary }
  })
}

test "what a command may replace goes by the file's contents alone" (rest: List<u8>)
    with scenarios {
  command = each("import square.obj", "export quad", "repack quad", "generate fan --detail 3")
  start = each<Text>("", "STR", "STRP", "strp", " STRP", table_obj)
  contents = concat([start, rest])
  is_model = contents.starts_with("STRP")
  may_go = match command {
    "import square.obj" => is_model or contents.is_empty()
    "export quad" => not is_model
    else => true
  }

  with_tool(() => {
    write_file("square.obj", chair_obj)
    write_file("quad", separate_quad())
    expect run_command("{command} fresh").exit_code == 0
    file_details.make_symlink("linked", "link")
    for (out, file) in [("a.obj", "a.obj"), ("a.strp", "a.strp"), ("link", "linked")] {
      write_file(file, contents)
      result = run_command("{command} {out}")
      if may_go {
        expect result.exit_code == 0 and read_file_bytes(file) == read_file_bytes("fresh")
      } else {
        expect result.exit_code == 2 and result.stderr.starts_with("strips: {out}: ")
        expect result.stdout == "" and read_file_bytes(file) == contents
      }
    }
  })
}

test "only a conversion needs to read the file that it replaces" with scenarios {
  (command, exit_code) = each<(Text, Int)>(
    ("import chair.obj", 3),
    ("export quad", 3),
    ("repack quad", 0),
    ("generate fan --detail 3", 0),
  )

  with_tool(() => {
    write_file("chair.obj", chair_obj)
    write_file("quad", separate_quad())
    write_file("out", "precious")
    file_details.chmod("out", 0o200)
    expect run_command("{command} out").exit_code == exit_code
    file_details.chmod("out", 0o600)
    expect (read_file("out") == "precious") == (exit_code == 3)
  })
}

test "a second list doesn't silently win" with scenarios {
  with_tool(() => {
    write_file("hand.obj", "v 0 0 0\nv 1 0 0\nv 0 1 0\nusemtl skin\nf 1 2 3\n")
    write_file("show", "3 skin\n")
    write_file("shot", "9 skin\n")
    result = run_command("import hand.obj hand.strp --materials show --materials shot")
    expect result.exit_code == 2 and result.stdout == "" and result.stderr.contains("--materials")
    expect read_file_bytes("hand.strp") is none
  })
}

type ListOption = show | shot | joined_to_its_name | missing | out

test "a conversion takes one list at most, wherever they're named" (lists: List<ListOption>)
    with scenarios {
  options = lists.first_items(4).map(list => match list {
    :joined_to_its_name => "--materials=show"
    else => "--materials {list.name}"
  })

  (command, input) = each<(Text, Text)>(("import", "chair.obj"), ("export", "quad"))
  early = each(0..=options.size)
  words = [command] + options[..early] + [input, "out"] + options[early..]
  with_tool(() => {
    write_file("chair.obj", chair_obj)
    write_file("quad", separate_quad())
    write_file("show", "3 skin\n")
    write_file("shot", "9 skin\n")
    write_file("out", "")
    result = run_command(words.join(" "))
    is_refused = lists.size > 1 or lists is [:missing | :out]
    expect result.exit_code == if is_refused { 2 } else { 0 }
    expect result.stderr.contains("--materials") == (lists.size > 1)
    expect (read_file("out") == "") == is_refused
  })
}

test "a file that's named like the option isn't a second list" with scenarios {
  with_tool(() => {
    write_originals()
    expect run_command("import --materials show.txt -- square.obj --materials")
      == CommandResult { stdout: quad_summary }
  })
}

test "of two scales, the last counts" with scenarios {
  with_tool(() => {
    write_file("chair.obj", chair_obj)
    expect run_command("import chair.obj a --scale 5 --scale 2").exit_code == 0
    expect run_command("import chair.obj b --scale 2").exit_code == 0
    expect read_file_bytes("a") == read_file_bytes("b")
  })
}

test "a refusal's names can be told apart, even if they aren't UTF-8" with scenarios {
  with_tool(() => {
    write_file("sign.obj", concat([
      "usemtl caf",
      [0xe9],
      "\nusemtl caf",
      [0xe8],
      "\nusemtl café\nusemtl ",
      `caf\xe9`,
    ]))
    expect run_command("import sign.obj sign.strp") == refused(
      "sign.obj: line 1: that material has no number. A --materials list has to name "
        + `"caf\xe9", "caf\xe8", "café", "caf\\xe9"`
    )
  })
}

// Pieces of names: text, text that looks like an escape, controls, and bytes that aren't UTF-8.
table NamePiece  | bytes: List<u8> {
  letter         | ['a']
  backslash      | ['\\']
  like_an_escape | ['x', 'e', '9']
  accented       | [0xc3, 0xa9]
  emoji          | [0xf0, 0x9f, 0x8e, 0xac]
  replacement    | [0xef, 0xbf, 0xbd]
  escape         | [0x1b]
  next_line      | [0xc2, 0x85]
  latin_1        | [0xe9]
  first_byte     | [0xc3]
  later_byte     | [0x85]
  cut_short      | [0xe2, 0x82]
  overlong       | [0xc0, 0xaf]
  surrogate      | [0xed, 0xa0, 0x80]
}

// Reads a name back from a message, as its reader would.
fn unescaped(shown: [u8]) -> List<u8> {
  match shown {
    [] => []
    ['\\', '\\', ..] => concat(["\\", unescaped(shown[2..])])
    ['\\', 'x', _, _, ..] => concat([
      [u8(shown[2..4].parse_digits(16) else panic("that isn't hex"))],
      unescaped(shown[4..]),
    ])
    ['\\', ..] => panic("a backslash stands alone")
    else => concat([shown[..1], unescaped(shown[1..])])
  }
}

test "any unlisted name can be read back from its refusal" (pieces: List<NamePiece>)
    with scenarios {
  name = concat(["m", pieces.flat_map(piece => piece.bytes)])
  with_tool(() => {
    write_file("a.obj", concat(["usemtl ", name]))
    [_, shown, "\n"] = run_command("import a.obj a").stderr.split('"').list() else panic("no name")
    expect unescaped(shown) == name

    // Nothing is escaped that can be printed.
    for piece in [NamePiece.letter, :accented, :emoji, :replacement] {
      if name.contains(piece.bytes) { expect shown.bytes.contains(piece.bytes) }
    }
  })
}

const wall_positions = "v 0 0 0\nv 4 0 0\nv 4 4 0\nv 0 4 0\nv 1 1 0\nv 1 3 0\nv 3 3 0\nv 3 1 0\n"

// Twice the area of a triangle that's seen from +z, which is negative if it faces away.
fn twice_area(triangle: Triangle) -> F32 {
  [(ax, ay), (bx, by), (cx, cy)] = [triangle.a, triangle.b, triangle.c].map(
    c => (F32.from_bits(c.x), F32.from_bits(c.y))
  ) else panic("a triangle has three corners")
  (bx - ax) * (cy - ay) - (by - ay) * (cx - ax)
}

test "a wall's window stays open" with scenarios {
  with_tool(() => {
    write_file("wall.obj", "{wall_positions}f 1 2 3 4 1 5 6 7 8 5\n")
    expect run_command("import wall.obj wall.strp").stdout.starts_with("8 triangles in ")
    expect run_command("count wall.strp") == CommandResult { stdout: "8 triangles\n" }
    areas = saved_model("wall.strp").map(twice_area)
    expect areas.all(area => area > 0.0) and areas.sum() == 2.0 * (16.0 - 4.0)
  })
}

test "a window stays open, even if its join crosses it" with scenarios {
  with_tool(() => {
    write_file("wall.obj", "{wall_positions}f 1 2 3 4 1 7 8 5 6 7\n")
    expect run_command("import wall.obj wall.strp").stdout.starts_with("8 triangles in ")
    areas = saved_model("wall.strp").map(twice_area)
    expect areas.all(area => area > 0.0) and areas.sum() == 2.0 * (16.0 - 4.0)
  })
}
