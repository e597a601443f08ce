// The command line, the files and the messages.
import cli
import io
import random
import system
import ./approval
import ./comparison
import ./legacy { Legacy }
import ./model { Triangle, max_corners }
import ./shapes
import ./writer

// Nothing is saved until it has been approved.
claim before io.save(_, bytes, _) { approval.approve(file: bytes) returned _ }
claim never uses files except [io.read, io.save]

// Writes film models as triangle strips.
type Command =
  | generate(Generate)  // generate a model, and write it
  | repack(input: cli.File, out: cli.File)  // write an existing model again, as strips
  | count(file: cli.File)  // count the triangles that the old reader recovers from a file
  // check that it recovers the same ones from both files
  | compare(first: cli.File, second: cli.File)

data Generate {
  shape: shapes.Shape,  // sheet, terrain, globe, ring, fan or scraps
  out: cli.File,
  detail: shapes.Detail = 100,  // make about 2 * N * N triangles
  seed: Int = 1,                // choose other hills, damage and shuffling
  shuffle: Bool,                // list the triangles in a random order
  old_writer: Bool,             // write every triangle separately, with the old writer
}

Command is cli.Cli
Generate is cli.Cli { shape as "SHAPE", out as "OUT", detail as "--detail N" }

type Failure { exit_code: u8, message: Text }

const models_differ = 1
const bad_input = 2
const not_saved = 3
const rejected = 4

fn load(file: cli.File) -> List<u8> {
  io.read(file.path()) catch e { fail Failure { exit_code: bad_input, message: "{e}" } }
}

fn recover(file: cli.File, bytes: [u8]) -> List<Triangle> {
  Legacy.read(bytes) catch e {
    fail Failure { exit_code: bad_input, message: "{file}: {e}" }
  }
}

fn visible_count(model: [Triangle]) -> Text {
  model.count(triangle => triangle.is_visible()).with_noun("triangle", "triangles")
}

// Saves a model's file if it passes the last check, and prints how it compares with the old one.
fn save(out: Path, model: [Triangle], bytes: [u8]) {
  old_size = approval.approve(model, bytes) catch rejection {
    fail Failure {
      exit_code: rejected,
      message: "the file wasn't saved, because {rejection.message}",
    }
  }

  io.save(out, bytes) catch e { fail Failure { exit_code: not_saved, message: "{e}" } }
  percent = 100.0 * F64(bytes.size) / F64(old_size)
  Console.print(
    "{visible_count(model)} in {bytes.size.with_commas()} bytes, "
      + "{percent.to_fixed(1)}% of the old writer's {old_size.with_commas()}"
  )
}

fn generate(options: Generate) {
  var rng = random.new(options.seed)
  var model = shapes.generate(options.shape, options.detail, edit rng)
  if options.shuffle { rng.shuffle(edit model) }

  bytes = if options.old_writer {
    Legacy.write(model, max_corners)
  } else {
    writer.write(model, max_corners)
  }

  save(options.out.path(), model, bytes)
}

fn repack(input: cli.File, out: Path) {
  original = load(input)
  model = recover(input, original)
  packed = writer.write(model, max_corners)

  // The original may have had longer strips, or luckier chunks.
  save(out, model, if packed.size < original.size { packed } else { original })
}

fn compare(first_file: cli.File, second_file: cli.File) {
  first = recover(first_file, load(first_file))
  second = recover(second_file, load(second_file))
  if not comparison.is_same_model(first, second) {
    fail Failure {
      exit_code: models_differ,
      message: "{first_file} and {second_file} have different triangles",
    }
  }

  Console.print("both have the same {visible_count(first)}")
}

fn run(command: Command) {
  match command {
    :generate(options) => generate(options)
    :repack(input, out) => repack(input, out.path())
    :count(file) => Console.print(visible_count(recover(file, load(file))))
    :compare(first, second) => compare(first, second)
  }
}

fn main() -> u8 {
  command = cli.read<Command>("strips") catch e { return cli.report(e) }
  run(command) catch failure {
    return io.report(failure.exit_code, "strips: {system.unquoted_line(failure.message)}")
  }

  0
}
