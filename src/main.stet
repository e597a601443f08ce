// The command line, the files and the messages.
import cli
import io
import system
import ./comparison
import ./legacy { Legacy }
import ./model { Triangle }

// Writes film models as triangle strips.
type Command =
  | count(file: cli.File)  // count the triangles that the old reader recovers from a file
  // check that it recovers the same ones from both files
  | compare(first: cli.File, second: cli.File)

Command is cli.Cli

type Failure { exit_code: u8, message: Text }

const models_differ = 1
const bad_input = 2

fn load(file: cli.File) -> List<u8> {
  io.read(file.path()) catch e { fail Failure { exit_code: bad_input, message: "{e}" } }
}

fn recover(file: cli.File, bytes: [u8]) -> List<Triangle> {
  Legacy.read(bytes) catch e {
    fail Failure { exit_code: bad_input, message: "{file}: {e}" }
  }
}

fn triangle_count(count: Int) -> Text { count.with_noun("triangle", "triangles") }

fn compare(first_file: cli.File, second_file: cli.File) {
  first = recover(first_file, load(first_file))
  second = recover(second_file, load(second_file))
  if not comparison.is_same_model(first, second) {
    fail Failure {
      exit_code: models_differ,
      message: "{first_file} and {second_file} have different triangles",
    }
  }

  Console.print("both have the same {triangle_count(first.count(t => t.is_visible()))}")
}

fn run(command: Command) {
  match command {
    :count(file) => Console.print(triangle_count(recover(file, load(file)).size))
    :compare(first, second) => compare(first, second)
  }
}

fn main() -> u8 {
  command = cli.read<Command>("strips") catch e { return cli.report(e) }
  run(command) catch failure {
    return io.report(failure.exit_code, "strips: {system.unquoted_line(failure.message)}")
  }

  0
}
