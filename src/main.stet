// The command line, the files and the messages.
import cli
import io
import system
import ./legacy { Legacy }
import ./model { Triangle }

// Writes film models as triangle strips.
type Command =
  | count(file: cli.File)  // count the triangles that the old reader recovers from a file

Command is cli.Cli

type Failure { exit_code: u8, message: Text }

const bad_input = 2

fn load(file: cli.File) -> List<u8> {
  io.read(file.path()) catch e { fail Failure { exit_code: bad_input, message: "{e}" } }
}

fn recover(file: cli.File, bytes: [u8]) -> List<Triangle> {
  Legacy.read(bytes) catch e {
    fail Failure { exit_code: bad_input, message: "{file}: {e}" }
  }
}

fn run(command: Command) {
  match command {
    :count(file) => Console.print(recover(file, load(file)).size.with_noun("triangle", "triangles"))
  }
}

fn main() -> u8 {
  command = cli.read<Command>("strips") catch e { return cli.report(e) }
  run(command) catch failure {
    return io.report(failure.exit_code, "strips: {system.unquoted_line(failure.message)}")
  }

  0
}
