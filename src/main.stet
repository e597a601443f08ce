// The program's entry, and its claims about a whole run. Their terms are in specification.stet.

part specification

import cli
import file_changes { Snapshot }
import io
import system
import ./approval
import ./command_line { Command, Conversion, Generate }
import ./commands
import ./comparison
import ./failures { Failure }
import ./importing
import ./legacy { Legacy }
import ./materials { MaterialList }
import ./model { Triangle }
import ./saving
import ./scaling { Scale }
import ./shapes

// Nothing is saved until it has been approved against the model that the command line asked for.
claim before io.save(path, bytes, _) { may_save(path, bytes) }
claim before Snapshot.replace_if_unchanged(_, path, bytes, _) { may_save(path, bytes) }
claim never uses files except [files.read, io.save, Snapshot.replace_if_unchanged]

fn run(command: Command) {
  claim if succeeds and command is :generate(_) | :repack(_, _) | :import(_, _) | :export(_) {
    io.save returned _ or Snapshot.replace_if_unchanged returned _
  }

  // Repacking never makes a file larger. Making this a part of `may_save` takes minutes to prove.
  claim before io.save(_, bytes, _) {
    if command is :repack(input, out) { is_no_larger(input, out, bytes) }
  }

  claim before Snapshot.replace_if_unchanged(_, _, bytes, _) {
    if command is :repack(input, out) { is_no_larger(input, out, bytes) }
  }

  // A verdict is about the two files that the command line named.
  claim if command is :compare(first, second) and succeeds {
    were_compared(first, second, are_same: true)
  }

  claim if command is :compare(first, second) and fails Failure { exit_code: 1, .. } {
    were_compared(first, second, are_same: false)
  }

  match command {
    :generate(options) => commands.generate(options)
    :repack(input, out) => commands.repack(input, out)
    :count(file) => commands.count(file)
    :compare(first, second) => commands.compare(first, second)
    :import(files, options) => commands.import_obj(files, options.scale)
    :export(files) => commands.export_obj(files)
  }
}

fn main() -> u8 {
  command = command_line.read() catch e { return cli.report(e) }
  run(command) catch failure {
    return io.report(failure.exit_code, "strips: {system.unquoted_line(failure.message)}")
  }

  0
}
