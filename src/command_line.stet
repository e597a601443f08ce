// What the command line can ask for. The comments on these types are the program's help.

import cli
import ./scaling { Scale, unscaled }
import ./shapes

// Writes film models as triangle strips.
pub type Command =
  | generate(Generate)  // generate a model, and write it
  | repack(input: cli.File, out: cli.File)  // write an existing model again, as strips
  | count(file: cli.File)  // count the triangles that the old reader recovers from a file
  // check that it recovers the same ones from both files
  | compare(first: cli.File, second: cli.File)
  | import(Conversion, ImportOptions)  // write a Wavefront OBJ file as strips
  | export(Conversion)                 // write a model as a Wavefront OBJ file

pub data Generate {
  shape: shapes.Shape,  // sheet, terrain, globe, ring, fan or scraps
  out: cli.File,
  detail: shapes.Detail = 100,  // make about 2 * N * N triangles
  seed: Int = 1,                // choose other hills, damage and shuffling
  shuffle: Bool,                // list the triangles in a random order
  old_writer: Bool,             // write every triangle separately, with the old writer
}

pub data Conversion {
  input: cli.File,
  out: cli.File,
  materials: cli.File?,  // a file with a line such as `12 worn brass` for each named material
}

pub data ImportOptions {
  scale: Scale = unscaled,  // multiply positions by one factor, or by three as in 1,2.5,1
}

Command is cli.Cli
Conversion is cli.Cli { input as "IN", out as "OUT", materials as "--materials LIST" }
ImportOptions is cli.Cli { scale as "--scale FACTORS" }
Generate is cli.Cli { shape as "SHAPE", out as "OUT", detail as "--detail N" }

pub fn read() -> Command {
  command = cli.read<Command>("strips")
  if has_second_list() {
    fail cli.invalid("strips", "--materials can only be given once")
  }

  command
}

// `cli.read` keeps the last of a repeated option, and its help would call a List repeatable.
fn has_second_list() -> Bool {
  words = Env.args()
  end_of_options = words.find_where(word => word == "--") else words.size
  words[..end_of_options].count(word => word.cut('=').0 == "--materials") > 1
}
