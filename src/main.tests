// What the tests in end_to_end/ share. They run the real main, and the real C code, on a simulated
// machine.

import server/scenarios { CommandResult, read_file_bytes, write_file }
import ./samples { file_by_hand }

pub fn with_tool(scene: fn()) { scenarios.run(main, autostart: false, scene) }

pub fn saved_bytes(path: Str) -> List<u8> { read_file_bytes(path) else panic("nothing was saved") }
pub fn saved_model(path: Str) -> List<Triangle> { Legacy.read(saved_bytes(path)) }

pub fn refused(message: Str) -> CommandResult {
  CommandResult { exit_code: 2, stderr: "strips: {message}\n" }
}

// Two triangles as the old writer stores them, and as one strip.
pub fn separate_quad() -> List<u8> { file_by_hand(4, 2, [0, 3, 0, 1, 2, 0, 3, 2, 1, 3]) }
pub fn joined_quad() -> List<u8> { file_by_hand(4, 1, [0, 4, 0, 1, 2, 3]) }
pub const quad_summary = "2 triangles in 108 bytes, 93.1% of the old writer's 116\n"

pub const show_list = "# the show's shaders\n3 skin\n12 worn brass\n"
pub const square_obj = "v 0 0 0\nv 1 0 0\nv 1 1 0\nv 0 1 0\nf 1 2 3 4\n"
pub const skin_obj = "usemtl skin\n" + square_obj  // This one needs the list.

pub fn write_originals() {
  write_file("show.txt", show_list)
  write_file("square.obj", square_obj)
  write_file("skin.obj", skin_obj)
  write_file("quad", separate_quad())
}

pub const art_obj =
  "# two panels that meet at a seam, and an arrowhead\r\nmtllib art.mtl\r\no panels\r\n"
    + "v 0 0 0\r\nv 1 0 0\r\nv 1 1 0\r\nv -0 1 0\r\nv 2 0 1e-1\r\nv\t2 1 1e-1 1.0\r\nvt 0 0\r\n"
    + "vt 0.5\r\nvt 0.5 1 0\r\nvt 0 1\r\nvt 0.75 0\r\nvt 1 0\r\nvt 1 1\r\nvt 0.75 1\r\n"
    + "vn 0 0 1\r\ns off\r\n\r\nusemtl worn brass\r\nf 1/1/1 2/2/1 3/3/1 4/4/1\r\n"
    + "f 2/5 5/6 6/7 3/8\r\nl 1 2\r\ng arrow\r\nv 0 0 5\r\nv 2 1 5\r\nv 4 0 5\r\nv 2 3 5\r\n"
    + "usemtl 65535\r\nf -4//1 -3//1 -2//1 -1//1\r\n"

// The same model, cut into triangles by hand.
pub const hand_obj =
  "v 0 0 5\nv 2 1 5\nv 4 0 5\nv 2 3 5\nusemtl 65535\nf 2 3 4\nf 2 4 1\nv 0 0 0\nv 1 0 0\n"
    + "v 1 1 0\nv -0.0 1 0\nv 2 0 0.100000001\nv 2 1 0.100000001\nvt 0 0\nvt 0.5 0\nvt 0.5 1\n"
    + "vt 0 1\nvt 0.75 0\nvt 1 0\nvt 1 1\nvt 0.75 1\nusemtl 12\nf 5/1 6/2 7/3\nf 5/1 7/3 8/4\n"
    + "f 6/5 9/6 10/7\nf 6/5 10/7 7/8\n"

pub const art_summary = "6 triangles in 292 bytes, 92.4% of the old writer's 316\n"
