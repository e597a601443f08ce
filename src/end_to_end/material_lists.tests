// The --materials option, and the names that a refusal gives.

import server/scenarios { CommandResult, read_file, read_file_bytes, run_command, write_file }
import ../main { quad_summary, refused, with_tool, write_originals }

type ListOption = show | shot | joined_to_its_name | missing | out

// Pieces of names: text, text that looks like an escape, controls, and bytes that aren't UTF-8.
table NamePiece  | bytes: List<u8> {
  letter         | ['a']
  backslash      | ['\\']
  like_an_escape | ['x', 'e', '9']
  accented       | [0xc3, 0xa9]
  emoji          | [0xf0, 0x9f, 0x8e, 0xac]
  replacement    | [0xef, 0xbf, 0xbd]
  escape         | [0x1b]
  next_line      | [0xc2, 0x85]
  latin_1        | [0xe9]
  first_byte     | [0xc3]
  later_byte     | [0x85]
  cut_short      | [0xe2, 0x82]
  overlong       | [0xc0, 0xaf]
  surrogate      | [0xed, 0xa0, 0x80]
}

// Reads a name back from a message, as its reader would.
fn unescaped(shown: [u8]) -> List<u8> {
  match shown {
    [] => []
    ['\\', '\\', ..] => concat(["\\", unescaped(shown[2..])])
    ['\\', 'x', _, _, ..] => concat([
      [u8(shown[2..4].parse_digits(16) else panic("that isn't hex"))],
      unescaped(shown[4..]),
    ])
    ['\\', ..] => panic("a backslash stands alone")
    else => concat([shown[..1], unescaped(shown[1..])])
  }
}

test "a second list doesn't silently win" with scenarios {
  with_tool(() => {
    write_file("hand.obj", "v 0 0 0\nv 1 0 0\nv 0 1 0\nusemtl skin\nf 1 2 3\n")
    write_file("show", "3 skin\n")
    write_file("shot", "9 skin\n")
    result = run_command("import hand.obj hand.strp --materials show --materials shot")
    expect result.exit_code == 2 and result.stdout == "" and result.stderr.contains("--materials")
    expect read_file_bytes("hand.strp") is none
  })
}

test "a conversion takes one list at most, wherever they're named" (lists: List<ListOption>)
    with scenarios {
  options = lists.first_items(4).map(list => match list {
    :joined_to_its_name => "--materials=show"
    else => "--materials {list.name}"
  })

  (command, input) = each<(Text, Text)>(("import", "square.obj"), ("export", "quad"))
  early = each(0..=options.size)
  words = [command] + options[..early] + [input, "out"] + options[early..]
  with_tool(() => {
    write_originals()
    write_file("show", "3 skin\n")
    write_file("shot", "9 skin\n")
    write_file("out", "")
    result = run_command(words.join(" "))
    is_refused = lists.size > 1 or lists is [:missing | :out]
    expect result.exit_code == if is_refused { 2 } else { 0 }
    expect result.stderr.contains("--materials") == (lists.size > 1)
    expect (read_file("out") == "") == is_refused
  })
}

test "a file that's named like the option isn't a second list" with scenarios {
  with_tool(() => {
    write_originals()
    expect run_command("import --materials show.txt -- skin.obj --materials")
      == CommandResult { stdout: quad_summary }
  })
}

test "a refusal names every unlisted material, however many there are" with scenarios {
  names = List.filled_by(3000, n => "a material with a long name, number {n}")
  with_tool(() => {
    write_file("a.obj", names.map(name => "usemtl {name}\n").join(""))
    expect run_command("import a.obj a").stderr
      .ends_with(names.map(name => "\"{name}\"").join(", ") + "\n")
  })
}

test "a refusal's names can be told apart, even if they aren't UTF-8" with scenarios {
  with_tool(() => {
    write_file("sign.obj", concat([
      "usemtl caf",
      [0xe9],
      "\nusemtl caf",
      [0xe8],
      "\nusemtl café\nusemtl ",
      `caf\xe9`,
    ]))
    expect run_command("import sign.obj sign.strp") == refused(
      "sign.obj: line 1: that material has no number. A --materials list has to name "
        + `"caf\xe9", "caf\xe8", "café", "caf\\xe9"`
    )
  })
}

test "any unlisted name can be read back from its refusal" (pieces: List<NamePiece>)
    with scenarios {
  name = concat(["m", pieces.flat_map(piece => piece.bytes)])
  with_tool(() => {
    write_file("a.obj", concat(["usemtl ", name]))
    [_, shown, "\n"] = run_command("import a.obj a").stderr.split('"').list() else panic("no name")
    expect unescaped(shown) == name

    // Nothing is escaped that can be printed.
    for piece in [NamePiece.letter, :accented, :emoji, :replacement] {
      if name.contains(piece.bytes) { expect shown.bytes.contains(piece.bytes) }
    }
  })
}
