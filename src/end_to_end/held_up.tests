// A repack in place beside two other runs, with each held up at a chosen step. A step is one of the
// simulated disk's file operations.

import file_details
import sim
import server/scenarios { HostProcess, run_command, start_command, write_file }
import ../main { saved_model, separate_quad, with_tool }
import ../samples { tally }

// A repack in place has ended by this step, so holding it up at each one so far leaves no place
// out. It takes 23 today, and repeats most of those if it starts again.
const last_repack_step = 26

// Any other save has replaced its output by this step, and what it does afterward can't matter.
const last_save_step = 21

// Lets a run go on as far as that step, counted from now, and stops it there.
fn advance(process: HostProcess, step: Int) {
  process.signal(:cont)

  // The pause ends with the first of its two functions, so they have to end together.
  end = Clock.now() + 1s
  _ = sim.pause_at_file_operation(step, 1m, () => sim.sleep(1s), _ => sim.sleep(end - Clock.now()))
  process.signal(:stop)
}

fn finish(process: HostProcess) -> Int? {
  process.signal(:cont)
  process.wait_for_exit(1m)
}

// Starts a run, and lets it go on until it ends or has to wait for one that's stopped.
fn start_beside(command: Str) -> HostProcess {
  process = start_command(command)
  sim.sleep(1s)
  process
}

// Holds up two saves and then a repack, each at one of its steps. The first save ends before
// the repack starts, and the second while it's held.
fn check_two_saves(first_stop: Int, second_stop: Int, repack_stop: Int) {
  write_file("model", separate_quad())
  first = start_command("generate sheet model --detail 4 --old-writer")
  advance(first, first_stop)
  second = start_command("generate fan model --detail 3")
  advance(second, second_stop)
  first.signal(:cont)
  sim.sleep(1s)
  first.signal(:stop)
  repack = start_command("repack model model")
  advance(repack, repack_stop)
  for process in [first, second] { process.signal(:cont) }
  sim.sleep(1s)

  // Once both saves are over, all that's left is a repack, which changes no triangles.
  are_saves_over = [first, second].all(process => process.exit_code() is not none)
  before = tally(saved_model("model"))
  expect [finish(repack), finish(first), finish(second)] == [0, 0, 0]
  if are_saves_over { expect tally(saved_model("model")) == before }
}

test "these tests go through enough steps" with scenarios {
  with_tool(() => {
    write_file("model", separate_quad())
    repack = start_command("repack model model")
    advance(repack, last_repack_step)
    expect repack.exit_code() == 0

    generate = start_command("generate fan model --detail 3")
    advance(generate, last_save_step)
    expect saved_model("model").size == 18
    expect finish(generate) == 0
  })
}

// Two steps at a time stops the repack between the looks that tell it whether it's in place.
test "a repack that overlaps another doesn't undo a save that comes later" with scenarios {
  with_tool(() => {
    write_file("model", separate_quad())
    repack = start_command("repack model model")
    advance(repack, 2)
    expect run_command("repack model model").exit_code == 0
    advance(repack, 2)
    expect run_command("generate fan model --detail 3").exit_code == 0
    expect finish(repack) == 0
    expect run_command("count model").stdout == "18 triangles\n"
  })
}

test "wherever a repack in place is held up, and however often, a newer model stays"
    with scenarios {
  set_time_limit(120s)
  (first_stop, second_stop) = (each(1..=last_repack_step), each(1..=last_repack_step))
  names = ["model model", "link model", "./model link"][(first_stop + second_stop) % 3]
  with_tool(() => {
    write_file("model", separate_quad())
    file_details.make_symlink("model", "link")
    repack = start_command("repack {names}")
    advance(repack, first_stop)
    other = start_beside("repack model model")
    other.signal(:stop)  // If it's still waiting, its steps mustn't be counted.
    advance(repack, second_stop)
    generate = start_beside("generate fan model --detail 3")
    expect [finish(repack), finish(other), finish(generate)] == [0, 0, 0]
    expect saved_model("model").size == 18
  })
}

// A model was lost at steps 6, 4 and 15, before every save took its turn. The first save had
// written its temporary file, the second had just made its own, and the repack was about to replace
// the output. A save now reads its output first, so it takes until steps 17 and 8 to get as far.
test "a repack in place doesn't undo the later of two saves that overlap" with scenarios {
  (first_stop, second_stop) = each((6, 4), (17, 8))
  with_tool(() => check_two_saves(first_stop, second_stop, repack_stop: 15))
}

// A save's file is open for several steps in a row, so every third one will do.
test "wherever two saves and a repack are held up, the repack undoes neither" with scenarios {
  set_time_limit(120s)
  first_stop = 3 * each(1..=last_save_step / 3)
  second_stop = 3 * each(1..=last_save_step / 3)
  repack_stop = each(1..=last_repack_step)
  with_tool(() => check_two_saves(first_stop, second_stop, repack_stop))
}
