// A repack in place beside two other runs, with each held up at a chosen step.

import file_details
import sim
import server/scenarios { HostProcess, run_command, start_command, write_file }
import ../main { saved_model, separate_quad, with_tool }
import ../samples { tally }

// Lets a run go on as far as that file operation, counted from now, and stops it there.
fn advance(process: HostProcess, operation: Int) {
  process.signal(:cont)

  // The pause ends with the first of its two functions, so they have to end together.
  end = Clock.now() + 1s
  _ = sim.pause_at_file_operation(
    operation,
    1m,
    () => sim.sleep(1s),
    _ => sim.sleep(end - Clock.now()),
  )
  process.signal(:stop)
}

fn finish(process: HostProcess) -> Int? {
  process.signal(:cont)
  process.wait_for_exit(1m)
}

// Starts a run, and lets it go on until it ends or has to wait for one that's stopped.
fn start_beside(command: Str) -> HostProcess {
  process = start_command(command)
  sim.sleep(1s)
  process
}

// Holds up two saves and then a repack, each at one of its operations. The first save ends before
// the repack starts, and the second while it's held.
fn check_two_saves(first_stop: Int, second_stop: Int, repack_stop: Int) {
  write_file("model", separate_quad())
  first = start_command("generate sheet model --detail 4 --old-writer")
  advance(first, first_stop)
  second = start_command("generate fan model --detail 3")
  advance(second, second_stop)
  first.signal(:cont)
  sim.sleep(1s)
  first.signal(:stop)
  repack = start_command("repack model model")
  advance(repack, repack_stop)
  for process in [first, second] { process.signal(:cont) }
  sim.sleep(1s)

  // Once both saves are over, all that's left is a repack, which changes no triangles.
  are_saves_over = [first, second].all(process => process.exit_code() is not none)
  before = tally(saved_model("model"))
  expect [finish(repack), finish(first), finish(second)] == [0, 0, 0]
  if are_saves_over { expect tally(saved_model("model")) == before }
}

test "a repack that overlaps another doesn't undo a save that comes later" with scenarios {
  with_tool(() => {
    write_file("model", separate_quad())
    repack = start_command("repack model model")
    advance(repack, 2)
    expect run_command("repack model model").exit_code == 0
    advance(repack, 2)
    expect run_command("generate fan model --detail 3").exit_code == 0
    expect finish(repack) == 0
    expect run_command("count model").stdout == "18 triangles\n"
  })
}

test "wherever a repack in place is held up, and however often, a newer model stays"
    with scenarios {
  set_time_limit(120s)
  (first_stop, second_stop) = (each(1..=26), each(1..=26))
  names = ["model model", "link model", "./model link"][(first_stop + second_stop) % 3]
  with_tool(() => {
    write_file("model", separate_quad())
    file_details.make_symlink("model", "link")
    repack = start_command("repack {names}")
    advance(repack, first_stop)
    other = start_beside("repack model model")
    other.signal(:stop)  // If it's still waiting, its operations mustn't be counted.
    advance(repack, second_stop)
    generate = start_beside("generate fan model --detail 3")
    expect [finish(repack), finish(other), finish(generate)] == [0, 0, 0]
    expect saved_model("model").size == 18
  })
}

test "a repack in place doesn't undo the later of two saves that overlap" with scenarios {
  with_tool(() => check_two_saves(6, 4, 15))
}

// A save's file is open for several operations in a row, so every third one will do.
test "wherever two saves and a repack are held up, the repack undoes neither" with scenarios {
  set_time_limit(120s)
  (first_stop, second_stop, repack_stop) = (3 * each(1..=7), 3 * each(1..=7), each(1..=26))
  with_tool(() => check_two_saves(first_stop, second_stop, repack_stop))
}
