// The ways that a command can fail, each with its exit code.

import cli
import io

pub data Failure { exit_code: u8, message: Text }

pub const models_differ = 1
pub const bad_input = 2
pub const not_saved = 3
pub const rejected = 4

pub fn read_failure(e: io.Error) -> Failure { Failure { exit_code: bad_input, message: "{e}" } }
pub fn save_failure(e: io.Error) -> Failure { Failure { exit_code: not_saved, message: "{e}" } }

pub fn refusal(file: cli.File, reason: Str) -> Failure {
  Failure { exit_code: bad_input, message: "{file}: {reason}" }
}
