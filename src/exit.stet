// How a command ends. If several things go wrong, it exits with the highest of their codes.
import io

pub const success: u8 = 0
pub const invalid_file: u8 = 1
pub const cannot_read: u8 = 2  // `cli.report` gives 2 as well, for a wrong command line.
pub const may_harm_original: u8 = 2
pub const cannot_write: u8 = 3

pub data Failure { exit_code: u8, message: Text }

// Prints the message, and returns the exit code.
pub fn complain(failure: Failure) -> u8 {
  io.print_error("iesnorm: {failure.message}")
  failure.exit_code
}
