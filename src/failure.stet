// The ways that a run can stop short, each with its exit code.

// `message` says why, in words for the user.
pub data Failure { exit_code: u8, message: Text }

pub fn bad_input(take message: Text) -> Failure { Failure { exit_code: 1, message } }

pub fn cannot_start(take message: Text) -> Failure { Failure { exit_code: 2, message } }

pub fn output_lost(take message: Text) -> Failure { Failure { exit_code: 3, message } }
