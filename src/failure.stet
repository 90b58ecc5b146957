// Why a command couldn't do its job.
import system

// `message` is printed after the program's name, and the exit code is 1.
pub data Failure { message: LogLine }

// For a message that's already worded, and so needs no quotes.
pub fn refusal(message: Str) -> Failure { Failure { message: system.unquoted_line(message) } }
