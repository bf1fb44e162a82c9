// The ways that a run can fail.
import io

// Each case holds the message for the user.
pub type Failure = bad_usage(LogLine) | no_answer(LogLine)

// The error's path is the folder, or a file in it.
pub fn memory_failure(e: io.Error) -> Failure { :no_answer("can't use the --memory folder: {e}") }
