// The failures of /proc and of the output, which give exit code 3.
import io
import ./output { LostOutput }

pub data SystemFailure { reason: Text }

// Does some work, and puts any such failure into words. Other failures are passed on as they are.
pub fn in_words<T, E>(work: fn() -> T fails io.Error | LostOutput | NoAnswer | E) -> T
    fails SystemFailure | E {
  work() catch e {
    reason: Text = match e {
      io.Error(error) => error.unquoted()
      LostOutput(lost) => lost.cause.unquoted()
      NoAnswer(_) => "reading /proc was interrupted"
      else => fail e
    }

    fail SystemFailure { reason }
  }
}
