// Prints what `watch` and `run` find.
import io
import time
import ./finding { Finding }
import ./report
import ./track { Track }

// This is told apart from a failure of /proc, since threads can still be put back after it.
pub data LostOutput { cause: io.Error }

pub fn print_finding(track: Track, finding: Finding) {
  claim if succeeds {
    any io.write_stdout(text) returned _ { text.ends_with(report.line(track, finding)) }
  }

  print("{time.format_ms(Clock.now())} {report.line(track, finding)}")
}

pub fn print(text: Str) {
  io.write_stdout(text) catch cause { fail LostOutput { cause } }
}
