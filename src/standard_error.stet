// Sends what `run` prints to standard error, since standard output belongs to the program.
import exec
import net
import system
import unix

// With a stream, a reader that stalls only holds up the task that's printing.
pub type StandardError { stream: net.ConnId? }

pub fn StandardError.open() -> StandardError {
  StandardError { stream: if Exec.standard_stream(:error) is :ok(opened) { opened } else { none } }
}

pub StandardError is Stdout {
  fn write_unbuffered(self, data: [u8], _more_ms: Int) -> Stdout.write_unbuffered {
    stream = @stream
      else return if Stderr.write(data) is :failed(reason) { :failed(reason) } else { :done }
    match Net.write(stream, data) {
      :sent => :done
      :closed => :failed(:closed)
      :timed_out | :canceled | :malformed => :failed(:other)
    }
  }

  fn write(self, _data: [u8]) { panic("all output goes through `io.write_stdout`") }
  fn flush(self) -> Stdout.flush { :done }
}
