// Standard output that's written by a task of its own. Printing waits for that task until it's told
// to hurry. From then on, a reader that has stalled holds nothing up, and still loses nothing.
import io
import system
import tasks

const changed = tasks.Notify.new()

pub shared port Spool = Backlog {
  add,
  next,
  note_written,
  note_failure,
  failure,
  hurry,
  may_go_on,
  close,
}

pub type Backlog {
  unwritten: Deque<List<u8>> = Deque(),
  error: io.Error? = none,
  is_hurried: Bool = false,
  is_closed: Bool = false,
}

pub fn Backlog.new() -> Backlog { Backlog {} }

fn Backlog.add(edit self, take bytes: List<u8>) {
  @unwritten.push_back(bytes)
  changed.wake_all()
}

fn Backlog.next(self) -> tasks.Next<List<u8>> {
  if @unwritten.first() is some(bytes) { return :ok(bytes) }
  if @is_closed { :done } else { :not_yet }
}

fn Backlog.note_written(edit self) {
  _ = @unwritten.pop_front()
  changed.wake_all()
}

fn Backlog.note_failure(edit self, error: io.Error) {
  @error = error
  changed.wake_all()
}

fn Backlog.failure(self) -> io.Error? { @error }

fn Backlog.hurry(edit self) {
  @is_hurried = true
  changed.wake_all()
}

fn Backlog.may_go_on(self) -> Bool { @unwritten.is_empty() or @error is not none or @is_hurried }

fn Backlog.close(edit self) {
  @is_closed = true
  changed.wake_all()
}

// Writes until the spool is closed and empty, or a write fails.
pub fn write_out() {
  while changed.wait_until(forever, () => Spool.next() is not :not_yet)
      and Spool.next() is :ok(bytes) {
    io.write_stdout(bytes) catch e { return Spool.note_failure(e) }
    Spool.note_written()
  }
}

pub data Spooled {}

pub Spooled is Stdout {
  fn write_unbuffered(self, data: [u8], _more_ms: Int) -> Stdout.write_unbuffered {
    Spool.add(copy data)
    _ = changed.wait_until(forever, () => Spool.may_go_on())
    if Spool.failure() is some(error) { :failed(error.reason) } else { :done }
  }

  fn write(self, _data: [u8]) { panic("all output goes through `io.write_stdout`") }
  fn flush(self) -> Stdout.flush { :done }
}
