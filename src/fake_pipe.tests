// Standard output, with a reader that may be slow, and goes away after some number of writes.
import sim

pub shared type FakePipe {
  pub writes_left: Int = 100,
  pub write_time: Duration = 0s,
  pub out: List<u8> = [],
}

pub FakePipe is Stdout {
  fn write_unbuffered(edit self, data: [u8], _more_ms: Int) -> Stdout.write_unbuffered {
    if @writes_left == 0 { return :failed(:closed) }
    @writes_left -= 1
    @out.extend(data)
    if @write_time > 0s { Sim.delay(@write_time.ms()) }
    :done
  }

  fn write(self, _data: [u8]) { panic("all output goes through `io.write_stdout`") }
  fn flush(self) -> Stdout.flush { :done }
}
