// Standard output, with a reader that goes away after some number of writes.
pub shared type FakePipe { pub writes_left: Int = 100, pub out: List<u8> = [] }

pub FakePipe is Stdout {
  fn write_unbuffered(edit self, data: [u8], _more_ms: Int) -> Stdout.write_unbuffered {
    if @writes_left == 0 { return :failed(:closed) }
    @writes_left -= 1
    @out.extend(data)
    :done
  }

  fn write(self, _data: [u8]) { panic("all output goes through `io.write_stdout`") }
  fn flush(self) -> Stdout.flush { :done }
}
