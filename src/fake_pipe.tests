// Standard output, with a reader that may be slow or go away, and ways to read back what was
// printed.
import sim

pub shared type FakePipe {
  pub writes_left: Int? = none,
  pub write_time: Duration = 0s,
  pub out: List<u8> = [],
}

pub FakePipe is Stdout {
  fn write_unbuffered(edit self, data: [u8], _more_ms: Int) -> Stdout.write_unbuffered {
    if @writes_left == 0 { return :failed(:closed) }
    @writes_left = @writes_left.map(left => left - 1)
    @out.extend(data)
    if @write_time > 0s { Sim.delay(@write_time.ms()) }
    :done
  }

  fn write(self, _data: [u8]) { panic("all output goes through `io.write_stdout`") }
  fn flush(self) -> Stdout.flush { :done }
}

pub FakePipe is Console {
  fn print(self, _text: Str) { panic("all output goes through `io.write_stdout`") }
  fn line(self, _line: LogLine) { panic("all output goes through `io.write_stdout`") }
}

// Returns none for a line that doesn't start with a time, as a finding does.
fn after_time(line: Str) -> Text? {
  (first_word, rest) = line.cut(' ')
  if first_word.ends_with("Z") { rest } else { none }
}

// Every line, without its time if it has one.
pub fn FakePipe.lines(self) -> List<Text> {
  @out.utf8_lossy().lines().map(line => after_time(line) else copy line)
}

// The lines that report a finding, without their times.
pub fn FakePipe.findings(self) -> List<Text> { @out.utf8_lossy().lines().filter_map(after_time) }

// The word that each finding is reported under, such as "drift", for every thread or for one.
pub fn FakePipe.kinds(self, tid: Int? = none) -> List<Text> {
  @findings()
    .filter(line => tid is not some(wanted) or line.contains("/{wanted} "))
    .map(line => copy (line.cut_text("\" ").1 else panic("a finding has a name")).cut(':').0)
}

pub fn FakePipe.count(self, kind: Str, tid: Int? = none) -> Int {
  @kinds(tid).count(it => it == kind)
}
