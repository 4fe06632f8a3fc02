// The formats of the files in /proc, as proc(5) describes them.
import ./priority { Nice, Priority, RealTimeLevel }
import ./rights { Credentials, Limits, Scheduling }

// USER_HZ is 100 on every processor that this program can be built for.
pub const clock_tick = 10ms

const pf_exiting = 4

// How far a thread has got in ending.
pub type Life =
  | alive
  | exiting  // It has begun to exit, and may take seconds to free its process's memory.
  | exited   // It's a zombie, or dead.

pub data Stat {
  id: Int,
  name: List<u8>,
  life: Life,
  is_runnable: Bool,
  parent: Int,
  cpu_time: Duration,
  thread_count: Int,
  started: Size,
  scheduling: Scheduling,
}

// The name comes between parentheses and may hold any byte, so it ends at the last ')'.
pub fn parse_stat(bytes: [u8]) -> Stat? {
  (id, after_id) = bytes.cut('(')
  (name, after_name) = (try after_id).cut_last(')')
  fields = (try after_name).words().list()
  Stat {
    id: try id.trim().to_int(),
    name: copy name,
    life: try parse_life(fields),
    is_runnable: (try fields.first()) is ['R'],
    parent: try number(fields, 4),
    cpu_time: clock_tick * (try number(fields, 14)) + clock_tick * (try number(fields, 15)),
    thread_count: try number(fields, 20),
    started: try Size.of(try number(fields, 22)),
    scheduling: try parse_scheduling(fields),
  }
}

// proc(5) numbers the fields from 1, and the first one after the name is the third.
fn number(fields: [[u8]], field: u8) -> Int? { (try fields.get(Int(field) - 3)).to_int() }

fn parse_life(fields: [[u8]]) -> Life? {
  flags = try number(fields, 9)
  if (try fields.first()) is ['Z'] | ['X'] { return :exited }
  if (flags & pf_exiting) != 0 { :exiting } else { :alive }
}

fn parse_scheduling(fields: [[u8]]) -> Scheduling? {
  nice = try Nice.of(try number(fields, 19))
  level = RealTimeLevel.of(try number(fields, 40))
  priority: Priority = match try number(fields, 41) {
    0 => :nice(nice)
    1 => :fifo(try level)
    2 => :rr(try level)
    3 => :batch(nice)
    5 => :idle
    else => :unmanaged
  }

  Scheduling { priority, nice }
}

pub data Status { credentials: Credentials, sleeps: Int }

pub fn parse_status(bytes: [u8]) -> Status? {
  Status { credentials: try parse_credentials(bytes), sleeps: try parse_sleeps(bytes) }
}

fn parse_credentials(bytes: [u8]) -> Credentials? {
  [real, effective, ..] = try words_after(bytes, "Uid:") else return none
  Credentials {
    real_user: try real.to_int(),
    effective_user: try effective.to_int(),
    permitted: try capabilities(bytes, "CapPrm:"),
    effective: try capabilities(bytes, "CapEff:"),
  }
}

fn parse_sleeps(status: [u8]) -> Int? {
  [count] = try words_after(status, "voluntary_ctxt_switches:") else return none
  count.to_int()
}

fn capabilities(status: [u8], label: Str) -> u64? {
  [digits] = try words_after(status, label) else return none
  u64.of(try digits.parse_digits(16))
}

pub fn parse_limits(bytes: [u8]) -> Limits? {
  Limits {
    nice: try soft_limit(bytes, "Max nice priority"),
    real_time: try soft_limit(bytes, "Max realtime priority"),
  }
}

// A limit that's too large for an Int is as good as none.
fn soft_limit(limits: [u8], label: Str) -> Int? {
  [soft, ..] = try words_after(limits, label) else return none
  if soft == "unlimited" { return Int.max_value() }
  Int.of(try soft.to_u64()) else Int.max_value()
}

fn words_after(bytes: [u8], label: Str) -> List<[u8]>? {
  for line in bytes.split('\n') {
    if line.strip_prefix(label) is some(rest) { return rest.words().list() }
  }

  none
}

// Joins the arguments in a cmdline file with spaces.
pub fn parse_command(bytes: [u8]) -> List<u8> {
  size = bytes.find_last_where(byte => byte != 0).map(last => last + 1) else 0
  bytes[..size].map(byte => if byte == 0 { u8(' ') } else { byte })
}

// Whether a uid_map file is the first user namespace's, which maps every user to itself.
pub fn maps_every_user(bytes: [u8]) -> Bool {
  bytes.words().list() is [inside, outside, count]
    and inside == "0"
    and outside == "0"
    and count == "4294967295"
}
