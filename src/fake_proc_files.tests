// The contents of files in /proc, for the tests.

pub data StatFile {
  id: Int,
  name: List<u8> = ['a'],
  state: Text = "S",
  parent: Int = 1,
  flags: Int = 0x400000,
  user_ticks: Int = 12,
  nice: Int = 0,
  thread_count: Int = 1,
  started: Int = 4555,
  level: Int = 0,
  policy: Int = 0,
}

pub fn StatFile.bytes(self) -> List<u8> {
  concat([
    "{@id} (",
    @name,
    ") {@state} {@parent} 1900 1419 0 -1 {@flags} 99 0 0 0 {@user_ticks} 3 70 80 ",
    "20 {@nice} {@thread_count} 0 ",
    "{@started} 3133440 409 18446744073709551615 1 1 1 0 0 0 0 0 0 0 0 0 17 2 {@level} {@policy} 0\n",
  ])
}

pub fn status_file(user: Int, capabilities: Str = "0000000000000000", sleeps: Int = 41) -> Text {
  "Name:\tUid: 9 9\nUid:\t{user}\t{user}\t0\t0\nCapPrm:\t{capabilities}\nCapEff:\t{capabilities}\n"
    + "voluntary_ctxt_switches:\t{sleeps}\nnonvoluntary_ctxt_switches:\t7\n"
}

pub fn limits_file(nice: Str, real_time: Str) -> Text {
  """
    Limit                     Soft Limit           Hard Limit           Units
    Max nice priority         {nice}               40
    Max realtime priority     {real_time}          99
    Max realtime timeout      unlimited            unlimited            us
    """
}
