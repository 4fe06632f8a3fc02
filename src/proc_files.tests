import ./fake_proc_files { StatFile, limits_file, status_file }

test "a line that Linux wrote is read" {
  line = "1907 (cat) R 1900 1900 1419 0 -1 4194304 99 0 0 0 7 2 0 0 25 5 1 0 4555 3133440 409 "
    + "18446744073709551615 94705869553664 94705869573545 140721456625664 0 0 0 0 0 0 0 0 0 17 0 0 0 0"
  expect parse_stat(line) == Stat {
    id: 1907,
    name: copy "cat".bytes,
    life: :alive,
    is_runnable: true,
    parent: 1900,
    cpu_time: 90ms,
    thread_count: 1,
    started: 4555,
    scheduling: Scheduling { priority: :nice(5), nice: 5 },
  }
}

test "no name can pass for the other fields" (rest: List<u8>) {
  name = concat([each("", ") Z 1 ", "(\n"), rest])
  stat = parse_stat(StatFile { id: 3, name, parent: 2 }.bytes()) else panic("it wasn't read")
  expect stat.name == name and stat.parent == 2 and stat.life == :alive
}

fn priority_of(policy: Int, level: Int = 0) -> Priority? {
  parse_stat(StatFile { id: 3, nice: -4, level, policy }.bytes())?.scheduling.priority
}

test "each policy is recognized" {
  expect priority_of(0) == :nice(-4) and priority_of(3) == :batch(-4) and priority_of(5) == :idle
  expect priority_of(1, 7) == :fifo(7) and priority_of(2, 99) == :rr(99)
  expect priority_of(6) == :unmanaged and priority_of(7) == :unmanaged
}

expect parse_stat("12 (a) S 1") is none

expect parse_status(status_file(1000, "000001fffeffffff"))?.credentials == Credentials {
  real_user: 1000,
  effective_user: 1000,
  permitted: 0x1ff_feff_ffff,
  effective: 0x1ff_feff_ffff,
}

expect parse_limits(limits_file("25", "unlimited"))
  == Limits { nice: 25, real_time: Int.max_value() }

expect parse_limits(limits_file("18446744073709551614", "0")) == Limits { nice: Int.max_value() }
expect parse_status(status_file(0))?.sleeps == 41
expect parse_command("hmd\0--type\0gpu\0\0\0") == "hmd --type gpu"
expect parse_command("") == ""
expect maps_every_user("         0          0 4294967295\n")
expect not maps_every_user("         0       1000          1\n")
