import ./program { Pid, ThreadId }
import ./rule_file
import ./sightings { ordinary_user, sighting }

// A thread that has had its name for this many samples, a second apart.
fn seen(samples: Int, name: Str, pid: Pid = 100, tid: Pid = 101) -> Track {
  var look = sighting(name, rights: ordinary_user)
  look.thread.id = ThreadId { pid, tid, started: 0 }
  var track = Track.new(look)
  for _ in 1..samples {
    look.thread.read_at += 1s
    track.observe(Rules {}, look, 1s)
  }

  track
}

// The verdict on a program that ends after these samples.
fn verdict_on(file: Str, samples: [List<Track>]) -> Text {
  rules = rule_file.parse(file)
  var verdict = Verdict.new(rules)
  for tracks in samples {
    verdict.record(rules, Patience {}, Map.of(tracks, track => (track.latest.thread.id, track)))
  }

  verdict.record(rules, Patience {}, Map())
  verdict.text(rules, Patience {})
}

const raise = "rule render name=Render* -> nice -5"

test "a thread that ends off its priority is listed as it last was" {
  expect verdict_on(raise, [[seen(2, "Render1")], [seen(2, "Render2")], []]) == """
    Ended while not as intended:
    PID  TID  NAME     ROLES  CPU  NOW     WANTED   RULE    PLAN
    100  101  Render2  main   0%   nice 0  nice -5  render  hold: it needs a restart, since the tool may not raise it that far

    """
}

test "a thread that's unjudged, waiting or back in order doesn't end badly" {
  expect verdict_on(raise, [[seen(1, "Render")]]) == ""
  expect verdict_on("rule all -> nice 10", [[seen(4, "bg-1")]]) == ""
  expect verdict_on(raise, [[seen(2, "Render")], [seen(2, "other")]]) == ""
}

test "the first 20 threads to end badly are listed, with ties by process and then thread" {
  early = [seen(2, "Render", 300, 301), seen(2, "Render", 200, 900), seen(2, "Render", 200, 201)]
  count = each(17, 18, 40)
  late = List.filled_by(count, at => seen(2, "Render", 100, 100 + count - at))
  lines = verdict_on(raise, [late + early, late]).lines().map(line => copy line)
  tids = lines.filter_map(row => (try row.words().get(1)).to_int())
  more = if count == 17 { none } else { some(count - 17) }
  expect tids[..20] == [201, 900, 301] + List.filled_by(17, at => 101 + at)
  expect lines.get(22) == more.map(it => "and {it} more") and lines.size <= 23
}

test "each rule that no thread matched is named, in the file's order" {
  file = """
    rule late name=b -> nice 0
    rule winner name=a -> nice 0
    rule loser name=a* -> nice 0
    protect misspelt name=A
    rule half name=a role=child -> nice 0
    """
  expect verdict_on(file, [[seen(1, "a")], []]) == """
    no thread matched rule late
    no thread matched rule misspelt
    no thread matched rule half

    """
}

test "activity meets no condition until it's measured" {
  file = "protect quiet cpu<10"
  expect verdict_on(file, [[seen(1, "a")]]) == "no thread matched rule quiet\n"
  expect verdict_on(file, [[seen(1, "a")], [seen(2, "a")]]) == ""
}
