import ./rule_file

fn overlapping() -> Rules {
  rule_file.parse("""
    role loader command=*--loader*
    rule hogs name=bg-* cpu>=80 -> idle
    rule background name=bg-* -> nice 10
    rule loading role=loader -> batch 5
    protect render name=Render? -> nice -5
    protect audio name=*audio*
    protect mixing name=mix cpu>=20
    rule rest -> nice 0
    """)
}

fn thread(name: Str, cpu: Percent? = 0, role: Str = "main") -> Traits {
  Traits { name: copy name.bytes, roles: [role], cpu }
}

fn winner_name(traits: Traits) -> Text? { overlapping().winner(traits).map(rule => rule.name) }

fn overruled_names(traits: Traits) -> List<Text> {
  winner = overlapping().winner(traits) else panic("the last rule matches every thread")
  overlapping().overruled(traits, winner).map(rule => rule.name)
}

expect overlapping().roles_of("hmd --loader 2", false) == ["child", "loader"]
expect overlapping().roles_of("hmd", true) == ["main"]
expect Rules {}.winner(thread("a")) is none

test "the first matching rule wins" {
  expect winner_name(thread("bg-1", 80)) == "hogs"
  expect winner_name(thread("bg-1", 79, "loader")) == "background"
  expect winner_name(thread("x-bg-1", 0, "loader")) == "loading"
  expect winner_name(thread("Render12")) == "rest"
}

test "a protected rule's priority wins over an earlier rule's" {
  expect winner_name(thread("Render1", 0, "loader")) == "render"
  expect winner_name(thread("bg-audio")) == "background"
  expect overlapping().protects(thread("bg-audio")) and not overlapping().protects(thread("bg-1"))
}

test "a rule about activity keeps its place until the thread has been measured" {
  winner = overlapping().winner(thread("bg-1", none)) else panic("a rule could match")
  expect winner.name == "hogs" and winner.awaits_measurement(thread("bg-1", none))
  expect overlapping().protects(thread("mix", none)) and overlapping().protects(thread("mix", 20))
  expect not overlapping().protects(thread("mix", 19))
}

test "rules that disagree are in conflict, apart from a default" {
  expect overruled_names(thread("bg-1", 90, "loader")) == ["background", "loading"]
  expect overruled_names(thread("Render1", 0, "loader")) == ["loading"]
  expect overruled_names(thread("bg-audio")) == []
}

test "a name that Linux cut in the middle of a character still matches" {
  expect winner_name(Traits { name: concat(["bg-", [0xc3]]), roles: [], cpu: 0 }) == "background"
}

test "the two kinds of limit on activity meet without a gap or an overlap" {
  rules = rule_file.parse("protect quiet cpu<20\nrule busy cpu>=20 -> idle")
  cpu: Percent = each(0, 19, 20, 100)
  expect rules.protects(thread("a", cpu)) == (cpu <= 19)
  expect (rules.winner(thread("a", cpu)) is none) == (cpu <= 19)
}
