import ./rules { Traits }

test "every kind of line is read, in order" {
  parsed = parse("""
    # A comment, and then a blank line.

    role loader command="* --loader*"
    protect audio name="Audio#1"   # A # inside double quotes is text.
    protect render name=Render* role=main -> fifo 10
    rule busy name="IO *" role=loader cpu>=50% cpu<90 -> batch 10
    rule rest -> nice 0
    """)

  expect parsed.roles == [Role { name: "loader", command: "* --loader*" }]
  expect parsed.in_order == [
    Rule { name: "audio", is_protected: true, conditions: [:name("Audio#1")], priority: none },
    Rule {
      name: "render",
      is_protected: true,
      conditions: [:name("Render*"), :role("main")],
      priority: :fifo(10),
    },
    Rule {
      name: "busy",
      is_protected: false,
      conditions: [:name("IO *"), :role("loader"), :cpu_at_least(50), :cpu_below(90)],
      priority: :batch(10),
    },
    Rule { name: "rest", is_protected: false, conditions: [], priority: :nice(0) },
  ]
}

fn problem_in(text: Str) -> Problem? {
  _ = parse(text) catch e { return e.problem }
  none
}

expect parse("") == Rules {}

expect parse("rule a -> idle\r\n\r\nrule a -> idle") fails InvalidLine {
  line_number: 3,
  problem: :repeated_name,
}

test "each mistake is named" {
  expect problem_in(`rule a name="x -> idle`) == :open_quote
  expect problem_in("protected a name=x") == :unknown_line
  expect problem_in("protect") == :unknown_line
  expect problem_in("protect name=Render") == :bad_name
  expect problem_in("role main command=x") == :repeated_name
  expect problem_in("role a name=x") == :bad_role
  expect problem_in("role a command=x y") == :bad_role
  expect problem_in("protect a role=gpu") == :unknown_role
  expect problem_in("protect a name=Socket Thread") == :bad_condition
  expect problem_in("rule a cpu>=101 -> idle") == :bad_percent
  expect problem_in("protect a name=Audio#1") == :unclear_hash
  expect problem_in("protect a name=Compositor*#keep it up") == :unclear_hash
  expect problem_in("rule a -> nice 5 #2") == :unclear_hash
  expect problem_in("rule a name=x") == :missing_priority
  expect problem_in("protect a ->") == :bad_priority
  expect problem_in("rule a -> nice 20") == :bad_priority
}

test "a pattern has to fit in a thread's name" {
  expect problem_in("protect a name=CompositorThread") == :long_pattern
  expect problem_in("protect a name=CompositorThrea*") is none
  expect problem_in(`protect a name=CompositorThre\*`) is none
  expect problem_in(`protect a name=CompositorThrea\*`) == :long_pattern
}

table Term  | text: Str      | condition: Condition {
  render    | "name=Render*" | :name("Render*")
  any_name  | "name=*"       | :name("*")
  main      | "role=main"    | :role("main")
  child     | "role=child"   | :role("child")
  gpu       | "role=gpu"     | :role("gpu")
  from_0    | "cpu>=0"       | :cpu_at_least(0)
  from_49   | "cpu>=49"      | :cpu_at_least(49)
  from_50   | "cpu>=50"      | :cpu_at_least(50)
  from_100  | "cpu>=100"     | :cpu_at_least(100)
  below_0   | "cpu<0"        | :cpu_below(0)
  below_1   | "cpu<1"        | :cpu_below(1)
  below_50  | "cpu<50"       | :cpu_below(50)
  below_100 | "cpu<100"      | :cpu_below(100)
}

// Looks for a thread named Render that the conditions would protect.
fn protects_a_thread(take conditions: List<Condition>) -> Bool {
  rule = Rule { name: "a", is_protected: true, conditions, priority: none }
  alone = Rules { roles: [Role { name: "gpu", command: "*--gpu" }], in_order: [rule] }
  for is_main in [true, false] {
    roles = alone.roles_of("hmd --gpu", is_main)
    for cpu in 0..=100 {
      if alone.protects(Traits { name: copy "Render".bytes, roles, cpu }) { return true }
    }
  }

  false
}

test "a rule is accepted just if a thread could match it, and it has one name at most" {
  terms = [each(Term.all), each(Term.all), each(Term.all)]
  conditions = terms.map(term => term.condition)
  is_sound = conditions.count(it => it is :name(_)) <= 1 and protects_a_thread(conditions)
  for keyword in ["protect", "rule"] {
    line = "{keyword} a {terms.map(term => term.text).join(" ")} -> idle"
    expect (problem_in("role gpu command=*--gpu\n{line}") is none) == is_sound
  }
}

const pattern_pieces: List<Text> = ["'", "-", ">", "é", `"'"`, `"-"`, `">"`, `"é"`]

test "a pattern is read as it's written, unless it has a bare arrow or starts with a bare quote" {
  written = each(pattern_pieces) + each(pattern_pieces) + each(pattern_pieces)
  pattern = written.replace(`"`, "")
  for start in ["protect a name=", `protect a "name"=`, "role r command="] {
    if written.starts_with("'") or written.contains("->") {
      expect problem_in(start + written) is not none
    } else {
      expect only_pattern(start + written) == pattern
    }

    expect only_pattern("{start}\"{pattern}\"") == pattern
  }
}

fn only_pattern(line: Str) -> Text? {
  parsed = parse(line)
  if parsed.roles is [role] { return role.command }
  if parsed.in_order is [rule] and rule.conditions is [:name(pattern)] { pattern } else { none }
}

test "a # is only text between double quotes, and is otherwise a comment or a mistake" {
  start = each("protect a name=", `protect a "name"=`, "role r command=")
  (written, pattern) = each(("x", "x"), ("x*", "x*"), (`x\`, `x\`), (`"x #1"`, "x #1"), ("", ""))
  gap = each("", " ", "\t")
  rest = each("", "keep", "1", "90 -> idle", " 1", " see #1", "#", "-1")
  line = "{start}{written}{gap}#{rest}"
  if gap == "" or rest is "1" | "90 -> idle" {
    expect parse("\n{line}") fails InvalidLine { line_number: 2, .. }
  } else {
    expect only_pattern(line) == pattern
  }

  expect only_pattern("{start}\"x{gap}#{rest}\"") == "x{gap}#{rest}"
  expect parse("{gap}#{rest}") == Rules {}
}

test "any text is read or refused" (start: u8, rest: Text) {
  _ = problem_in(["", "rule a ", "role a ", "protect a name="][start % 4] + rest)
}
