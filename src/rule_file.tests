test "every kind of line is read, in order" {
  parsed = parse("""
    # A comment, and then a blank line.

    role loader command="* --loader*"
    protect audio name=Audio#1   # A # inside a word is part of it.
    protect render name=Render* role=main -> fifo 10
    rule busy name="IO *" role=loader cpu>=50% cpu<90 -> batch 10
    rule rest -> nice 0
    """)

  expect parsed.roles == [Role { name: "loader", command: "* --loader*" }]
  expect parsed.in_order == [
    Rule { name: "audio", is_protected: true, conditions: [:name("Audio#1")], priority: none },
    Rule {
      name: "render",
      is_protected: true,
      conditions: [:name("Render*"), :role("main")],
      priority: :fifo(10),
    },
    Rule {
      name: "busy",
      is_protected: false,
      conditions: [:name("IO *"), :role("loader"), :cpu_at_least(50), :cpu_below(90)],
      priority: :batch(10),
    },
    Rule { name: "rest", is_protected: false, conditions: [], priority: :nice(0) },
  ]
}

fn problem_in(text: Str) -> Problem? {
  _ = parse(text) catch e { return e.problem }
  none
}

expect parse("") == Rules {}

expect parse("rule a -> idle\r\n\r\nrule a -> idle") fails InvalidLine {
  line_number: 3,
  problem: :repeated_name,
}

test "each mistake is named" {
  expect problem_in(`rule a name="x -> idle`) == :open_quote
  expect problem_in("protected a name=x") == :unknown_line
  expect problem_in("protect") == :unknown_line
  expect problem_in("protect name=Render") == :bad_name
  expect problem_in("role main command=x") == :repeated_name
  expect problem_in("role a name=x") == :bad_role
  expect problem_in("protect a role=gpu") == :unknown_role
  expect problem_in("protect a name=Socket Thread") == :bad_condition
  expect problem_in("rule a cpu>=101 -> idle") == :bad_percent
  expect problem_in("rule a name=x") == :missing_priority
  expect problem_in("protect a ->") == :bad_priority
  expect problem_in("rule a -> nice 20") == :bad_priority
}

test "a pattern has to fit in a thread's name" {
  expect problem_in("protect a name=CompositorThread") == :long_pattern
  expect problem_in("protect a name=CompositorThrea*") is none
  expect problem_in(`protect a name=CompositorThre\*`) is none
  expect problem_in(`protect a name=CompositorThrea\*`) == :long_pattern
}

test "any text is read or refused" (start: u8, rest: Text) {
  _ = problem_in(["", "rule a ", "role a ", "protect a name="][start % 4] + rest)
}
