// Reads a rules file, whose lines look like these:
//
//     role loader     command=*--loader*
//     protect render  name=Render*                      -> nice -5
//     rule busy       name="IO *" role=loader cpu>=50   -> batch 10
import ./priority
import ./rules { Condition, Percent, Role, Rule, Rules, child_role, main_role }

// Linux cuts a thread's name to this length.
const max_name_bytes = 15

pub table Problem  | message: Str {
  open_quote       | "a quote isn't closed"
  unknown_line     | "expected `rule`, `protect` or `role`, and then a name"
  bad_name         | "a name is made of letters, digits, - and _"
  repeated_name    | "that name is already taken"
  bad_role         | "expected `role NAME command=PATTERN`"
  unknown_role     | "that role isn't `main` or `child`, and isn't declared above"
  bad_condition    | "expected name=PATTERN, role=ROLE, cpu>=PERCENT or cpu<PERCENT"
  bad_percent      | "a percentage is a whole number from 0 to 100"
  long_pattern     | "no thread can match, since Linux keeps only the first 15 bytes of a name"
  single_quote     | "single quotes don't quote a pattern, so use double quotes"
  arrow_in_pattern | "`->` needs a space on each side, or double quotes if it's part of the pattern"
  unclear_hash     | "that `#` could be text or a comment, so quote the pattern or put spaces around the `#`"
  no_percentage    | "no thread can match, since no percentage meets all of the cpu conditions"
  main_and_child   | "no thread can match, since no process has both role=main and role=child"
  several_names    | "only one name= is allowed: all conditions have to match, and alternatives take a rule each"
  missing_priority | "expected `->` and a priority"
  bad_priority     | "expected idle, nice or batch from -20 to 19, or rr or fifo from 1 to 99"
}

pub data InvalidLine { line_number: Int, problem: Problem }

// `masked` is the text with a " in place of each character that was between double quotes.
data Word { text: Text = "", masked: Text = "" }

pub fn parse(text: Str) -> Rules {
  var parsed = Rules {}
  for index, line in text.lines() {
    add_line(edit parsed, line) catch problem {
      fail InvalidLine { line_number: index + 1, problem }
    }
  }

  parsed
}

fn add_line(edit parsed: Rules, line: Str) {
  words = split_words(line)
  if words.is_empty() { return }
  [keyword, name, ..] = words.map(word => word.text) else fail Problem.unknown_line
  if keyword is not ("rule" | "protect" | "role") { fail Problem.unknown_line }
  if not is_name(name) { fail Problem.bad_name }

  if keyword == "role" {
    if parsed.has_role(name) { fail Problem.repeated_name }
    [_, _, condition, ..] = words else fail Problem.bad_role
    command = condition.pattern_after("command=") else fail Problem.bad_role
    if words.size > 3 { fail Problem.bad_role }
    parsed.roles.push(Role { name, command })
  } else {
    if parsed.in_order.any(rule => rule.name == name) { fail Problem.repeated_name }
    rule = parse_rule(parsed, name, keyword == "protect", words[2..])
    parsed.in_order.push(rule)
  }
}

fn is_name(word: Str) -> Bool {
  not word.is_empty() and word.bytes.all(c => c.is_letter() or c.is_digit() or c is '-' | '_')
}

fn parse_rule(above: Rules, name: Str, is_protected: Bool, words: [Word]) -> Rule {
  arrow = words.find_where(word => word.text == "->")
  conditions = words[..arrow else words.size].map(word => parse_condition(above, word))
  if contradiction(conditions) is some(problem) { fail problem }
  var rule = Rule { name, is_protected, conditions, priority: none }
  if arrow is some(at) {
    wanted = words[at + 1..].map(word => word.text)
    rule.priority = some(priority.parse(wanted) else fail Problem.bad_priority)
  } else if not is_protected {
    fail Problem.missing_priority
  }

  rule
}

// A condition that's misspelled or too long is refused, because a protected rule that silently
// matched nothing would protect nothing.
fn parse_condition(above: Rules, word: Word) -> Condition {
  if word.pattern_after("name=") is some(pattern) {
    if shortest_match(pattern) > max_name_bytes { fail Problem.long_pattern }
    :name(pattern)
  } else if word.text.strip_prefix("role=") is some(role) {
    if not above.has_role(role) { fail Problem.unknown_role }
    :role(role)
  } else if word.text.strip_prefix("cpu>=") is some(digits) {
    :cpu_at_least(parse_percent(digits))
  } else if word.text.strip_prefix("cpu<") is some(digits) {
    :cpu_below(parse_percent(digits))
  } else {
    fail Problem.bad_condition
  }
}

// Returns none if the word doesn't start with the key.
fn Word.pattern_after(self, key: Str) -> Text? {
  pattern = try @text.strip_prefix(key)
  masked = @masked.bytes[key.size..]
  if masked.starts_with("'") { fail Problem.single_quote }
  if masked.has('#') { fail Problem.unclear_hash }
  if masked.contains("->") { fail Problem.arrow_in_pattern }
  pattern
}

fn contradiction(conditions: [Condition]) -> Problem? {
  if conditions.count(condition => condition is :name(_)) > 1 { return :several_names }
  if conditions.has(:role(main_role)) and conditions.has(:role(child_role)) {
    return :main_and_child
  }

  var lowest: Int = 0, highest: Int = 100
  for condition in conditions {
    if condition is :cpu_at_least(limit) { lowest = max(lowest, limit) }
    if condition is :cpu_below(limit) { highest = min(highest, limit - 1) }
  }

  if lowest > highest { :no_percentage } else { none }
}

fn parse_percent(digits: Str) -> Percent {
  number = digits.trim_suffix("%").parse_digits(10) else fail Problem.bad_percent
  Percent.of(number) else fail Problem.bad_percent
}

// The number of bytes in the shortest name that a pattern matches.
fn shortest_match(pattern: Str) -> Int {
  var size = 0, is_escaped = false
  for byte in pattern.bytes {
    if is_escaped or byte is not ('*' | '\\') { size += 1 }
    is_escaped = byte == '\\' and not is_escaped
  }

  size
}

// Splits a line at the spaces that aren't between double quotes. A # at the start of a word begins
// a comment, but one as in `Worker #1` is more likely the rest of a pattern.
fn split_words(line: Str) -> List<Word> {
  var words = List<Word>(), word = Word {}, is_quoted = false
  chars = line.char_list()
  for at, char in chars {
    if char == '"' {
      is_quoted = not is_quoted
    } else if is_quoted {
      word.text.push_char(char)
      word.masked.push('"')
    } else if char.is_space() {
      if not word.text.is_empty() { words.push(replace(edit word, Word {})) }
    } else if char == '#' and chars.get(at + 1) is some('0'..='9') and not words.is_empty() {
      fail Problem.unclear_hash
    } else if char == '#' and word.text.is_empty() {
      break
    } else {
      word.text.push_char(char)
      word.masked.push_char(char)
    }
  }

  if is_quoted { fail Problem.open_quote }
  if not word.text.is_empty() { words.push(word) }
  words
}
