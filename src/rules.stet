// The operator's rules, and which of them apply to a thread.
import glob
import ./priority { Priority }

pub type Percent = Int where 0 <= it <= 100

pub type Condition = name(pattern: Text) | role(Text) | cpu_at_least(Percent) | cpu_below(Percent)

// A rule matches the threads that meet all of its conditions. Only a protected rule may leave out
// the priority.
pub data Rule { name: Text, is_protected: Bool, conditions: List<Condition>, priority: Priority? }

// A process has this role if its command line matches the pattern.
pub data Role { name: Text, command: Text }

pub data Rules { roles: List<Role> = [], in_order: List<Rule> = [] }

pub const main_role = "main"
pub const child_role = "child"

pub fn Rules.has_role(self, name: Str) -> Bool {
  name == main_role or name == child_role or @roles.any(role => role.name == name)
}

// A process has every role that fits it, so declaring a new role never takes a protection away.
pub fn Rules.roles_of(self, command: [u8], is_main: Bool) -> List<Text> {
  claim every name: Text {
    is_given = name == if is_main { "main" } else { "child" }
    is_declared = any role in @roles {
      role.name == name and glob.matches_wildcard(role.command, command)
    }

    result.has(name) == (is_given or is_declared)
  }

  var names: List<Text> = [if is_main { main_role } else { child_role }]
  for role in @roles {
    if glob.matches_wildcard(role.command, command) { names.push(role.name) }
  }

  names
}

// What the rules can ask about a thread. `cpu` is none until it has been measured.
pub data Traits { name: List<u8>, roles: List<Text>, cpu: Percent? }

// Whether the rule matches, or still might once the thread's activity has been measured.
fn Rule.could_match(self, traits: Traits) -> Bool {
  claim result == may_apply(self, traits)

  @conditions.all(condition => match condition {
    :name(pattern) => glob.matches_wildcard(pattern, traits.name)
    :role(role) => traits.roles.has(role)
    :cpu_at_least(limit) => traits.cpu is not some(cpu) or cpu >= limit
    :cpu_below(limit) => traits.cpu is not some(cpu) or cpu < limit
  })
}

// Whether the thread meets all of the rule's conditions. Activity that isn't measured meets none.
pub fn Rule.surely_matches(self, traits: Traits) -> Bool {
  claim result == every condition in @conditions {
    is_known = traits.cpu is not none or condition is :name(_) | :role(_)
    is_known and not rules_out(condition, traits)
  }

  @could_match(traits) and not @awaits_measurement(traits)
}

// A default is meant to be overruled, by another rule or by a protection.
pub fn Rule.is_default(self) -> Bool { @conditions.is_empty() }

pub fn Rule.asks_about_activity(self) -> Bool {
  @conditions.any(condition => condition is :cpu_at_least(_) | :cpu_below(_))
}

pub fn Rule.awaits_measurement(self, traits: Traits) -> Bool {
  claim if result {
    traits.cpu is none and any condition in @conditions { condition is not (:name(_) | :role(_)) }
  }

  // Otherwise no measurement can show that the rule didn't apply after all.
  claim if not result and traits.cpu is none and may_apply(self, traits) {
    every cpu: Percent { may_apply(self, Traits { ..traits, cpu }) }
  }

  traits.cpu is none and @asks_about_activity()
}

pub fn Rules.protects(self, traits: Traits) -> Bool {
  claim result == is_protected(self, traits)

  @in_order.any(rule => rule.is_protected and rule.could_match(traits))
}

// Whether the thread is protected however its activity turns out.
pub fn Rules.surely_protects(self, traits: Traits) -> Bool {
  claim if traits.cpu is not none { result == is_protected(self, traits) }
  claim if result and traits.cpu is none {
    every cpu: Percent { is_protected(self, Traits { ..traits, cpu }) }
  }

  @in_order.any(rule => rule.is_protected and rule.surely_matches(traits))
}

pub spec fn is_protected(rules: Rules, traits: Traits) -> Bool {
  any rule in rules.in_order { rule.is_protected and may_apply(rule, traits) }
}

spec fn may_apply(rule: Rule, traits: Traits) -> Bool {
  every condition in rule.conditions { not rules_out(condition, traits) }
}

spec fn is_candidate(rule: Rule, traits: Traits) -> Bool {
  rule.priority is not none and may_apply(rule, traits)
}

// Activity that hasn't been measured rules nothing out.
spec fn rules_out(condition: Condition, traits: Traits) -> Bool {
  match condition {
    :name(pattern) => not glob.matches_wildcard(pattern, traits.name)
    :role(role) => not traits.roles.has(role)
    :cpu_at_least(limit) => traits.cpu is some(cpu) and cpu < limit
    :cpu_below(limit) => traits.cpu is some(cpu) and cpu >= limit
  }
}

// The rule that gives a thread its priority: the first protected one that has a priority, and
// otherwise the first ordinary one.
pub fn Rules.winner(self, traits: Traits) -> Rule? {
  claim if result is none {
    every rule in @in_order { not is_candidate(rule, traits) }
  }

  claim if result is some(winner) {
    is_candidate(winner, traits) and any at in 0..@in_order.size {
      @in_order[at] == winner and every rival_at, rival in @in_order {
        if is_candidate(rival, traits) {
          if rival.is_protected == winner.is_protected {
            at <= rival_at
          } else {
            winner.is_protected
          }
        }
      }
    }
  }

  candidates = @in_order.filter(rule => rule.priority is not none and rule.could_match(traits))
  candidates.first_where(rule => rule.is_protected) else candidates.first()
}

// Whether the winning rule asks for this priority, and wins however the activity turns out.
pub fn Rules.surely_gives(self, traits: Traits, priority: Priority) -> Bool {
  winner = @winner(traits) else return false
  winner.priority == priority and not winner.awaits_measurement(traits)
}

// Whether any rule that matches, or still might, asks for this priority.
pub fn Rules.might_give(self, traits: Traits, priority: Priority) -> Bool {
  @in_order.any(rule => rule.priority == priority and rule.could_match(traits))
}

// The matching rules that ask for another priority than the winner does, apart from defaults.
pub fn Rules.overruled(self, traits: Traits, winner: Rule) -> List<Rule> {
  claim every rule in result { @in_order.has(rule) }
  claim every rule in @in_order {
    is_rival = is_candidate(rule, traits) and not rule.awaits_measurement(traits)
    result.has(rule) == (is_rival and rule.priority != winner.priority and rule.conditions.size > 0)
  }

  @in_order.filter(rule => {
    disagrees = rule.priority is not none and rule.priority != winner.priority
    disagrees and rule.surely_matches(traits) and not rule.is_default()
  })
}
