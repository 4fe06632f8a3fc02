// The operator's rules, in the order in which they were written.
import ./priority { Priority }

pub type Percent = Int where 0 <= it <= 100

pub type Condition = name(pattern: Text) | role(Text) | cpu_at_least(Percent) | cpu_below(Percent)

// A rule matches the threads that meet all of its conditions. Only a protected rule may leave out
// the priority.
pub data Rule { name: Text, is_protected: Bool, conditions: List<Condition>, priority: Priority? }

// A process has this role if its command line matches the pattern.
pub data Role { name: Text, command: Text }

pub data Rules { roles: List<Role> = [], in_order: List<Rule> = [] }

pub const main_role = "main"
pub const child_role = "child"

pub fn Rules.has_role(self, name: Str) -> Bool {
  name == main_role or name == child_role or @roles.any(role => role.name == name)
}
