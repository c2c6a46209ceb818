// Takes the options that stay in force from one operand's settings to the next one's.
//
// A setting is the arguments that would give it from the default, as in SpelledSetting.

import ./options { Option }
import ./pieces { arguments_of }
import ./settings { Needs }
import ./spellings { Values }
import ./tools { Tool }
import ./transitions { all_changes, can_change }

// The place between two operands, where the second one's switches go.
pub data Gap {
  follows: Predecessor,
  before: Needs,
  after: Needs,
  // The `:after_operands` options are written there too, before the switches.
  has_last_options: Bool = false,
}

pub type Predecessor =
  | fixed_operand
  // One of the job's operands, and so is the next.
  | operand
  // An invocation's last operand, and the resets after it. Any next one is a trailing operand.
  | last_operand

// Whether an option is left as the last operand has it, because the first trailing operand sets it
// too. A bracketed one would apply to what the last options add, as it would to ld's libraries.
pub fn Gap.carries_over(self, option: Option, index: Size) -> Bool {
  not @after.of(index).is_empty() and not (option.scope is :bracketed(_) and @has_last_options)
}

// The setting that an option has in the gap, or none if it's known not to need a switch.
fn Gap.current(self, option: Option, index: Size) -> [Text]? {
  match @follows {
    // Both have the job's setting, which may be too long a list to compare for every operand.
    :operand if not @before.has_own(index) and not @after.has_own(index) => none
    // The resets have dealt with whatever isn't carried over, so it counts as the default.
    :last_operand if not @carries_over(option, index) => some([])
    else => @before.of(index)
  }
}

// `before` and `after` are the values of each option that stays in force, on either side of it.
pub spec fn Gap.is_between(self, tool: Tool, before: [Values], after: [Values]) -> Bool {
  before.size == after.size == tool.options.size
    and every index, option in tool.options { @spells(option, index, before[index], after[index]) }
}

spec fn Gap.spells(self, option: Option, index: Size, before: Values, after: Values) -> Bool {
  if spellings.stays_in_force(option) and @current(option, index) is some(current) {
    spellings.suit(option, before)
      and spellings.suit(option, after)
      and current == spellings.switches(option, before)
      and @after.of(index) == spellings.switches(option, after)
  } else {
    before == after
  }
}

// Only a new invocation can give `tool.options[option]` the setting that's wanted.
pub data Stuck { option: Size }

// The switches that the options which stay in force need in the gap, in the tool's order.
// It runs for nearly every operand, and is inline so that each caller keeps only its own case.
internal inline fn Gap.sticky_switches(
  self,
  tool: Tool,
  before: ProofOnly<[Values]>,
  after: ProofOnly<[Values]>,
) -> List<Text> fails Stuck {
  proved require @is_between(tool, before, after)
  claim if succeeds {
    result == arguments_of(tool, all_changes(tool, before, after))
  }

  claim if succeeds {
    every index, option in tool.options { can_change(option, before[index], after[index]) }
  }

  claim if fails stuck {
    stuck.option < tool.options.size
      and not can_change(tool.options[stuck.option], before[stuck.option], after[stuck.option])
  }

  var arguments = List<Text>()
  for index, option in tool.options {
    invariant arguments == arguments_of(tool, transitions.changes(tool, before, after, index))
    invariant every done in 0..index { can_change(tool.options[done], before[done], after[done]) }

    if not option.stays_in_force() { continue }
    current = @current(option, index) else continue
    proof transitions.compare_by_arguments(option, before[index], after[index])
    change = between(option, current, @after.of(index)) else fail Stuck { option: index }
    if change.resets and option.reset() is some(reset) { arguments.extend(reset) }
    arguments.extend(change.arguments)
  }

  arguments
}

// What to write: the option's reset, or not, and then these arguments.
pub data Change { resets: Bool, arguments: [Text] }

// What the tool does. A reset goes back to the default, a list's values add up, and any other value
// replaces the last.
spec fn in_force_after(option: Option, before: [Text], resets: Bool, arguments: [Text]) -> [Text] {
  kept = if resets { [] } else { before }
  if arguments.is_empty() or option.takes is :list { kept + arguments } else { arguments }
}

// Returns none if only a new invocation can get from `current` to `wanted`.
pub fn between(option: Option, current: [Text], wanted: [Text]) -> Change? {
  claim if result is some(change) {
    in_force_after(option, current, change.resets, change.arguments) == wanted
      and (not change.resets or option.reset() is not none)
  }

  // It writes nothing if nothing changes, and only gives up on what takes a reset.
  claim if current == wanted {
    result is some(change) and not change.resets and change.arguments.is_empty()
  }

  claim if result is none {
    option.reset() is none
      and if option.takes is :list { not current.is_prefix_of(wanted) } else { wanted.is_empty() }
  }

  if current == wanted { return Change { resets: false, arguments: [] } }
  if option.takes is :list {
    if wanted.first_items(current.size) == current {
      return Change { resets: false, arguments: wanted[current.size..] }
    }
  } else if not wanted.is_empty() {
    return Change { resets: false, arguments: wanted }
  }

  if option.reset() is none { return none }
  Change { resets: true, arguments: wanted }
}
