// Takes an option that stays in force from one operand's setting to the next one's.
//
// A setting is the arguments that would give it from the default, as in SpelledSetting.

import ./options { Option }

// What to write: the option's reset, or not, and then these arguments.
pub data Change { resets: Bool, arguments: [Text] }

pub inline fn Change.write(self, option: Option, edit arguments: List<Text>) {
  if @resets and option.reset() is some(reset) { arguments.extend(reset) }
  arguments.extend(@arguments)
}

// What the tool does. A reset goes back to the default, a list's values add up, and any other value
// replaces the last.
spec fn in_force_after(option: Option, before: [Text], resets: Bool, arguments: [Text]) -> [Text] {
  kept = if resets { [] } else { before }
  if arguments.is_empty() or option.takes is :list { kept + arguments } else { arguments }
}

// Returns none if only a new invocation can get from `current` to `wanted`.
pub fn between(option: Option, current: [Text], wanted: [Text]) -> Change? {
  claim if result is some(change) {
    in_force_after(option, current, change.resets, change.arguments) == wanted
      and (not change.resets or option.reset() is not none)
  }

  // It writes nothing if nothing changes, and only gives up on what takes a reset.
  claim if current == wanted {
    result is some(change) and not change.resets and change.arguments.is_empty()
  }

  claim if result is none {
    option.reset() is none
      and if option.takes is :list { not current.is_prefix_of(wanted) } else { wanted.is_empty() }
  }

  if current == wanted { return Change { resets: false, arguments: [] } }
  if option.takes is :list {
    if wanted.first_items(current.size) == current {
      return Change { resets: false, arguments: wanted[current.size..] }
    }
  } else if not wanted.is_empty() {
    return Change { resets: false, arguments: wanted }
  }

  if option.reset() is none { return none }
  Change { resets: true, arguments: wanted }
}
