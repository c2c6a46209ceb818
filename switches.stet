// Which arguments a tool could take for one of its switches.

import ./options { Option, Spelling }

// A switch that a description declares: an option's, the marker, the option for operands, or a
// list's switch or companion.
pub data Switch {
  name: Str,
  // One that takes no value counts as `:separate`, since nothing can be attached to either.
  spelling: Spelling = :separate,
  // Only one of `Tool.options` has this.
  option: read Option? = none,
}

pub fn Switch.of(option: Option) -> Switch {
  spelling = if option.takes is :nothing { Spelling.separate } else { option.spelling }
  Switch { name: option.name, spelling, option }
}

// Whether `argument` is this switch with a value attached.
pub fn Switch.attaches(self, argument: Str) -> Bool {
  match @spelling {
    :separate => false
    :joined => argument.starts_with(@name)
    :equals => argument.strip_prefix(@name) is some(rest) and rest.starts_with("=")
  }
}

// Whether the tool could take `argument`, which is the switch `meant` with a value attached, for
// this one or its reset. Where two switches begin an argument, it's taken to choose the longer.
pub fn Switch.captures(self, argument: Str, meant: Str) -> Bool {
  if @name.size > meant.size and (argument == @name or @attaches(argument)) { return true }
  reset = @option?.reset() else return false
  @name != meant and reset.any(word => word == argument)
}
