// The options that a tool has.

pub data Option {
  // The switch as it's typed, without its value, as in "-O" or "--output". Settings use this name.
  name: Text,
  takes: Kind = :nothing,
  spelling: Spelling = :separate,
  scope: Scope = :invocation,
}

// The type of an option's value.
pub type Kind =
  // It's a flag.
  | nothing
  | text
  // The least and the most that it may be.
  | integer(Int, Int)
  | one_of(List<Text>)
  // Texts that add up. The switch is repeated for each, as with "-I".
  | list

// How an option is written with its value.
pub type Spelling =
  // `-o value`, for a tool that takes the next argument whatever it looks like.
  | separate
  // `-ovalue`
  | joined
  // `--output=value`
  | equals

// Which operands an option applies to.
pub type Scope =
  // All of them, so operands that differ in it can't share an invocation. It's written first.
  | invocation
  // The same, but it's written after them, as with "-l".
  | after_operands
  // Just the operand that follows it.
  | next_operand
  // Those that follow it, until it's changed. These arguments reset it, as `-x none` does.
  | sticky(List<Text>)
  // The same, for one that also has to be reset after the last operand, since it would apply to
  // what the tool adds itself. ld's "--whole-archive" is one.
  | bracketed(List<Text>)
  // Like `sticky`, for one that has no reset. Only a new invocation goes back to its default.
  | one_way

// The arguments that put the option back to its default.
internal fn Option.reset(self) -> [Text]? {
  match @scope {
    :sticky(reset) | :bracketed(reset) => reset[..]
    :invocation | :after_operands | :next_operand | :one_way => none
  }
}

// Whether a setting applies to every later operand, until it's changed. The code calls all such
// options sticky, whichever of these scopes they have.
internal fn Option.stays_in_force(self) -> Bool { @scope is :sticky(_) | :bracketed(_) | :one_way }

internal fn Option.goes_between_operands(self) -> Bool {
  @scope is :next_operand or @stays_in_force()
}

internal fn Option.has_attached_value(self) -> Bool {
  @takes is not :nothing and @spelling is not :separate
}
