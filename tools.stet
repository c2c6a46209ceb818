// What a caller says about the program that it launches.

import ./refusals { Refusal }

pub data Tool {
  // The program, and any words that begin every invocation, as in `["git", "add"]`.
  command: List<Text>,
  // The tool takes an argument that begins with one of these for an option.
  option_prefixes: List<Text> = ["-"],
  operands: OperandStyle = :plain,
  // What may go before a relative path to keep it from looking like an option. With none, a path
  // is never changed.
  path_prefix: Text? = "./",
  // A lone "-" is an operand that means standard input or output, and never a file.
  dash_is_stream: Bool = true,
}

// How the tool can be told that an argument is an operand.
pub type OperandStyle =
  // It can't.
  | plain
  // Everything after this marker is an operand, as with "--".
  | after_marker(Text)
  // An operand may be given as this option's value, as with tar's "--add-file".
  | escaped_by(Text, Spelling)
  // Every operand has to be, as with ffmpeg's "-i".
  | introduced_by(Text, Spelling)

// How an option is written with its value.
pub type Spelling =
  // `-o value`, for a tool that takes the next argument whatever it looks like.
  | separate
  // `-ovalue`
  | joined
  // `--output=value`
  | equals

internal fn Tool.marker(self) -> Str? {
  if @operands is :after_marker(marker) { marker } else { none }
}

internal fn Tool.is_stream(self, argument: Str) -> Bool { @dash_is_stream and argument == "-" }

internal fn Tool.looks_like_option(self, argument: Str) -> Bool {
  not @is_stream(argument) and @option_prefixes.any(prefix => argument.starts_with(prefix))
}

// Whether `argument` would reach the tool's parser as it is. The system ends an argument at a NUL.
internal fn Tool.arrives_intact(self, argument: Str) -> Bool { not argument.has(0) }

// Returns the arguments that give `value` to the option `name`, or none if the tool would misread
// them.
internal fn Tool.spell_value(self, name: Str, spelling: Spelling, value: Str) -> List<Text>? {
  claim if result is some(words) {
    every word in words { @arrives_intact(word) }
  }

  // A joined option with nothing after it would take the next argument as its value.
  if spelling is :joined and value.is_empty() { return none }

  words: List<Text> = match spelling {
    :separate => [name, value]
    :joined => ["{name}{value}"]
    :equals => ["{name}={value}"]
  }

  if words.all(word => @arrives_intact(word)) { words } else { none }
}

// Refuses a description under which the rules couldn't be kept.
internal fn Tool.check(self) fails Refusal {
  if @command.is_empty() or @command[0].is_empty() { fail Refusal.bad_tool("", :no_program) }
  for word in @command {
    if not @arrives_intact(word) { fail Refusal.bad_tool(word, :would_be_misread) }
  }

  match @operands {
    :plain => {}
    :after_marker(name) | :escaped_by(name, _) | :introduced_by(name, _) => @check_switch(name)
  }
}

// Operands are only kept from looking like options, so one could pose as any other switch.
fn Tool.check_switch(self, switch: Str) fails Refusal {
  if not @option_prefixes.any(prefix => switch.starts_with(prefix)) {
    fail Refusal.bad_tool(switch, :no_option_prefix)
  }

  if not @arrives_intact(switch) { fail Refusal.bad_tool(switch, :would_be_misread) }
}
