// What a caller says about the program that it launches.

part tool_checks

import ./lists { ListSupport }
import ./options { Option, Spelling }
import ./quoting { FileSyntax }
import ./refusals { Refusal }
import ./spellings
import ./switches { Switch }

pub data Tool {
  // The program, and any words that begin every invocation, as in `["git", "add"]`.
  command: List<Text>,
  // They're written in this order, whatever the order of the settings.
  options: List<Option> = [],
  // The tool takes an argument that begins with one of these for an option.
  option_prefixes: List<Text> = ["-"],
  operands: OperandStyle = :plain,
  // What may go before a relative path to keep it from looking like an option. With none, a path
  // is never changed.
  path_prefix: Text? = "./",
  // Every relative path gets the prefix, unless it already has it. That's for a tool that gives
  // other names a meaning too, as git does ":a" and awk "n=1".
  always_prefixes_paths: Bool = false,
  // A lone "-" is an operand that means standard input or output, and never a file.
  dash_is_stream: Bool = true,
  // Describe these even if no job uses them, so that no operand or value is taken for one.
  argument_files: FileSupport? = none,
  operand_lists: ListSupport? = none,
}

// The tool replaces an argument of the form `{prefix}{path}` with those in that file, before it
// parses any of them.
pub data FileSupport {
  syntax: FileSyntax,
  prefix: Text = "@",
  max_bytes: Int? = none,
  // It may do the same with the last part of an operand, as gcc does with "sub/@a.c". Nothing makes
  // such an operand safe, so it's refused.
  expands_base_names: Bool = false,
}

internal fn FileSupport.allows(self, bytes: Int) -> Bool {
  most = @max_bytes else return true
  bytes <= most
}

// How the tool can be told that an argument is an operand.
pub type OperandStyle =
  // It can't.
  | plain
  // Everything after this marker is an operand, as with "--".
  | after_marker(Text)
  // An operand may be given as this option's value, as with tar's "--add-file".
  | escaped_by(Text, Spelling)
  // Every operand has to be, as with ffmpeg's "-i".
  | introduced_by(Text, Spelling)

internal fn Tool.marker(self) -> Str? {
  if @operands is :after_marker(marker) { marker } else { none }
}

// Whether the marker can go before all of the operands. That's the only place for it in a POSIX
// tool, which stops looking for options at its first operand, and would take a later marker for a
// file. But a tool that has options between its operands needs it to be as late as it can be.
internal fn Tool.has_early_marker(self) -> Bool {
  @marker() is not none and not @options.any(option => option.goes_between_operands())
}

internal fn Tool.is_stream(self, argument: Str) -> Bool { @dash_is_stream and argument == "-" }

internal fn Tool.looks_like_option(self, argument: Str) -> Bool {
  not @is_stream(argument) and @option_prefixes.any(prefix => argument.starts_with(prefix))
}

// Whether `argument` would reach the tool's parser as it is. The system ends an argument at a NUL.
// And gcc reads "@name" as a file even after "--", as an option's value, or inside another file.
internal fn Tool.arrives_intact(self, argument: Str) -> Bool {
  not argument.has(0)
    and not (@argument_files is some(files) and argument.starts_with(files.prefix))
}

// Whether the tool would take the last part of `operand` for an argument file. A backslash ends a
// folder's name on Windows, but on Linux "@a\b.c" is all one name.
internal fn Tool.expands_base_name(self, operand: [u8]) -> Bool {
  files = @argument_files else return false
  if not files.expands_base_names { return false }
  after_slash = operand[(operand.find_last('/') else -1) + 1..]
  after_either = after_slash[(after_slash.find_last('\\') else -1) + 1..]
  after_slash.starts_with(files.prefix) or after_either.starts_with(files.prefix)
}

// Returns the arguments that give `value` to the option `name`, or none if the tool would misread
// them.
internal fn Tool.spell_value(self, name: Str, spelling: Spelling, value: Str) -> List<Text>? {
  claim if result is some(words) { words == spellings.with_value(name, spelling, value) }
  claim if result is some(words) {
    every word in words { @arrives_intact(word) }
  }

  // A joined option with nothing after it would take the next argument as its value.
  if spelling is :joined and value.is_empty() { return none }

  words: List<Text> = match spelling {
    :separate => [name, value]
    :joined => ["{name}{value}"]
    :equals => ["{name}={value}"]
  }

  if spelling is not :separate and @spells_another_switch(words[0], name) { return none }
  if words.all(word => @arrives_intact(word)) { words } else { none }
}

// A value that's joined to one switch can spell another, as "l,-x" after "-W" spells "-Wl,".
fn Tool.spells_another_switch(self, argument: Str, meant: Str) -> Bool {
  @any_switch(switch => switch.captures(argument, meant))
}

// Visits the switches that the description declares, beginning with the options'. It builds no
// list, since every value that's attached to a switch is compared with all of them.
fn Tool.each_switch(self, visit: fn(Switch)) {
  for option in @options { visit(Switch.of(option)) }

  match @operands {
    :plain => {}
    :after_marker(name) => visit(Switch { name })
    :escaped_by(name, spelling) | :introduced_by(name, spelling) => visit(Switch { name, spelling })
  }

  support = @operand_lists else return
  visit(Switch { name: support.name, spelling: support.spelling })
  for name in support.companions { visit(Switch { name }) }
}

fn Tool.any_switch(self, is_wanted: fn(Switch) -> Bool) -> Bool {
  var is_found = false
  @each_switch(switch => if is_wanted(switch) { is_found = true })
  is_found
}
