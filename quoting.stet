// Writes arguments as text that the tool splits up again.

part proofs/quoting

// How a tool splits an argument file.
pub type FileSyntax =
  // gcc, ld and ar, and LLVM's tools such as clang and lld.
  | gnu
  // javac and the JDK's other tools.
  | java
  // Microsoft's tools, which read each line as they would a command line.
  | windows
  // Each line is one argument, as for rustc and Python's argparse.
  | lines

// An argument of just these is written without quotes, in any syntax.
const unremarkable =
  ascii_set_where(c => c is 'a'..='z' | 'A'..='Z' | '0'..='9' | '+'..='/' | ':' | '=' | '_')

// Python ends a line at any of these.
const line_breaks = [
  '\n', '\r', '\u{b}', '\u{c}', '\u{1c}', '\u{1d}', '\u{1e}', '\u{85}', '\u{2028}', '\u{2029}',
]

// An argument's line in a file. What the quoting does is left to tests.
spec fn line_for(syntax: FileSyntax, argument: [u8]) -> [u8]? {
  if not argument.is_empty() and argument.all(byte => unremarkable.has(byte)) {
    return argument + "\n"
  }

  if argument.size > 1 << 48 or not is_utf8(argument) { return none }
  quoted = try file_argument(syntax, argument)
  quoted + "\n"
}

// `text` is a line for each of the arguments, in order, and nothing else.
pub spec fn holds(syntax: FileSyntax, text: [u8], arguments: [[u8]]) -> Bool {
  opaque

  text == arguments.flat_map(argument => line_for(syntax, argument) else "")
    and every argument in arguments { line_for(syntax, argument) is not none }
}

// Returns `arguments` as part of a file, one to a line, or none if the syntax can't hold one.
pub fn file_text(syntax: FileSyntax, arguments: [Text]) -> Text? {
  claim if result is some(text) { holds(syntax, text, arguments) }

  var text = ""
  for argument in arguments {
    is_unremarkable = not argument.is_empty() and argument.bytes.all(byte => unremarkable.has(byte))
    text.add(if is_unremarkable { argument } else { try file_argument(syntax, argument) })
    text.push('\n')
  }

  text
}

fn file_argument(syntax: FileSyntax, argument: Str) -> Text? {
  match syntax {
    :gnu => {
      // LLVM's tools drop an empty argument, so a switch before it would take the next one.
      if argument.is_empty() { return none }
      "\"{with_quotes_escaped(argument)}\""
    }
    :java => "\"{with_quotes_escaped(argument).replace("\n", `\n`).replace("\r", `\r`)}\""
    :windows => {
      if argument.has('\n') or argument.has('\r') { return none }
      windows_argument(argument, is_quoted: true)
    }
    :lines => {
      // Some readers skip a blank line, and some drop a byte order mark.
      if argument.is_empty() or has_byte_order_mark(argument) { return none }
      if has_line_break(argument) { return none }
      argument
    }
  }
}

pub fn has_byte_order_mark(text: Str) -> Bool { text.starts_with("\u{feff}") }

pub fn has_line_break(text: Str) -> Bool {
  claim result or (not text.has('\n') and not text.has('\r'))

  spec var done: [u8] = []
  for char in text.chars {
    if line_breaks.has(char) { return true }
    spec done = done + "{char}"
  }

  false
}

fn with_quotes_escaped(argument: Str) -> Text { argument.replace(`\`, `\\`).replace(`"`, `\"`) }

// What `windows_length` counts, which is proved to be the length of what's written.
pub spec fn windows_units(argument: [u8]) -> Int {
  claim result >= 0

  is_quoted = argument.is_empty() or argument.has(' ') or argument.has('\t')
  units(argument)
    + escapes_in(argument)
    + if is_quoted { final_backslashes(argument) + 2 } else { 0 }
}

spec fn units(text: [u8]) -> Int { utf16_of_utf8(text).size }

spec fn escapes_in(text: [u8]) -> Int {
  claim result >= 0

  last = text.last() else return 0
  before = text[..text.size - 1]
  escapes_in(before) + if last == '"' { final_backslashes(before) + 1 } else { 0 }
}

spec fn final_backslashes(text: [u8]) -> Int {
  claim result >= 0

  if text.last() == '\\' { final_backslashes(text[..text.size - 1]) + 1 } else { 0 }
}

// The command line that Microsoft's C runtime splits into `arguments`.
pub fn windows_command_line(arguments: [Text]) -> Text {
  // Each argument is followed by a space, or by the NUL that ends the line.
  claim if not arguments.is_empty() {
    result.utf16_size() + 1 == arguments.sum(argument => windows_units(argument) + 1)
  }

  words = arguments.map(argument => windows_argument(argument, needs_windows_quotes(argument)))
  proof if not arguments.is_empty() { joined_units(words) }
  prove every at, word in words { units(word) == windows_units(arguments[at]) }
  words.join(" ")
}

// The UTF-16 units that `argument` takes on that command line.
pub fn windows_length(argument: Str) -> Int {
  claim never panics
  claim result >= 0
  claim result == windows_units(argument)

  var escapes = 0, backslashes = 0
  for at, byte in argument.bytes {
    invariant escapes == escapes_in(argument.bytes[..at])
      and backslashes == final_backslashes(argument.bytes[..at])

    if byte == '"' { escapes += backslashes + 1 }
    backslashes = if byte == '\\' { backslashes + 1 } else { 0 }
  }

  quotes = if needs_windows_quotes(argument) { backslashes + 2 } else { 0 }
  argument.utf16_size() + escapes + quotes
}

fn needs_windows_quotes(argument: Str) -> Bool {
  argument.is_empty() or argument.has(' ') or argument.has('\t')
}

// Backslashes are only doubled where a quote follows them.
fn windows_argument(argument: Str, is_quoted: Bool) -> Text {
  spec quotes = if is_quoted { final_backslashes(argument) + 2 } else { 0 }

  claim units(result) == units(argument) + escapes_in(argument) + quotes

  var text = "", backslashes = 0
  spec var done: [u8] = []
  for char in argument.chars {
    invariant done + _rest == argument and is_utf8(done)
    invariant units(text) == units(done) + escapes_in(done)
      and backslashes == final_backslashes(done)

    proof { units_join(text, "\\".repeat(backslashes + 1)) }

    if char == '"' { text.add("\\".repeat(backslashes + 1)) }
    backslashes = if char == '\\' { backslashes + 1 } else { 0 }
    proof units_join(text, "{char}")
    text.push_char(char)
    spec done = done + "{char}"
  }

  proof {
    ascii_units("\"")
    units_join("\"", text)
    units_join("\"" + text, "\\".repeat(backslashes))
  }

  if is_quoted { "\"{text}{"\\".repeat(backslashes)}\"" } else { text }
}
