// Writes arguments as text that the tool splits up again.

// The command line that Microsoft's C runtime splits into `arguments`.
pub fn windows_command_line(arguments: [Text]) -> Text {
  arguments.map(argument => windows_argument(argument, needs_windows_quotes(argument))).join(" ")
}

// The UTF-16 units that `argument` takes on that command line.
pub fn windows_length(argument: Str) -> Int {
  claim never panics
  claim result >= 0

  var escapes = 0, backslashes = 0
  for at, byte in argument.bytes {
    invariant 0 <= escapes and 0 <= backslashes and escapes + backslashes <= at

    if byte == '"' { escapes += backslashes + 1 }
    backslashes = if byte == '\\' { backslashes + 1 } else { 0 }
  }

  quotes = if needs_windows_quotes(argument) { backslashes + 2 } else { 0 }
  argument.utf16_size() + escapes + quotes
}

fn needs_windows_quotes(argument: Str) -> Bool {
  argument.is_empty() or argument.has(' ') or argument.has('\t')
}

// Backslashes are only doubled where a quote follows them.
fn windows_argument(argument: Str, is_quoted: Bool) -> Text {
  var text = "", backslashes = 0
  for char in argument.chars {
    if char == '"' { text.add("\\".repeat(backslashes + 1)) }
    backslashes = if char == '\\' { backslashes + 1 } else { 0 }
    text.push_char(char)
  }

  if is_quoted { "\"{text}{"\\".repeat(backslashes)}\"" } else { text }
}
