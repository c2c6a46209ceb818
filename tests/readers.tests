// Splits text into arguments as other programs do. These use nothing of the package's.

import arglist { FileSyntax }

pub fn split_file(syntax: FileSyntax, contents: Str) -> List<Text> {
  match syntax {
    // LLVM's tools drop an empty argument, even in quotes. Otherwise they read as GNU's do.
    :gnu => split_quoted(contents, is_java: false).filter(argument => not argument.is_empty())
    :java => split_quoted(contents, is_java: true)
    :windows => contents.lines().flat_map(line => split_windows(line))
    :lines => contents.lines().map(line => "{line}")
  }
}

// GNU's tools and Java's both split at white space that's outside quotes. But Java has comments and
// escapes for control characters, ends quotes at a line's end, and has no escapes outside quotes.
fn split_quoted(contents: Str, is_java: Bool) -> List<Text> {
  var arguments = List<Text>(), current: Text? = none, quote: Char? = none, rest = contents
  while rest.next_char() is some(char) {
    if is_java and char is '\n' | '\r' { quote = none }
    if quote is none and (char.is_space() or (is_java and char == '#')) {
      if current.take() is some(argument) { arguments.push(argument) }
      if char == '#' { rest = rest.cut('\n').1 else "" }
      continue
    }

    var argument = current.take() else ""
    if char == '\\' and (quote is not none or not is_java) {
      escaped = rest.next_char() else panic("the file ends in a backslash")
      argument.push_char(match escaped {
        'n' if is_java => '\n'
        'r' if is_java => '\r'
        else => escaped
      })
    } else if quote == char {
      quote = none
    } else if quote is none and char is '"' | '\'' {
      quote = char
    } else {
      argument.push_char(char)
    }

    current = argument
  }

  if current is some(last) { arguments.push(last) }
  arguments
}

// By Microsoft's "Parsing C command-line arguments".
pub fn split_windows(line: Str) -> List<Text> {
  var arguments = List<Text>(), current: Text? = none, is_quoted = false, rest = line
  while not rest.is_empty() {
    if not is_quoted and rest[0] is ' ' | '\t' {
      if current.take() is some(argument) { arguments.push(argument) }
      rest = rest[1..]
      continue
    }

    var argument = current.take() else ""
    backslashes = rest.bytes.skip(0, "\\")
    if rest.get(backslashes) == '"' {
      argument.add("\\".repeat(backslashes / 2))
      rest = rest[backslashes + 1..]
      if backslashes % 2 == 1 {
        argument.push('"')
      } else if is_quoted and rest.starts_with("\"") {
        argument.push('"')
        rest = rest[1..]
      } else {
        is_quoted = not is_quoted
      }
    } else if rest.next_char() is some(char) {
      argument.push_char(char)
    }

    current = argument
  }

  if current is some(last) { arguments.push(last) }
  arguments
}

// The characters that quoting is most likely to get wrong.
pub table Piece   | spelling: Str {
  letter          | "n"
  space           | " "
  tab             | "\t"
  newline         | "\n"
  carriage_return | "\r"
  backslash       | "\\"
  quote           | "\""
  apostrophe      | "'"
  hash            | "#"
  astral          | "𝄞"
}

pub fn text_of(pieces: [Piece]) -> Text { pieces.map(piece => piece.spelling).join("") }
