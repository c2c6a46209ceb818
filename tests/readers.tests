// Splits text into arguments as other programs do. These use nothing of the package's.

// By Microsoft's "Parsing C command-line arguments".
pub fn split_windows(line: Str) -> List<Text> {
  var arguments = List<Text>(), current: Text? = none, is_quoted = false, rest = line
  while not rest.is_empty() {
    if not is_quoted and rest[0] is ' ' | '\t' {
      if current.take() is some(argument) { arguments.push(argument) }
      rest = rest[1..]
      continue
    }

    var argument = current.take() else ""
    backslashes = rest.bytes.skip(0, "\\")
    if rest.get(backslashes) == '"' {
      argument.add("\\".repeat(backslashes / 2))
      rest = rest[backslashes + 1..]
      if backslashes % 2 == 1 {
        argument.push('"')
      } else if is_quoted and rest.starts_with("\"") {
        argument.push('"')
        rest = rest[1..]
      } else {
        is_quoted = not is_quoted
      }
    } else if rest.next_char() is some(char) {
      argument.push_char(char)
    }

    current = argument
  }

  if current is some(last) { arguments.push(last) }
  arguments
}

// The characters that quoting is most likely to get wrong.
pub table Piece | spelling: Str {
  letter        | "n"
  space         | " "
  tab           | "\t"
  newline       | "\n"
  backslash     | "\\"
  quote         | "\""
  apostrophe    | "'"
  hash          | "#"
  astral        | "𝄞"
}

pub fn text_of(pieces: [Piece]) -> Text { pieces.map(piece => piece.spelling).join("") }
