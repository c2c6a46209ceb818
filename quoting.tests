import ./tests/readers { Piece }

test "Microsoft's examples are quoted as they have to be" {
  expect windows_command_line(["a b c", "d", ""]) == `"a b c" d ""`
  expect windows_command_line([`ab"c`, `\`, `a\\\b`]) == `ab\"c \ a\\\b`
  expect windows_command_line([`a\"b`, `c:\my files\`]) == `a\\\"b "c:\my files\\"`
}

test "a Windows command line splits into its arguments, and is as long as was counted" (
  pieces: List<List<Piece>>,
  other: Text,
) {
  arguments = pieces.map(one => readers.text_of(one)) + [other]
  line = windows_command_line(arguments)
  expect readers.split_windows(line) == arguments
  expect arguments.sum(argument => windows_length(argument) + 1) == line.utf16_size() + 1
}
