import ./tests/readers { Piece }

test "Microsoft's examples are quoted as they have to be" {
  expect windows_command_line(["a b c", "d", ""]) == `"a b c" d ""`
  expect windows_command_line([`ab"c`, `\`, `a\\\b`]) == `ab\"c \ a\\\b`
  expect windows_command_line([`a\"b`, `c:\my files\`]) == `a\\\"b "c:\my files\\"`
}

test "a Windows command line splits into its arguments, and is as long as was counted" (
  pieces: List<List<Piece>>,
  other: Text,
) {
  arguments = pieces.map(one => readers.text_of(one)) + [other]
  line = windows_command_line(arguments)
  expect readers.split_windows(line) == arguments
  expect arguments.sum(argument => windows_length(argument) + 1) == line.utf16_size() + 1
}

test file_text {
  :gnu, ["-I/a,b=c", "a b", `"\`] => "-I/a,b=c\n\"a b\"\n\"\\\"\\\\\"\n"
  :gnu, [""]                      => none
  :java, [""]                     => "\"\"\n"
  :java, ["#\r\n"]                => "\"#\\r\\n\"\n"
  :windows, [`c:\a\`]             => "\"c:\\a\\\\\"\n"
  :windows, ["a\nb"]              => none
  :lines, [" a \"b"]              => " a \"b\n"
  :lines, [""]                    => none
  :lines, ["a\u{2028}b"]          => none
  :lines, ["\u{feff}a"]           => none
}

test "an argument file splits into its arguments" (syntax: FileSyntax, pieces: List<List<Piece>>) {
  for one in pieces {
    argument = readers.text_of(one)
    has_break = one.has(:newline) or one.has(:carriage_return)
    is_writable = match syntax {
      :gnu => not one.is_empty()
      :java => true
      :windows => not has_break
      :lines => not has_break and not one.is_empty()
    }

    contents = file_text(syntax, ["a", argument, "b"])
    expect (contents is not none) == is_writable
    if contents is some(text) {
      expect readers.split_file(syntax, text) == ["a", argument, "b"]
    }
  }
}

test "a file of lines can't hold anything that Python's splitlines breaks at" {
  line_break = each("\n\r\u{b}\u{c}\u{1c}\u{1d}\u{1e}\u{85}\u{2028}\u{2029}".char_list())
  expect file_text(:lines, ["a{line_break}b"]) is none
}
