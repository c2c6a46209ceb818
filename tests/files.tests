import arglist { ArgumentFile, FileSupport, Job, Limit, Operand, Option, Setting, Span, Tool }
import ./fixtures { a, b, c }
import ./helpers { lines, paths }

const ld = Tool {
  command: ["ld"],
  options: [
    Option { name: "-s" },
    Option { name: "-w", scope: :bracketed(["-W"]) },
    Option { name: "-l", takes: :list, spelling: :joined, scope: :after_operands },
  ],
  argument_files: FileSupport { syntax: :lines },
}

fn with_max_bytes(max_bytes: Int) -> Tool {
  Tool { ..ld, argument_files: FileSupport { syntax: :lines, max_bytes } }
}

// Without files, this is "ld -s -w first.o second.o third.o -W -lm", which is 41 bytes.
const link = Job {
  settings: [Setting.on("-s"), Setting.on("-w"), Setting.list("-l", ["m"])],
  operands: paths(["first.o", "second.o", "third.o"]),
  is_indivisible: true,
  file_stem: "t",
}

test "a file is only used for what's too long without one" {
  expect lines(ld, link, Limit.bytes(41)) == ["ld -s -w first.o second.o third.o -W -lm"]

  [invocation] = arglist.plan(ld, link, Limit.bytes(40)) else panic("it was split")
  expect invocation.arguments == ["ld", "@t.1.args"]
  contents = "-s\n-w\nfirst.o\nsecond.o\nthird.o\n-W\n-lm\n"
  expect invocation.files
    == [ArgumentFile { path: "t.1.args", contents, operands: Span { from: 0, to: 3 } }]
}

test "files take both the tool's support and the job's leave" {
  limit = Limit.bytes(40)
  expect lines(ld, Job { ..link, file_stem: none }, limit) fails :needs_split(2, :length)
  expect lines(Tool { ..ld, argument_files: none }, link, limit) fails :needs_split(2, :length)
}

test "one invocation can have several files, and settings carry on through them" {
  expect lines(with_max_bytes(38), link, Limit.bytes(40)) == ["ld @t.1.args"]

  [invocation] = arglist.plan(with_max_bytes(37), link, Limit.bytes(40)) else panic("it was split")
  expect invocation.arguments == ["ld", "@t.1.args", "@t.2.args"]
  expect invocation.files.map(file => (file.contents, file.operands)) == [
    ("-s\n-w\nfirst.o\nsecond.o\n", Span { from: 0, to: 2 }),
    ("third.o\n-W\n-lm\n", Span { from: 2, to: 3 }),
  ]
}

test "the names of the files count against the limit, and are never used twice" {
  divisible = Job { ..link, is_indivisible: false }
  expect lines(with_max_bytes(37), link, Limit.bytes(22)) fails :needs_split(2, :length)
  expect lines(with_max_bytes(37), divisible, Limit.bytes(22)) == ["ld @t.1.args", "ld @t.2.args"]
  expect lines(ld, divisible, Limit.bytes(12)) fails :too_long(0)
  expect lines(with_max_bytes(20), divisible, Limit.bytes(22)) fails :too_long(0)
}

test "a file can hold an argument that's too long for a command line" {
  job = Job { operands: paths(["x".repeat(200_000)]), file_stem: "t" }
  expect lines(ld, job, Limit.linux(2_000_000)) == ["ld @t.1.args"]
}

test "what a file can't hold stays on a command line" {
  job = Job { operands: paths(["first.o", "second.o", "a\nb"]), file_stem: "t" }
  expect lines(ld, job, Limit.bytes(15)) == ["ld @t.1.args", "ld a\nb"]
  expect lines(ld, Job { ..job, is_indivisible: true }, Limit.bytes(15)) fails :needs_split(
    2,
    :file_syntax,
  )
}

test "an empty value stays on a command line, since LLVM's tools would drop it from a file" {
  tool = Tool {
    command: ["ld.lld"],
    options: [Option { name: "-soname", takes: :text }],
    argument_files: FileSupport { syntax: :gnu },
  }

  job = Job {
    settings: [Setting.text("-soname", "")],
    operands: paths(["first.o", "second.o"]),
    file_stem: "t",
  }

  limit = Limit.bytes(25)
  expect lines(tool, job, limit) == ["ld.lld -soname  first.o", "ld.lld -soname  second.o"]
  expect lines(tool, Job { ..job, is_indivisible: true }, limit) fails :needs_split(1, :length)
}

test "a file doesn't join operands that need different invocations" {
  job = Job { ..link, operands: link.operands + [Operand.path("a", [Setting.off("-s")])] }
  expect lines(ld, job, Limit.bytes(20)) fails :needs_split(3, :setting("-s"))
}

test "a stem that the tool would misread is refused" {
  expect lines(ld, Job { ..link, file_stem: each("@t", "t\0") }) fails :bad_file_stem
}

test "a file isn't used if a command line would cover as much" {
  job = Job { operands: paths(["first.o", "second.o"]), file_stem: "t" }
  expect lines(with_max_bytes(9), job, Limit.bytes(13)) == ["ld first.o", "ld second.o"]
}

test "an operand can fill a file exactly" {
  job = Job { operands: paths(["x".repeat(19)]), file_stem: "t" }
  expect lines(with_max_bytes(20), job, Limit.bytes(13)) == ["ld @t.1.args"]
  expect lines(with_max_bytes(19), job, Limit.bytes(13)) fails :too_long(0)
}

test "a file isn't used if it couldn't hold the reset after the last operand" {
  tool = Tool { ..ld, options: [Option { name: "-w", scope: :bracketed(["-W", ""]) }] }
  job = Job { ..link, settings: [Setting.on("-w")] }
  expect lines(tool, job, Limit.bytes(20)) fails :needs_split(1, :length)
}

test "the prefix of argument files can't have a NUL" {
  tool = Tool { ..ld, argument_files: FileSupport { syntax: :lines, prefix: "@\0" } }
  expect lines(tool, link) fails :bad_tool("@\0", :would_be_misread)
}

test "the quotes around a file's name count against a Windows limit" {
  tool = Tool { command: ["t"], argument_files: FileSupport { syntax: :windows } }
  job = Job { operands: paths([a, b]), file_stem: "a b" }
  limit = Limit { ..Limit.windows(), max_length: 16 }
  expect arglist.plan(tool, job, limit).map(one => one.windows_command_line())
    == [`t "@a b.1.args"`]
  expect lines(tool, job, Limit { ..limit, max_length: 15 }) fails :too_long(0)
}

test "earlier invocations are filled first, even if that leaves no file with room for an operand" {
  tool = Tool {
    command: ["t"],
    options: [Option { name: "-o", takes: :text }],
    argument_files: FileSupport { syntax: :gnu, max_bytes: 30 },
  }

  ten = "x".repeat(10)
  job = Job {
    settings: [Setting.text("-o", "o".repeat(12))],
    operands: paths([ten, ten, c]),
    file_stem: "s",
  }

  expect lines(tool, job, Limit.bytes(22)) fails :too_long(2)

  [invocation] = arglist.plan(tool, Job { ..job, operands: paths([ten, c]) }, Limit.bytes(22))
    else panic("it was split")
  expect invocation.arguments == ["t", "@s.1.args", "@s.2.args"]
  expect invocation.files[1].contents == "{c}\n"
}
