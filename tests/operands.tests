import arglist { FileSupport, Job, Limit, Operand, OperandStyle, Option, Setting, Tool }
import ./helpers { lines, paths }

const plain = Tool { command: ["cc"] }
const rm = Tool { command: ["rm"], operands: :after_marker("--") }
const tar = Tool { command: ["tar"], operands: :escaped_by("--add-file", :equals) }
const ffmpeg = Tool { command: ["ffmpeg"], operands: :introduced_by("-i", :separate) }

fn literals(texts: [Str]) -> Job { Job { operands: texts.map(text => Operand.literal(text)) } }

test "a path that looks like an option gets the path prefix" {
  job = Job { operands: paths(["a", "-rf", "--", "b-"]) }
  expect lines(plain, job) == ["cc a ./-rf ./-- b-"]
  expect lines(Tool { ..plain, path_prefix: none }, job) fails :unsafe_operand(1)
}

test "a literal is never changed, so it's refused if nothing else protects it" {
  expect lines(plain, literals(["a", "-x"])) fails :unsafe_operand(1)
}

test "the marker comes before all of the operands, in every invocation" {
  job = Job { operands: paths(["a", "-f", "--", "b"]) }
  expect lines(rm, job, Limit.bytes(11)) == ["rm -- a -f", "rm -- -- b"]
}

test "a marker in the command is passed as it is, and isn't taken for the tool's" {
  expect lines(Tool { ..rm, command: ["rm", "--"] }, Job { operands: paths(["a"]) })
    == ["rm -- -- a"]
}

test "an option can escape the operands that need it, or introduce all of them" {
  expect lines(tar, literals(["a", "-b"])) == ["tar a --add-file=-b"]
  expect lines(ffmpeg, literals(["a", "-b"]), Limit.bytes(17)) == ["ffmpeg -i a", "ffmpeg -i -b"]
}

test "a file named - isn't taken for standard input, which a literal can ask for" {
  job = Job { operands: [Operand.path("-"), Operand.literal("-")] }
  expect lines(plain, job) == ["cc ./- -"]
  expect lines(rm, job) == ["rm -- ./- -"]
  expect lines(ffmpeg, job) == ["ffmpeg -i ./- -i -"]
  expect lines(Tool { ..rm, path_prefix: none }, job) fails :unsafe_operand(0)
  expect lines(Tool { ..rm, dash_is_stream: false }, job) == ["rm -- - -"]
  expect lines(Tool { ..plain, dash_is_stream: false }, job) fails :unsafe_operand(1)
}

test "a tool can have other option prefixes, and an absolute path is never made relative" {
  tool = Tool { ..plain, option_prefixes: ["+", "/"] }
  expect lines(tool, Job { operands: paths(["+1", "-a"]) }) == ["cc ./+1 -a"]
  expect lines(tool, Job { operands: paths(["/Users/a.c"]) }) fails :unsafe_operand(0)
}

test "a path prefix that looks like an option doesn't help" {
  tool = Tool { ..plain, option_prefixes: ["-", "."] }
  expect lines(tool, Job { operands: paths(["-a"]) }) fails :unsafe_operand(0)
}

test "an empty operand is passed, unless it would let a switch swallow the next one" {
  expect lines(plain, literals(["", "a"])) == ["cc  a"]
  joined = Tool { ..plain, operands: :introduced_by("-i", :joined) }
  expect lines(joined, literals(["", "a"])) fails :unsafe_operand(0)
}

test "an operand with a NUL is refused" {
  job = Job { operands: paths(["a\0b"]) }
  expect lines(each(plain, rm, tar, ffmpeg), job) fails :unsafe_operand(0)
}

test "a description that can't be right is refused" {
  job = literals(["a"])
  expect lines(Tool { command: [] }, job) fails :bad_tool("", :no_program)
  expect lines(Tool { command: [""] }, job) fails :bad_tool("", :no_program)
  expect lines(Tool { command: ["a\0"] }, job) fails :bad_tool("a\0", :would_be_misread)

  style: OperandStyle = each(:after_marker("end"), :escaped_by("end", :equals))
  expect lines(Tool { ..plain, operands: style }, job) fails :bad_tool("end", :no_option_prefix)
}

test "fixed operands are in every invocation, and count against the limit" {
  job = Job {
    leading: [Operand.literal("-w")],
    operands: paths(["a", "b"]),
    trailing: [Operand.path("-d")],
  }

  expect lines(rm, job, Limit.bytes(16)) == ["rm -- -w a b -d"]
  expect lines(rm, job, Limit.bytes(15)) == ["rm -- -w a -d", "rm -- -w b -d"]
}

test "fixed operands are protected too" {
  job = Job { operands: paths(["a"]), trailing: [Operand.path("-d")] }
  expect lines(plain, job) == ["cc a ./-d"]
  expect lines(tar, job) == ["tar a --add-file=-d"]
  expect lines(plain, Job { ..job, leading: [Operand.literal("-w")] }) fails :unsafe_fixed_operand(
    "-w"
  )

  late_marker = Tool { ..rm, options: [Option { name: "-n", scope: :next_operand }] }
  expect lines(late_marker, job) == ["rm a ./-d"]
  expect lines(Tool { ..late_marker, path_prefix: none }, job) fails :unsafe_fixed_operand("-d")
}

test "a trailing operand follows the last options, and isn't introduced" {
  tool = Tool { ..ffmpeg, options: [Option { name: "-c", takes: :text, scope: :after_operands }] }
  job = Job {
    settings: [Setting.text("-c", "copy")],
    operands: paths(["a"]),
    trailing: [Operand.path("-out")],
  }

  expect lines(tool, job) == ["ffmpeg -i a -c copy ./-out"]
}

test "nothing is taken for an argument file, even after the marker or as a value" {
  argument_files = FileSupport { syntax: :gnu }
  job = Job { operands: paths(["@a", "b@"]) }
  expect lines(plain, job) == ["cc @a b@"]
  expect lines(Tool { ..plain, argument_files }, job) == ["cc ./@a b@"]
  expect lines(Tool { ..rm, argument_files }, job) == ["rm -- ./@a b@"]
  expect lines(Tool { ..ffmpeg, argument_files }, job) == ["ffmpeg -i ./@a -i b@"]
  expect lines(Tool { ..tar, argument_files }, job) == ["tar --add-file=@a b@"]
  expect lines(Tool { ..rm, argument_files }, literals(["@a"])) fails :unsafe_operand(0)

  cc = Tool { ..plain, argument_files, options: [Option { name: "-o", takes: :text }] }
  output = Job { ..job, settings: [Setting.text("-o", "@out")] }
  expect lines(cc, output) fails :bad_setting(none, "-o", :would_be_misread)
}

test "argument files need a prefix that no switch begins with" {
  job = literals(["a"])
  unprefixed = FileSupport { syntax: :gnu, prefix: "" }
  expect lines(Tool { ..plain, argument_files: unprefixed }, job) fails :bad_tool(
    "",
    :would_be_misread,
  )
  dashed = FileSupport { syntax: :gnu, prefix: "-" }
  expect lines(Tool { ..rm, argument_files: dashed }, job) fails :bad_tool("--", :would_be_misread)
}

test "a tool that has a switch named - can't be passed that operand" {
  env = Tool { command: ["env"], options: [Option { name: "-" }] }
  expect lines(env, literals(["-"])) fails :bad_tool("-", :used_twice)
  expect lines(Tool { ..env, dash_is_stream: false }, literals(["-"])) fails :unsafe_operand(0)
}

test "an operand that's joined to its option can't spell another switch" {
  options = [
    Option { name: "-inline" },
    Option { name: "-isystem", takes: :text, spelling: :joined },
  ]
  tool = Tool { ..plain, options, operands: :introduced_by("-i", :joined) }
  name = each("nline", "system/a")
  expect lines(tool, literals([name])) fails :unsafe_operand(0)
  expect lines(tool, Job { operands: paths([name]) }) == ["cc -i./{name}"]
}

test "the path prefix never turns an empty or a rooted path into another" {
  tool = Tool { ..plain, option_prefixes: ["-", `\`] }
  expect lines(tool, Job { operands: paths([`\a`]) }) fails :unsafe_operand(0)
  joined = Tool { ..plain, operands: :introduced_by("-i", :joined) }
  expect lines(joined, Job { operands: paths([""]) }) fails :unsafe_operand(0)
}
