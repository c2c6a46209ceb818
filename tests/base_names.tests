// A tool that takes the last part of an operand for an argument file.

import arglist { FileSupport, Job, Limit, Operand, OperandStyle, Tool }
import ./fixtures { a, b, gcc }
import ./helpers { lines, outcome, paths }

const wary_gcc = Tool {
  ..gcc,
  argument_files: FileSupport { syntax: :gnu, expands_base_names: true },
}

const limit = Limit.bytes(100)

test "an operand whose last part begins like an argument file is refused" {
  name = each("@at.c", "sub/@at.c", "/src/@at.c", `sub\@at.c`)
  operand = each(Operand.path(name), Operand.literal(name))
  expect lines(
    wary_gcc,
    Job { operands: [Operand.path("a.c"), operand] },
    limit,
  ) fails :unsafe_operand(1)
}

test "so is a fixed one" {
  job = Job { operands: paths(["a.c"]) }
  fixed = paths(["sub/@at.c"])
  framed = each(Job { ..job, leading: fixed }, Job { ..job, trailing: fixed })
  expect lines(wary_gcc, framed, limit) fails :unsafe_fixed_operand("sub/@at.c")
}

test "a backslash doesn't hide such a name, since on Linux it's part of it" {
  name = each(`@a\b.c`, `sub/@a\b.c`)
  expect lines(wary_gcc, Job { operands: paths([name]) }, limit) fails :unsafe_operand(0)
}

test "the prefix is harmless elsewhere in a name" {
  expect lines(wary_gcc, Job { operands: paths(["@d/ok.c", "a@b.c"]) }, limit)
    == ["gcc ./@d/ok.c a@b.c"]
  expect lines(wary_gcc, Job { operands: paths([`sub\@d\ok.c`]) }, limit) == [`gcc sub\@d\ok.c`]
}

test "a tool that doesn't expand base names is still passed them" {
  expect lines(gcc, Job { operands: paths(["@at.c"]) }, limit) == ["gcc ./@at.c"]
}

const plus_reader = Tool {
  command: ["t"],
  argument_files: FileSupport { syntax: :lines, prefix: "+", expands_base_names: true },
}

test "only the tool's own prefix makes a base name or a stem unsafe" {
  small = Limit.bytes(20)
  job = Job { operands: paths([a, "d/@x", b]), file_stem: "s" }
  [invocation] = arglist.plan(plus_reader, job, small) else panic("it was split")
  expect invocation.arguments == ["t", "+s.1.args"]
  expect invocation.files.map(file => file.contents) == ["{a}\nd/@x\n{b}\n"]

  expect lines(
    plus_reader,
    Job { ..job, operands: paths([a, "d/+x", b]) },
    small,
  ) fails :unsafe_operand(1)
  expect outcome(plus_reader, Job { ..job, file_stem: "+s" }, small)
    == "the tool would misread the names of the argument files or lists"
}

test "a refusal says which operand the tool would misread, or a file couldn't hold" {
  expect outcome(plus_reader, Job { operands: paths([a]), trailing: paths(["d/+x"]) }, limit)
    == "the tool would misread the fixed operand 'd/+x'"

  job = Job { operands: paths([a, "x\ny"]), is_indivisible: true, file_stem: "s" }
  expect outcome(plus_reader, job, Limit.bytes(20))
    == "the job is indivisible, but operand 1 can't be written in an argument file"
}

// Every name of up to four of the characters that matter.
fn short_names() -> List<Text> {
  var names: List<Text> = [""]
  for _ in 0..4 {
    names = [""] + names.flat_map(name => ["a", "@", "/", `\`].map(last => name + last))
  }

  names
}

test "a name is refused just if Linux or Windows would begin its base name with the prefix" {
  style: OperandStyle =
    each(:plain, :after_marker("--"), :escaped_by("--add", :equals), :introduced_by("-i", :joined))
  prefix = each("@", "a@")
  files = FileSupport { syntax: :gnu, prefix }
  trusting = Tool {
    command: ["t"],
    operands: style,
    always_prefixes_paths: each(false, true),
    argument_files: files,
  }

  wary = Tool { ..trusting, argument_files: FileSupport { ..files, expands_base_names: true } }
  for name in short_names() {
    is_unsafe = [name, name.replace(`\`, "/")].any(path => {
      path.split('/').last() is some(base) and base.starts_with(prefix)
    })

    for operand in [Operand.path(name), Operand.literal(name)] {
      alone = Job { operands: [operand] }
      fixed = Job { operands: paths(["b"]), trailing: [operand] }
      if is_unsafe {
        expect lines(wary, alone) fails :unsafe_operand(0)
        expect lines(wary, fixed) fails :unsafe_fixed_operand(text) and text == name
      } else {
        for job in [alone, fixed] { expect outcome(wary, job) == outcome(trusting, job) }
      }
    }
  }
}
