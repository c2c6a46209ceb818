// A tool that takes the last part of an operand for an argument file.

import arglist { FileSupport, Job, Limit, Operand, Tool }
import ./helpers { lines, paths }

const gcc = Tool {
  command: ["gcc"],
  argument_files: FileSupport { syntax: :gnu, expands_base_names: true },
}

const limit = Limit.bytes(100)

test "an operand whose last part begins like an argument file is refused" {
  name = each("@at.c", "sub/@at.c", "/src/@at.c", `sub\@at.c`)
  operand = each(Operand.path(name), Operand.literal(name))
  expect lines(gcc, Job { operands: [Operand.path("a.c"), operand] }, limit) fails :unsafe_operand(
    1
  )
}

test "so is a fixed one" {
  job = Job { operands: paths(["a.c"]) }
  fixed = paths(["sub/@at.c"])
  framed = each(Job { ..job, leading: fixed }, Job { ..job, trailing: fixed })
  expect lines(gcc, framed, limit) fails :unsafe_fixed_operand("sub/@at.c")
}

test "a backslash doesn't hide such a name, since on Linux it's part of it" {
  name = each(`@a\b.c`, `sub/@a\b.c`)
  expect lines(gcc, Job { operands: paths([name]) }, limit) fails :unsafe_operand(0)
}

test "the prefix is harmless elsewhere in a name" {
  expect lines(gcc, Job { operands: paths(["@d/ok.c", "a@b.c"]) }, limit) == ["gcc ./@d/ok.c a@b.c"]
  expect lines(gcc, Job { operands: paths([`sub\@d\ok.c`]) }, limit) == [`gcc sub\@d\ok.c`]
}

test "a tool that doesn't expand base names is still passed them" {
  tool = Tool { ..gcc, argument_files: FileSupport { syntax: :gnu } }
  expect lines(tool, Job { operands: paths(["@at.c"]) }, limit) == ["gcc ./@at.c"]
}
