// An operand can't have a name that the job's stem could give a file.

import arglist { FileSupport, Job, Limit, ListSupport, Operand, Tool }
import ./helpers { lines, paths }

const tar = Tool {
  command: ["tar", "--no-unquote"],
  operands: :escaped_by("--add-file", :equals),
  operand_lists: ListSupport {
    name: "-T",
    companions: ["--null"],
    ending: :nul,
    kind: :positional,
  },
}

const gcc = Tool { command: ["gcc"], argument_files: FileSupport { syntax: :gnu } }
const limit = Limit.bytes(100)

fn job_for(stem: Str, names: [Str]) -> Job { Job { operands: paths(names), file_stem: stem } }

test "a long job is refused if saving its list would overwrite an operand" {
  job = job_for("s", ["a".repeat(50), "s.1.list", "b".repeat(50)])
  expect lines(tar, job, limit) fails :reserved_name("s.1.list")
}

test "such a name is refused even if no file is needed" {
  expect lines(tar, job_for("s", ["s.1.list"]), limit) fails :reserved_name("s.1.list")
  expect lines(tar, job_for("s", ["s.00.list"]), limit) fails :reserved_name("s.00.list")

  link = job_for("build/link", ["build/link.3.args"])
  expect lines(gcc, link, limit) fails :reserved_name("build/link.3.args")
}

test "a leading ./ is disregarded, and the refusal has the operand's own text" {
  expect lines(tar, job_for("s", ["./s.27.list"]), limit) fails :reserved_name("./s.27.list")
  expect lines(tar, job_for("./s", ["s.1.list"]), limit) fails :reserved_name("s.1.list")
  expect lines(tar, job_for("s", ["././s.1.list"]), limit) fails :reserved_name("././s.1.list")
}

test "literals and fixed operands are refused too" {
  job = job_for("s", ["a"])
  literal = Job { ..job, operands: [Operand.literal("s.1.list")] }
  expect lines(tar, literal, limit) fails :reserved_name("s.1.list")

  fixed = paths(["s.2.list"])
  expect lines(tar, Job { ..job, trailing: fixed }, limit) fails :reserved_name("s.2.list")
  expect lines(tar, Job { ..job, leading: fixed }, limit) fails :reserved_name("s.2.list")
}

test "a name that no file could have is passed" {
  others = job_for("s", ["s.1.args", "s.x.list", "s.1.list.bak", "d/s.1.list"])
  expect lines(tar, others, limit) == ["tar --no-unquote s.1.args s.x.list s.1.list.bak d/s.1.list"]
  expect lines(tar, Job { operands: paths(["s.1.list"]) }, limit) == ["tar --no-unquote s.1.list"]
  expect lines(gcc, job_for("s", ["s.1.list", "s..args"]), limit) == ["gcc s.1.list s..args"]
}
