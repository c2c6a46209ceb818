// An operand can't have a name that the job's stem could give a file.

import arglist { FileSupport, Job, Limit, Operand, Tool }
import ./fixtures { gcc, tar, tar_without_companions }
import ./helpers { lines, paths }

const limit = Limit.bytes(100)

fn job_for(stem: Str, names: [Str]) -> Job { Job { operands: paths(names), file_stem: stem } }

test "a long job is refused if saving its list would overwrite an operand" {
  job = job_for("s", ["a".repeat(50), "s.1.list", "b".repeat(50)])
  expect lines(tar, job, limit) fails :reserved_name("s.1.list")
}

test "such a name is refused even if no file is needed" {
  expect lines(tar, job_for("s", ["s.1.list"]), limit) fails :reserved_name("s.1.list")
  expect lines(tar, job_for("s", ["s.00.list"]), limit) fails :reserved_name("s.00.list")

  link = job_for("build/link", ["build/link.3.args"])
  expect lines(gcc, link, limit) fails :reserved_name("build/link.3.args")
}

test "a leading ./ is disregarded, and the refusal has the operand's own text" {
  expect lines(tar, job_for("s", ["./s.27.list"]), limit) fails :reserved_name("./s.27.list")
  expect lines(tar, job_for("./s", ["s.1.list"]), limit) fails :reserved_name("s.1.list")
  expect lines(tar, job_for("s", ["././s.1.list"]), limit) fails :reserved_name("././s.1.list")
}

test "literals and fixed operands are refused too" {
  job = job_for("s", ["a"])
  literal = Job { ..job, operands: [Operand.literal("s.1.list")] }
  expect lines(tar, literal, limit) fails :reserved_name("s.1.list")

  fixed = paths(["s.2.list"])
  expect lines(tar, Job { ..job, trailing: fixed }, limit) fails :reserved_name("s.2.list")
  expect lines(tar, Job { ..job, leading: fixed }, limit) fails :reserved_name("s.2.list")
}

test "the first name that clashes is given, once the operands have passed their other checks" {
  tool = tar_without_companions
  job = Job { ..job_for("s", []), trailing: paths(["s.2.list"]) }
  expect lines(tool, job, limit) fails :reserved_name("s.2.list")

  all_clash = Job { ..job, leading: paths(["s.3.list"]), operands: paths(["s.1.list"]) }
  expect lines(tool, all_clash, limit) fails :reserved_name("s.3.list")
  expect lines(tool, job_for("s", ["s.1.list", "a\0"]), limit) fails :unsafe_operand(1)

  harmless = Job { ..job, trailing: paths(["z"]), is_indivisible: each(false, true) }
  expect lines(tool, harmless, limit).is_empty()
}

test "a name that no file could have is passed" {
  others = job_for("s", ["s.1.args", "s.x.list", "s.1.list.bak", "d/s.1.list"])
  expect lines(tar, others, limit) == ["tar s.1.args s.x.list s.1.list.bak d/s.1.list"]
  expect lines(tar, Job { operands: paths(["s.1.list"]) }, limit) == ["tar s.1.list"]
  expect lines(gcc, job_for("s", ["s.1.list", "s..args"]), limit) == ["gcc s.1.list s..args"]
}

type Role = leading | ordinary | trailing

fn with_operand(job: Job, role: Role, operand: Operand) -> Job {
  match role {
    :leading => Job { ..job, leading: job.leading + [operand] }
    :ordinary => Job { ..job, operands: job.operands + [operand] }
    :trailing => Job { ..job, trailing: job.trailing + [operand] }
  }
}

type Count = Int where 1 <= it <= 12

test "whatever files a plan has, no operand can have one's name" (
  stem: Text,
  count: Count,
  role: Role,
  is_literal: Bool,
) {
  // Each operand that's too long for a command line gets a file of its own.
  small_files = Tool { ..gcc, argument_files: FileSupport { syntax: :gnu, max_bytes: 2000 } }
  long = Operand.path("a".repeat(1500))
  job = Job {
    operands: List.filled(count, [long, Operand.literal("-")]).flat_map(pair => pair),
    file_stem: each("", "./", "d/") + stem.first_bytes(20),
  }

  tool = each(tar, small_files)
  roomy = Limit.bytes(1000)
  planned = arglist.plan(tool, job, roomy) catch :bad_file_stem { return }
  files = planned.flat_map(invocation => invocation.files)
  expect files.size == count
  for file in files {
    name = "./{file.path}"
    operand = if is_literal { Operand.literal(name) } else { Operand.path(file.path) }
    expect arglist.plan(tool, with_operand(job, role, operand), roomy) fails :reserved_name(_)
  }
}

test "a name is refused just if it's the stem, digits and the extension of a file that the tool reads" {
  both = Tool { ..tar, argument_files: gcc.argument_files }
  tool = each(Tool { command: ["cc"] }, gcc, tar, both)
  stem = each("s", "./s", "././s")
  for beginning in ["s.", "./s.", "././s.", "s", "ss.", "S.", "../s.", "/s.", ".s.", "s.1."] {
    for number in ["", "0", "12", "99999999999999999999", "-1", "+1", "1x", "x1", "١"] {
      for extension in [".args", ".list", ".lists", ".LIST", "_list", ""] {
        name = "{beginning}{number}{extension}"
        is_read = (extension == ".args" and tool.argument_files is not none)
          or (extension == ".list" and tool.operand_lists is not none)
        is_reserved = beginning is "s." | "./s." | "././s."
          and number is "0" | "12" | "99999999999999999999"
          and is_read
        if is_reserved {
          expect lines(tool, job_for(stem, [name])) fails :reserved_name(text) and text == name
        } else {
          expect lines(tool, job_for(stem, [name])) == ["{tool.command.join(" ")} {name}"]
        }
      }
    }
  }
}
