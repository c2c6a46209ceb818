// A tool that asks for the path prefix always.

import arglist { FileSupport, Job, Limit, Operand, Option, Setting, Tool }
import ./fixtures { a, b, sort }
import ./helpers { lines, outcome, paths }

const git_rm = Tool {
  command: ["git", "rm"],
  operands: :after_marker("--"),
  always_prefixes_paths: true,
}

const awk = Tool { command: ["awk", `{print}`], always_prefixes_paths: true }
const removal = Job { operands: paths([":a.txt", "-f", "./b", "/c"]) + [Operand.literal(":d")] }

test "every relative path gets the prefix, which counts toward the limit" {
  expect lines(git_rm, removal, Limit.bytes(34)) == ["git rm -- ./:a.txt ./-f ./b /c :d"]
  expect lines(git_rm, removal, Limit.bytes(33))
    == ["git rm -- ./:a.txt ./-f ./b /c", "git rm -- :d"]
}

test "a tool that doesn't ask for that gets its paths unchanged" {
  tool = Tool { ..git_rm, always_prefixes_paths: false }
  expect lines(tool, removal, Limit.bytes(100)) == ["git rm -- :a.txt -f ./b /c :d"]
}

test "a tool that asks for it has to have a prefix" {
  tool = Tool { ..git_rm, path_prefix: each(none, "") }
  expect lines(tool, removal, Limit.bytes(100)) fails :bad_tool("", :no_path_prefix)
}

test "fixed operands get the prefix too" {
  job = Job { operands: paths(["n=1.txt"]), trailing: paths(["end"]) }
  expect lines(awk, job, Limit.bytes(100)) == [`awk {print} ./n=1.txt ./end`]
  expect lines(awk, Job { ..job, leading: paths(["a"]) }) == [`awk {print} ./a ./n=1.txt ./end`]
}

test "only an empty path, a rooted one or one that has the prefix goes without" {
  job = Job { operands: paths(["", `\a`, ".", "../a", ".a", "-", `.\a`, "./a"]) }
  tool = Tool { ..awk, command: ["t"] }
  expect lines(tool, job) == [`t  \a ./. ./../a ./.a ./- ./.\a ./a`]
  expect lines(Tool { ..tool, path_prefix: `.\` }, job) == [`t  \a .\. .\../a .\.a .\- .\a .\./a`]
}

test "a path that would be misread with the prefix is refused, and never passed without" {
  tool = Tool { ..awk, option_prefixes: ["-", "."] }
  expect lines(tool, Job { operands: paths(["/a", "b"]) }) fails :unsafe_operand(1)
}

test "paths have the prefix in lists and in argument files" {
  job = Job { operands: paths([a, b]), file_stem: "s" }
  tool = Tool { ..sort, always_prefixes_paths: true }
  [listed] = arglist.plan(tool, job, Limit.bytes(40)) else panic("it was split")
  expect listed.arguments == ["sort", "--files0-from=s.1.list"]
  expect listed.files.map(file => file.contents) == ["./{a}\0./{b}\0"]

  cc = Tool { ..awk, command: ["cc"], argument_files: FileSupport { syntax: :lines } }
  [filed] = arglist.plan(cc, job, Limit.bytes(40)) else panic("it was split")
  expect filed.arguments == ["cc", "@s.1.args"]
  expect filed.files.map(file => file.contents) == ["./{a}\n./{b}\n"]
}

test "a path has the prefix in place of a late marker, which a literal still needs" {
  sticky = Option { name: "-x", takes: :text, scope: :sticky(["-x", "none"]) }
  tool = Tool { ..git_rm, command: ["t"], options: [sticky] }
  as_c = Setting.text("-x", "c")
  job = Job {
    operands: [Operand.path("-a", [as_c]), Operand.literal("-b", [as_c]), Operand.path("d")],
  }

  expect lines(tool, job, Limit.bytes(100)) == ["t -x c ./-a -- -b", "t ./d"]
  expect outcome(tool, Job { ..job, is_indivisible: true }, Limit.bytes(100))
    == "the job is indivisible, but operand 2 needs a switch after the marker that ends the options"
}
