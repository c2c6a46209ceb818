import arglist { FileSupport, Job, ListSupport, Operand, Option, Setting, Tool }
import ./helpers { lines, paths }

const files0_from = ListSupport {
  name: "--files0-from",
  spelling: :equals,
  ending: :nul,
  kind: :sole,
}

const sort = Tool {
  command: ["sort"],
  options: [Option { name: "-u" }],
  operands: :after_marker("--"),
  operand_lists: files0_from,
}

const files_from = ListSupport {
  name: "-T",
  companions: ["--null"],
  ending: :nul,
  kind: :positional,
}

const tar = Tool {
  command: ["tar"],
  options: [
    Option { name: "-c" },
    Option { name: "-f", takes: :text },
    Option { name: "-C", takes: :text, scope: :one_way },
  ],
  operands: :escaped_by("--add-file", :equals),
  operand_lists: files_from,
}

const short = Job { operands: paths(["x"]) }

fn with_option(tool: Tool, option: Option) -> Tool {
  Tool { ..tool, options: tool.options + [option] }
}

fn with_lists(tool: Tool, support: ListSupport) -> Tool { Tool { ..tool, operand_lists: support } }

test "describing lists changes nothing for a job that fits" {
  expect lines(sort, short) == ["sort -- x"]
  expect lines(tar, short) == ["tar x"]
}

test "a sole list rules out options between operands, and positional lists rule out a marker" {
  between = Option { name: "-x", scope: each(:sticky(["-X"]), :one_way, :next_operand) }
  expect lines(with_option(sort, between), short) fails :bad_tool("-x", :splits_sole_list)

  positional = with_lists(sort, ListSupport { ..files0_from, kind: :positional })
  expect lines(positional, short) fails :bad_tool("--files0-from", :list_follows_marker)
}

test "a list's switches can't mean anything else" {
  name = each("-T", "--null")
  expect lines(with_option(tar, Option { name }), short) fails :bad_tool(word, :used_twice)
    and word == name

  sticky = Option { name: "-x", scope: :sticky([name]) }
  expect lines(with_option(tar, sticky), short) fails :bad_tool(reset, :used_twice)
    and reset == name
}

test "a list's switch and its companions are checked as any switch is" {
  tool = Tool { ..tar, option_prefixes: ["-", "@"], argument_files: FileSupport { syntax: :gnu } }
  (switch, problem) = each(
    ("T", arglist.ToolProblem.no_option_prefix),
    ("-", arglist.ToolProblem.used_twice),
    ("--add-file", arglist.ToolProblem.used_twice),
    ("-L\0", arglist.ToolProblem.would_be_misread),
    ("@L", arglist.ToolProblem.would_be_misread),
  )
  support = each(
    ListSupport { ..files_from, name: switch },
    ListSupport { ..files_from, companions: [switch] },
  )
  expect lines(with_lists(tool, support), short) fails refusal
    and refusal == :bad_tool(switch, problem)
}

test "a reset can't be taken for a list's switch with a path" {
  tool = with_option(tar, Option { name: "-x", scope: :sticky(["-Tx"]) })
  expect lines(tool, short) == ["tar x"]

  joined = with_lists(tool, ListSupport { ..files_from, spelling: :joined })
  expect lines(joined, short) fails :bad_tool("-Tx", :used_twice)
}

test "a joined value can't spell a list's switch or a companion" {
  support = ListSupport { ..files_from, name: "-WT", spelling: :joined, companions: ["-W0"] }
  tool =
    with_lists(with_option(tar, Option { name: "-W", takes: :text, spelling: :joined }), support)
  job = Job { operands: [Operand.path("x", [Setting.text("-W", each("T", "Tx", "0"))])] }
  expect lines(tool, job) fails :bad_setting(0, "-W", :would_be_misread)
  expect lines(tool, Job { ..short, settings: [Setting.text("-W", "00")] }) == ["tar -W00 x"]
}
