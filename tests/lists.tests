import arglist { FileSupport, Job, Limit, ListSupport, Operand, Option, Setting, Tool }
import ./fixtures { a, b, c, d, files0_from, files_from, sort, tar, tar_without_companions }
import ./helpers { lines, paths }

const short = Job { operands: paths(["x"]) }

fn with_option(tool: Tool, option: Option) -> Tool {
  Tool { ..tool, options: tool.options + [option] }
}

fn with_lists(tool: Tool, support: ListSupport) -> Tool { Tool { ..tool, operand_lists: support } }

test "describing lists changes nothing for a job that fits" {
  expect lines(sort, short) == ["sort -- x"]
  expect lines(tar, short) == ["tar x"]
}

test "a sole list rules out options between operands, and positional lists rule out a marker" {
  between = Option { name: "-x", scope: each(:sticky(["-X"]), :one_way, :next_operand) }
  expect lines(with_option(sort, between), short) fails :bad_tool("-x", :splits_sole_list)

  positional = with_lists(sort, ListSupport { ..files0_from, kind: :positional })
  expect lines(positional, short) fails :bad_tool("--files0-from", :list_follows_marker)
}

test "a list's switches can't mean anything else" {
  name = each("-T", "--null")
  expect lines(with_option(tar, Option { name }), short) fails :bad_tool(word, :used_twice)
    and word == name

  sticky = Option { name: "-x", scope: :sticky([name]) }
  expect lines(with_option(tar, sticky), short) fails :bad_tool(reset, :used_twice)
    and reset == name
}

test "a list's switch and its companions are checked as any switch is" {
  tool = Tool { ..tar, option_prefixes: ["-", "@"], argument_files: FileSupport { syntax: :gnu } }
  (switch, problem) = each(
    ("T", arglist.ToolProblem.no_option_prefix),
    ("-", arglist.ToolProblem.used_twice),
    ("--add-file", arglist.ToolProblem.used_twice),
    ("-L\0", arglist.ToolProblem.would_be_misread),
    ("@L", arglist.ToolProblem.would_be_misread),
  )
  support = each(
    ListSupport { ..files_from, name: switch },
    ListSupport { ..files_from, companions: [switch] },
  )
  expect lines(with_lists(tool, support), short) fails refusal
    and refusal == :bad_tool(switch, problem)
}

test "a reset can't be taken for a list's switch with a path" {
  tool = with_option(tar, Option { name: "-x", scope: :sticky(["-Tx"]) })
  expect lines(tool, short) == ["tar x"]

  joined = with_lists(tool, ListSupport { ..files_from, spelling: :joined })
  expect lines(joined, short) fails :bad_tool("-Tx", :used_twice)
}

test "a joined value can't spell a list's switch or a companion" {
  support = ListSupport { ..files_from, name: "-WT", spelling: :joined, companions: ["-W0"] }
  tool =
    with_lists(with_option(tar, Option { name: "-W", takes: :text, spelling: :joined }), support)
  job = Job { operands: [Operand.path("x", [Setting.text("-W", each("T", "Tx", "0"))])] }
  expect lines(tool, job) fails :bad_setting(0, "-W", :would_be_misread)
  expect lines(tool, Job { ..short, settings: [Setting.text("-W", "00")] }) == ["tar -W00 x"]
}

// Each invocation's range and arguments, followed by the range, path and contents of its files.
fn outline(tool: Tool, job: Job, max_length: Int) -> List<Text> {
  arglist.plan(tool, Job { ..job, file_stem: job.file_stem else "s" }, Limit.bytes(max_length))
    .flat_map(one => {
      ["{one.operands.from}..{one.operands.to} {one.arguments.join(" ")}"] + one.files.map(
        file => "{file.operands.from}..{file.operands.to} {file.path}: {file.contents}"
      )
    })
}

fn archive(take operands: List<Operand>) -> Job {
  Job { settings: [Setting.on("-c"), Setting.text("-f", "o.tar")], operands }
}

fn under(folder: Str, names: [Str]) -> List<Operand> {
  names.map(name => Operand.path(name, [Setting.text("-C", folder)]))
}

const two_folders = archive(under("/p", [a, "-v"]) + under("/q", [b, c]))

test "a positional list ends where a switch has to be written" {
  expect outline(tar, Job { ..two_folders, is_indivisible: each(false, true) }, 59) == [
    "0..4 tar -c -f o.tar -C /p --null -T s.1.list -C /q -T s.2.list",
    "0..2 s.1.list: {a}\0-v\0",
    "2..4 s.2.list: {b}\0{c}\0",
  ]
}

test "lists are only used where they cover more than a command line" {
  expect outline(tar, two_folders, 58) == [
    "0..2 tar -c -f o.tar -C /p {a} --add-file=-v",
    "2..4 tar -c -f o.tar -C /q --null -T s.1.list",
    "2..4 s.1.list: {b}\0{c}\0",
  ]
  expect outline(tar, Job { ..two_folders, is_indivisible: true }, 58) fails :needs_split(
    2,
    :length,
  )
}

test "a positional list holds even an operand that's shorter than its name" {
  tool = tar_without_companions
  job = Job { operands: under("/p", [a, b]) + under("/q", ["x"]) }
  expect outline(tool, job, 40) == [
    "0..3 tar -C /p -T s.1.list -C /q -T s.2.list",
    "0..2 s.1.list: {a}\0{b}\0",
    "2..3 s.2.list: x\0",
  ]
  expect outline(tool, job, 39)
    == ["0..2 tar -C /p -T s.1.list", "0..2 s.1.list: {a}\0{b}\0", "2..3 tar -C /q x"]
  expect outline(tool, Job { ..job, is_indivisible: true }, 39) fails :needs_split(2, :length)
}

test "lists take the job's leave" {
  expect lines(
    tar,
    Job { ..two_folders, is_indivisible: true },
    Limit.bytes(59),
  ) fails :needs_split(2, :length)
}

const lines_from = ListSupport {
  name: "-T",
  ending: :line_feed,
  special_beginnings: ["-"],
  kind: :positional,
}

test "an operand that no list can hold keeps its place on the command line" {
  expect outline(with_lists(tar, lines_from), archive(paths([a, b, "-v", "x ", c, d])), 60) == [
    "0..6 tar -c -f o.tar -T s.1.list --add-file=-v x  -T s.2.list",
    "0..2 s.1.list: {a}\n{b}\n",
    "4..6 s.2.list: {c}\n{d}\n",
  ]
}

test "so do fixed operands, and those with a next-operand setting" {
  tool = Tool {
    command: ["t"],
    options: [
      Option { name: "-n", scope: :next_operand },
      Option { name: "-w", scope: :bracketed(["-W"]) },
    ],
    operand_lists: ListSupport { name: "-L", ending: :nul, kind: :positional },
  }

  operands = paths([a, "-f"]) + [Operand.path("x", [Setting.on("-n")]), Operand.path(b)]
  job = Job { settings: [Setting.on("-w")], operands, trailing: [Operand.path("out")] }
  expect outline(tool, job, 45) == [
    "0..4 t -w -L s.1.list -n x -L s.2.list -W out",
    "0..2 s.1.list: {a}\0./-f\0",
    "3..4 s.2.list: {b}\0",
  ]
}

// Whether a list of that kind gets `text`, when it comes after operands that need one.
fn is_listed(support: ListSupport, text: Str, dash_is_stream: Bool = true) -> Bool {
  tool = Tool { ..with_lists(tar, support), dash_is_stream }
  job = Job {
    operands: paths([a, b]) + [Operand.literal(text)],
    is_indivisible: true,
    file_stem: "s",
  }

  arglist.plan(tool, job, Limit.bytes(40))[0].files[0].operands.to == 3
}

test "no list holds an entry that's empty, special or a stream" {
  support = ListSupport {
    ..lines_from,
    ending: each(:nul, :line_feed),
    special_beginnings: ["\"", "#!"],
  }

  expect not is_listed(support, each("", "-", "\"", "#!x"))
  expect is_listed(support, each("x\"", "#", "-x", "a b", "x\u{feff}"))
  expect is_listed(support, "-", dash_is_stream: false)
}

test "only a NUL list holds a line break, or a space or tab at either end" {
  text =
    each(" x", "x ", "\tx", "x\t", "x\ny", "x\r", "\u{b}", "\u{c}", "\u{1c}", "\u{85}", "x\u{2029}")
  expect is_listed(files_from, text) and not is_listed(lines_from, text)
}

test "only a NUL list holds an entry that begins with a byte order mark" {
  support = ListSupport { name: "-L", ending: :nul, kind: :positional }
  tool = Tool { command: ["t"], options: [Option { name: "-n", scope: :next_operand }] }
  marked = "\u{feff}x"
  job = Job { operands: paths([a, b, marked, c]) }
  expect outline(with_lists(tool, support), job, 40)
    == ["0..4 t -L s.1.list", "0..4 s.1.list: {a}\0{b}\0{marked}\0{c}\0"]
  expect outline(with_lists(tool, ListSupport { ..support, ending: :line_feed }), job, 40) == [
    "0..4 t -L s.1.list {marked} -L s.2.list",
    "0..2 s.1.list: {a}\n{b}\n",
    "3..4 s.2.list: {c}\n",
  ]
}

test "an entry has no switch, however the tool's option for operands is spelled" {
  spelling = each(arglist.Spelling.all)
  tool = Tool { ..tar, operands: each(:escaped_by("-é", spelling), :introduced_by("-é", spelling)) }
  expect outline(tool, Job { operands: paths([a, "-=é", "-"]) }, 23)
    == ["0..3 tar --null -T s.1.list", "0..3 s.1.list: {a}\0-=é\0./-\0"]
}

test "an operand that's unsafe on a command line is refused, though a list could hold it" {
  job = Job { operands: paths([a, b]) + [Operand.literal("-x")] }
  expect outline(Tool { ..tar, operands: :plain }, job, 30) fails :unsafe_operand(2)
}

test "a list can hold an operand that's too long for a command line" {
  job = Job { operands: paths(["x".repeat(200_000)]), file_stem: "s" }
  expect lines(tar, job, Limit.linux(2_000_000)) == ["tar --null -T s.1.list"]
}

test "a stem is refused if a list's name would spell another switch" {
  joined = with_lists(tar, ListSupport { ..files_from, spelling: :joined })
  early = with_option(joined, Option { name: "-Ts", takes: :text, spelling: :joined })
  expect outline(early, short, 1000) fails :bad_file_stem

  late = with_option(joined, Option { name: "-Ts.2.list" })
  expect outline(late, two_folders, 59) fails :bad_file_stem
}

test "a sole list has all of the operands, and no marker is written" {
  job = Job { settings: [Setting.on("-u")], operands: paths([a, "-f", "-", b]) }
  expect outline(sort, job, 60) == ["0..4 sort -u -- {a} -f ./- {b}"]
  expect outline(sort, job, each(59, 31))
    == ["0..4 sort -u --files0-from=s.1.list", "0..4 s.1.list: {a}\0-f\0./-\0{b}\0"]
  expect outline(sort, job, 30) fails :too_long(0)
}

const stream = Operand.literal("-")

test "an operand that a sole list can't hold goes in an invocation without one" {
  job = Job { operands: paths([a, b, c]) + [stream] + paths([d, a, b]) }
  expect outline(sort, job, 40) == [
    "0..3 sort --files0-from=s.1.list",
    "0..3 s.1.list: {a}\0{b}\0{c}\0",
    "3..5 sort -- - {d}",
    "5..7 sort --files0-from=s.2.list",
    "5..7 s.2.list: {a}\0{b}\0",
  ]
  expect outline(sort, Job { ..job, is_indivisible: true }, 40) fails :needs_split(3, :sole_list)
}

test "a job with fixed operands never uses a sole list" {
  job = Job { operands: paths([a, b]) }
  expect outline(sort, Job { ..job, leading: [Operand.path("h")] }, 40)
    == ["0..1 sort -- h {a}", "1..2 sort -- h {b}"]
  expect outline(sort, Job { ..job, trailing: [Operand.path("h")] }, 40)
    == ["0..1 sort -- {a} h", "1..2 sort -- {b} h"]
}

test "a sole list stands between the options, after its companions" {
  tool = Tool {
    command: ["t"],
    options: [Option { name: "-l", scope: :after_operands }, Option { name: "-u" }],
    operand_lists: ListSupport { ..files_from, companions: ["-z", "-0"], kind: :sole },
  }

  job = Job { settings: [Setting.on("-l"), Setting.on("-u")], operands: paths([a, b]) }
  expect outline(tool, job, 40)[0] == "0..2 t -u -z -0 -T s.1.list -l"
}

fn sort_with_files(max_bytes: Int?) -> Tool {
  Tool { ..sort, argument_files: FileSupport { syntax: :lines, max_bytes } }
}

test "argument files are used unless lists cover more" {
  job = Job { operands: paths([a, b, c]) }
  expect outline(sort_with_files(none), job, 30)
    == ["0..3 sort @s.1.args", "0..3 s.1.args: --\n{a}\n{b}\n{c}\n"]
  expect outline(sort_with_files(24), job, 30)
    == ["0..3 sort --files0-from=s.1.list", "0..3 s.1.list: {a}\0{b}\0{c}\0"]
}

test "lists and argument files share one count" {
  job = Job {
    operands: paths([a, "x\ny", b]) + [stream] + paths([c, d, "x\ny", a]),
    file_stem: "s",
  }

  expect lines(sort_with_files(none), job, Limit.bytes(30))
    == ["sort --files0-from=s.1.list", "sort @s.2.args", "sort --files0-from=s.3.list"]
}

fn whole(take operands: List<Operand>) -> Job { Job { operands, is_indivisible: true } }

test "the first operand that a sole list can't hold is named, even if something else gets further" {
  tool = each(sort, sort_with_files(30))
  expect outline(tool, whole([stream] + paths([a, b, c, d, ""])), 30) fails :needs_split(
    0,
    :sole_list,
  )
  expect outline(tool, whole(paths(["x", "", a, b, c, d]) + [stream]), 30) fails :needs_split(
    1,
    :sole_list,
  )
}

test "a sole list is named even if its operand is too long for a command line" {
  tool = with_lists(sort, ListSupport { ..files0_from, ending: :line_feed })
  job = Job { operands: paths(["{a}\n{b}"]) }
  expect outline(tool, job, 40) fails :too_long(0)
  expect outline(tool, whole(job.operands), 40) fails :needs_split(0, :sole_list)
}

test "a sole list isn't blamed for a job that would be refused anyway" {
  job = whole(paths([a, b]) + [stream])
  expect outline(sort, job, 28) fails :needs_split(2, :sole_list)
  expect outline(sort, job, 27) fails :too_long(0)
  expect lines(sort, job, Limit.bytes(40)) fails :needs_split(1, :length)
  expect outline(sort, Job { ..job, leading: [Operand.path("h")] }, 40) fails :needs_split(
    1,
    :length,
  )

  apart = Operand.path("x", [Setting.on("-u")])
  expect outline(sort, whole(job.operands + [apart]), 40) fails :needs_split(3, :setting("-u"))
}

test "an indivisible job that fits some other way doesn't need its list" {
  job = whole(paths([a, b]) + [stream])
  expect outline(sort, job, 52) == ["0..3 sort -- {a} {b} -"]
  expect outline(sort_with_files(none), job, 40)[0] == "0..3 sort @s.1.args"
}
