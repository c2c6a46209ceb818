// Fixed operands that have settings of their own.

import arglist { FileSupport, Job, Limit, ListSupport, Operand, Option, Setting, Span, Tool }
import ./helpers { lines, paths }

const gcc = Tool {
  command: ["gcc"],
  options: [
    Option { name: "-c" },
    Option { name: "-x", takes: :text, scope: :sticky(["-x", "none"]) },
  ],
}

// It has an option of every scope.
const cc = Tool {
  command: ["cc"],
  options: [
    Option { name: "-g" },
    Option { name: "-n", scope: :next_operand },
    Option { name: "-x", takes: :text, scope: :sticky(["-x", "none"]) },
    Option { name: "-e", takes: :list, spelling: :joined, scope: :sticky(["-E"]) },
    Option { name: "-w", scope: :bracketed(["-W"]) },
    Option { name: "-C", takes: :text, scope: :one_way },
    Option { name: "-k", takes: :list, spelling: :joined, scope: :one_way },
    Option { name: "-l", takes: :list, spelling: :joined, scope: :after_operands },
  ],
}

const a = "a".repeat(20)
const b = "b".repeat(20)

const as_c = Setting.text("-x", "c")
const n = Setting.on("-n")
const w = Setting.on("-w")
const in_p = Setting.text("-C", "/p")
const in_q = Setting.text("-C", "/q")

const with_start = Job {
  settings: [Setting.on("-c"), Setting.text("-x", "c++")],
  leading: [Operand.path("start.inc", [as_c])],
  operands: paths([a, b]),
}

// The leading operand h and the operand a, with these settings.
fn led(take of_h: List<Setting>, take of_a: List<Setting>) -> Job {
  Job { leading: [Operand.path("h", of_h)], operands: [Operand.path("a", of_a)] }
}

test "a leading operand has its setting in every invocation, which counts toward the limit" {
  expect lines(gcc, with_start, Limit.bytes(71)) == ["gcc -c -x c start.inc -x c++ {a} {b}"]
  expect lines(gcc, with_start, Limit.bytes(70))
    == ["gcc -c -x c start.inc -x c++ {a}", "gcc -c -x c start.inc -x c++ {b}"]
}

test "a leading operand's switches go in its argument file" {
  tool = Tool { ..gcc, argument_files: FileSupport { syntax: :gnu } }
  [invocation] = arglist.plan(tool, Job { ..with_start, file_stem: "s" }, Limit.bytes(20))
    else panic("it was split")
  expect invocation.arguments == ["gcc", "@s.1.args"]
  expect invocation.files.map(file => (file.contents, file.operands))
    == [("-c\n-x\nc\nstart.inc\n-x\nc++\n{a}\n{b}\n", Span { from: 0, to: 2 })]
}

test "the first operand of each invocation only gets the leading one's settings if it wants them" {
  job = Job { ..led([n, w, as_c], []), operands: [Operand.path("a"), Operand.path("b", [as_c])] }
  expect lines(cc, job, Limit.bytes(30)) == ["cc -x c -w -n h -x none -W a", "cc -x c -w -n h -W b"]

  one = Setting.list("-e", ["1"])
  two = Setting.list("-e", ["1", "2"])
  expect lines(cc, led([one], [two])) == ["cc -e1 h -e2 a"]
  expect lines(cc, led([two], [one])) == ["cc -e1 -e2 h -E -e1 a"]
}

test "each leading operand has its own settings, and none of the job's" {
  leading = [Operand.path("h", [as_c, n]), Operand.path("i", [as_c]), Operand.path("j")]
  job = Job { settings: [Setting.on("-g"), w], leading, operands: paths(["a"]) }
  expect lines(cc, job) == ["cc -g -x c -n h i -x none j -w a -W"]
}

test "a leading operand's setting is refused if it can't be undone for a later operand" {
  expect lines(cc, led([in_p], [in_q])) == ["cc -C /p h -C /q a"]
  expect lines(cc, led([in_p], [])) fails :bad_fixed_setting("h", "-C", :stays_on)

  job = Job { ..led([in_p], []), settings: [in_p] }
  expect lines(cc, job) == ["cc -C /p h a"]
  expect lines(cc, Job {
    ..job,
    operands: job.operands + [Operand.path("b", [Setting.off("-C")])],
  }) fails :bad_fixed_setting("h", "-C", :stays_on)

  expect lines(cc, Job { ..job, leading: job.leading + paths(["i"]) }) fails :bad_fixed_setting(
    "h",
    "-C",
    :stays_on,
  )

  one = Setting.list("-k", ["1"])
  two = Setting.list("-k", ["1", "2"])
  expect lines(cc, led([one], [two])) == ["cc -k1 h -k2 a"]
  expect lines(cc, led([two], [one])) fails :bad_fixed_setting("h", "-k", :stays_on)
}

test "a fixed operand can't set an option for a whole invocation, even to turn it off" {
  setting = each(Setting.on("-g"), Setting.off("-g"), Setting.list("-l", ["m"]))
  expect lines(cc, led([setting], [])) fails :bad_fixed_setting("h", option, :whole_invocation)
    and option == setting.option
}

test "a fixed operand's settings are checked like any operand's, even if there's no work" {
  job = Job { ..led([Setting.on("-x")], []), operands: [] }
  expect lines(cc, job) fails :bad_fixed_setting("h", "-x", :wrong_type)
  expect lines(cc, led([Setting.text("-x", "\0")], [])) fails :bad_fixed_setting(
    "h",
    "-x",
    :would_be_misread,
  )
}
