// Fixed operands that have settings of their own.

import arglist { FileSupport, Job, Limit, ListSupport, Operand, Option, Setting, Span, Tool }
import ./fixtures { a, b, gcc }
import ./helpers { lines, paths }

const ffmpeg = Tool {
  command: ["ffmpeg"],
  options: [
    Option { name: "-y" },
    Option { name: "-f", takes: :text, scope: :next_operand },
    Option { name: "-ar", takes: :integer(8000, 192_000), scope: :next_operand },
  ],
  operands: :introduced_by("-i", :separate),
}

// It has an option of every scope.
const cc = Tool {
  command: ["cc"],
  options: [
    Option { name: "-g" },
    Option { name: "-n", scope: :next_operand },
    Option { name: "-x", takes: :text, scope: :sticky(["-x", "none"]) },
    Option { name: "-e", takes: :list, spelling: :joined, scope: :sticky(["-E"]) },
    Option { name: "-w", scope: :bracketed(["-W"]) },
    Option { name: "-C", takes: :text, scope: :one_way },
    Option { name: "-k", takes: :list, spelling: :joined, scope: :one_way },
    Option { name: "-l", takes: :list, spelling: :joined, scope: :after_operands },
  ],
}

const as_c = Setting.text("-x", "c")
const n = Setting.on("-n")
const w = Setting.on("-w")
const in_p = Setting.text("-C", "/p")
const in_q = Setting.text("-C", "/q")

const with_start = Job {
  settings: [Setting.on("-c"), Setting.text("-x", "c++")],
  leading: [Operand.path("start.inc", [as_c])],
  operands: paths([a, b]),
}

// The leading operand h and the operand a, with these settings.
fn led(take of_h: List<Setting>, take of_a: List<Setting>) -> Job {
  Job { leading: [Operand.path("h", of_h)], operands: [Operand.path("a", of_a)] }
}

test "a leading operand has its setting in every invocation, which counts toward the limit" {
  expect lines(gcc, with_start, Limit.bytes(71)) == ["gcc -c -x c start.inc -x c++ {a} {b}"]
  expect lines(gcc, with_start, Limit.bytes(70))
    == ["gcc -c -x c start.inc -x c++ {a}", "gcc -c -x c start.inc -x c++ {b}"]
}

test "a leading operand's switches go in its argument file" {
  [invocation] = arglist.plan(gcc, Job { ..with_start, file_stem: "s" }, Limit.bytes(20))
    else panic("it was split")
  expect invocation.arguments == ["gcc", "@s.1.args"]
  expect invocation.files.map(file => (file.contents, file.operands))
    == [("-c\n-x\nc\nstart.inc\n-x\nc++\n{a}\n{b}\n", Span { from: 0, to: 2 })]
}

test "the first operand of each invocation only gets the leading one's settings if it wants them" {
  job = Job { ..led([n, w, as_c], []), operands: [Operand.path("a"), Operand.path("b", [as_c])] }
  expect lines(cc, job, Limit.bytes(30)) == ["cc -x c -w -n h -x none -W a", "cc -x c -w -n h -W b"]

  one = Setting.list("-e", ["1"])
  two = Setting.list("-e", ["1", "2"])
  expect lines(cc, led([one], [two])) == ["cc -e1 h -e2 a"]
  expect lines(cc, led([two], [one])) == ["cc -e1 -e2 h -E -e1 a"]
}

test "each leading operand has its own settings, and none of the job's" {
  leading = [Operand.path("h", [as_c, n]), Operand.path("i", [as_c]), Operand.path("j")]
  job = Job { settings: [Setting.on("-g"), w], leading, operands: paths(["a"]) }
  expect lines(cc, job) == ["cc -g -x c -n h i -x none j -w a -W"]
}

test "a leading operand's setting is refused if it can't be undone for a later operand" {
  expect lines(cc, led([in_p], [in_q])) == ["cc -C /p h -C /q a"]
  expect lines(cc, led([in_p], [])) fails :bad_fixed_setting("h", "-C", :stays_on)

  job = Job { ..led([in_p], []), settings: [in_p] }
  expect lines(cc, job) == ["cc -C /p h a"]
  expect lines(cc, Job {
    ..job,
    operands: job.operands + [Operand.path("b", [Setting.off("-C")])],
  }) fails :bad_fixed_setting("h", "-C", :stays_on)

  expect lines(cc, Job { ..job, leading: job.leading + paths(["i"]) }) fails :bad_fixed_setting(
    "h",
    "-C",
    :stays_on,
  )

  one = Setting.list("-k", ["1"])
  two = Setting.list("-k", ["1", "2"])
  expect lines(cc, led([one], [two])) == ["cc -k1 h -k2 a"]
  expect lines(cc, led([two], [one])) fails :bad_fixed_setting("h", "-k", :stays_on)
}

test "a fixed operand can't set an option for a whole invocation, even to turn it off" {
  setting = each(Setting.on("-g"), Setting.off("-g"), Setting.list("-l", ["m"]))
  expect lines(cc, led([setting], [])) fails :bad_fixed_setting("h", option, :whole_invocation)
    and option == setting.option
}

test "a fixed operand's settings are checked like any operand's, even if there's no work" {
  job = Job { ..led([Setting.on("-x")], []), operands: [] }
  expect lines(cc, job) fails :bad_fixed_setting("h", "-x", :wrong_type)
  expect lines(cc, led([Setting.text("-x", "\0")], [])) fails :bad_fixed_setting(
    "h",
    "-x",
    :would_be_misread,
  )
}

const raw = Setting.text("-f", "s16le")
const wav = Setting.text("-f", "wav")
const low_rate = Setting.integer("-ar", 8000)

fn conversion(take of_out: List<Setting>) -> Job {
  Job {
    settings: [Setting.on("-y")],
    operands: [Operand.path("a.raw", [low_rate, raw])],
    trailing: [Operand.path("out", of_out)],
  }
}

// The operand a and the trailing operand z, with these settings.
fn trailed(take of_a: List<Setting>, take of_z: List<Setting>) -> Job {
  Job { operands: [Operand.path("a", of_a)], trailing: [Operand.path("z", of_z)] }
}

test "a trailing operand's switch is just before it, and counts toward the limit" {
  expect lines(ffmpeg, conversion([wav]), Limit.bytes(48))
    == ["ffmpeg -y -f s16le -ar 8000 -i a.raw -f wav out"]
  expect lines(ffmpeg, conversion([wav]), Limit.bytes(47)) fails :too_long(0)

  job = Job { operands: paths(["a.o"]), trailing: [Operand.path("end.inc", [as_c])] }
  expect lines(gcc, job, Limit.bytes(each(100, 21))) == ["gcc a.o -x c end.inc"]
  expect lines(gcc, job, Limit.bytes(20)) fails :too_long(0)
}

test "each trailing operand has its own settings, and none of the job's" {
  job = Job {
    settings: [raw],
    operands: paths(["a.raw", "b.raw"]),
    trailing: [Operand.path("one", [low_rate]), Operand.path("two")],
  }

  expect lines(ffmpeg, job, Limit.bytes(100))
    == ["ffmpeg -f s16le -i a.raw -f s16le -i b.raw -ar 8000 one two"]

  trailing = [Operand.path("y", [n, as_c]), Operand.path("z", [w])]
  expect lines(cc, Job { operands: paths(["a"]), trailing }) == ["cc a -x c -n y -x none -w z -W"]
}

test "a trailing operand's bad setting is refused with its text and the option" {
  expect lines(ffmpeg, conversion([Setting.integer("-ar", 5)])) fails :bad_fixed_setting(
    "out",
    "-ar",
    :not_allowed,
  )
  expect lines(ffmpeg, conversion([Setting.on("-y")])) fails :bad_fixed_setting(
    "out",
    "-y",
    :whole_invocation,
  )
  expect lines(ffmpeg, conversion([Setting.on("-q")])) fails :bad_fixed_setting(
    "out",
    "-q",
    :unknown_option,
  )
  expect lines(ffmpeg, conversion([wav, raw])) fails :bad_fixed_setting("out", "-f", :given_twice)
}

test "a trailing operand only gets the switches that the last operand leaves it needing" {
  job = Job { ..trailed([], [as_c]), operands: [Operand.path("a", [as_c]), Operand.path("b", [w])] }
  expect lines(cc, job, Limit.bytes(20)) == ["cc -x c a z", "cc -w b -W -x c z"]
  expect lines(cc, trailed([Setting.text("-x", "ada")], [as_c])) == ["cc -x ada a -x c z"]
  expect lines(cc, trailed([w], [w])) == ["cc -w a z -W"]
}

test "a trailing operand's switches follow the last options, which no bracketed one is on for" {
  job = Job { ..trailed([w], [n, w, as_c]), settings: [Setting.list("-l", ["m"])] }
  expect lines(cc, job) == ["cc -w a -W -lm -x c -w -n z -W"]
}

test "a setting with no reset can come before a trailing operand that replaces it or adds to it" {
  expect lines(cc, trailed([in_p], [in_q])) == ["cc -C /p a -C /q z"]

  one = Setting.list("-k", ["1"])
  two = Setting.list("-k", ["1", "2"])
  expect lines(cc, trailed([one], [two])) == ["cc -k1 a -k2 z"]
  expect lines(cc, trailed([two], [one])) fails :stays_on(0, "-k")

  job = Job { ..trailed([], []), trailing: [Operand.path("y", [in_p]), Operand.path("z")] }
  expect lines(cc, job) fails :bad_fixed_setting("y", "-C", :stays_on)
}

test "no trailing operand's switch or reset follows the marker" {
  options = cc.options.filter(option => option.name is not "-w" | "-l")
  tool = Tool { ..cc, options, operands: :after_marker("--") }
  job = Job { ..trailed([], [as_c]), operands: [Operand.literal("-a", [as_c])] }
  expect lines(tool, job) == ["cc -x c -- -a z"]
  expect lines(tool, Job { ..job, operands: [Operand.path("-a")] }) == ["cc ./-a -x c z"]
  expect lines(tool, Job { ..job, operands: [Operand.literal("-a")] }) fails :bad_fixed_setting(
    "z",
    "-x",
    :follows_marker,
  )
  expect lines(tool, Job {
    ..job,
    trailing: job.trailing + paths(["last"]),
  }) fails :bad_fixed_setting("z", "-x", :stays_on)

  trailing = job.trailing + [Operand.path("last", [as_c, n])]
  expect lines(tool, Job { ..job, trailing }) fails :bad_fixed_setting(
    "last",
    "-n",
    :follows_marker,
  )
}

test "a trailing operand's switches go in its argument file, which keeps room for them" {
  tool = Tool { ..cc, argument_files: FileSupport { syntax: :gnu, max_bytes: 54 } }
  job = Job { operands: paths([a, b]), trailing: [Operand.path("z", [as_c, w])], file_stem: "s" }
  [invocation] = arglist.plan(tool, job, Limit.bytes(30)) else panic("it was split")
  expect invocation.files.map(file => file.contents) == ["{a}\n", "{b}\n-x\nc\n-w\nz\n-W\n"]
}

test "fixed operands and their switches stay out of lists" {
  tool = Tool {
    command: ["t"],
    options: [Option { name: "-n", scope: :next_operand }],
    operand_lists: ListSupport { name: "-L", ending: :nul, kind: :positional },
  }

  job = Job {
    leading: [Operand.path("h", [n])],
    operands: paths([a, b]),
    trailing: [Operand.path("out", [n])],
    file_stem: "s",
  }

  [invocation] = arglist.plan(tool, job, Limit.bytes(30)) else panic("it was split")
  expect invocation.arguments.join(" ") == "t -n h -L s.1.list -n out"
  expect invocation.files.map(file => (file.contents, file.operands))
    == [("{a}\0{b}\0", Span { from: 0, to: 2 })]
}
