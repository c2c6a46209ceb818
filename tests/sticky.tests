import arglist { Job, Limit, Operand, OperandStyle, Option, Setting, Spelling, Tool }
import ./helpers { lines, paths }

const cc = Tool {
  command: ["cc"],
  options: [
    Option { name: "-n", scope: :next_operand },
    Option { name: "-x", takes: :text, scope: :sticky(["-x", "none"]) },
    Option { name: "-s", scope: :sticky(["-S"]) },
    Option { name: "-e", takes: :list, spelling: :joined, scope: :sticky(["-E"]) },
    Option { name: "-C", takes: :text, scope: :one_way },
    Option { name: "-k", takes: :list, spelling: :joined, scope: :one_way },
  ],
  operands: :after_marker("--"),
}

const c = Setting.text("-x", "c")

// Operands a, b, c and so on, with these settings.
fn job_of(settings: List<List<Setting>>) -> Job {
  Job {
    operands: List.filled_by(settings.size, at => Operand.path("abcdef"[at..at + 1], settings[at])),
  }
}

test "a sticky switch is only written where its setting changes" {
  job = job_of([[], [c], [c], [Setting.text("-x", "ada")], [Setting.on("-s")], []])
  expect lines(cc, job) == ["cc a -x c b c -x ada d -x none -s e -S f"]
}

test "a split restates what's in force, and needs no reset" {
  job = job_of([[c], [c], [c], [], []])
  expect lines(cc, job, Limit.bytes(12)) == ["cc -x c a b", "cc -x c c", "cc d e"]
}

test "an operand can turn off a sticky setting of the job's" {
  job = Job { ..job_of([[], [Setting.off("-x")], []]), settings: [c] }
  expect lines(cc, job) == ["cc -x c a -x none b -x c c"]
}

test "a switch with no reset is undone by a new invocation" {
  job = job_of([[], [Setting.text("-C", "/p")], [Setting.text("-C", "/q")], []])
  expect lines(cc, job) == ["cc a -C /p b -C /q c", "cc d"]
  expect lines(cc, Job { ..job, is_indivisible: true }) fails :needs_split(3, :setting("-C"))
}

fn lists_of(option: Str) -> Job {
  job_of([
    [Setting.list(option, ["1"])],
    [Setting.list(option, ["1", "2"])],
    [Setting.list(option, ["2"])],
  ])
}

test "a sticky list grows in place, and starts again to lose a value" {
  expect lines(cc, lists_of("-e")) == ["cc -e1 a -e2 b -E -e2 c"]
  expect lines(cc, lists_of("-k")) == ["cc -k1 a -k2 b", "cc -k2 c"]
}

test "an option for the next operand is repeated, and stays beside it" {
  job = job_of([[Setting.on("-n"), c], [Setting.on("-n"), c], [c]])
  expect lines(cc, job) == ["cc -x c -n a -n b c"]
  expect lines(cc, job, Limit.bytes(16)) == ["cc -x c -n a", "cc -x c -n b c"]
}

test "the marker waits for an operand that needs it, and no switch follows it" {
  job = Job {
    operands: [
      Operand.literal("a"),
      Operand.literal("-b", [c]),
      Operand.literal("-c", [c]),
      Operand.literal("d"),
      Operand.literal("e", [c]),
      Operand.literal("-f", [c]),
    ],
  }

  expect lines(cc, job) == ["cc a -x c -- -b -c", "cc d -x c e -- -f"]
  expect lines(cc, Job { ..job, is_indivisible: true }) fails :needs_split(3, :marker)
}

test "a path gets its prefix where the marker could cost a split" {
  job = Job { operands: [Operand.path("-a"), Operand.path("b", [c])] }
  expect lines(cc, job) == ["cc ./-a -x c b"]
  expect lines(Tool { ..cc, path_prefix: none }, job) == ["cc -- -a", "cc -x c b"]
}

test "a value can't spell another option's reset" {
  tool = Tool {
    ..cc,
    options: cc.options + [Option { name: "-", takes: :text, spelling: :joined }],
  }

  job = Job { settings: [Setting.text("-", "S")], operands: paths(["a"]) }
  expect lines(tool, job) fails :bad_setting(none, "-", :would_be_misread)
}

fn with_reset(reset: List<Text>) -> List<Text> {
  option = Option { name: "-z", scope: :sticky(reset) }
  lines(Tool { ..cc, options: cc.options + [option] }, Job { operands: [] })
}

test "a reset has to be a switch that only resets its own option" {
  expect with_reset([]) fails :bad_tool("-z", :empty_reset)
  expect with_reset(["-z"]) fails :bad_tool("-z", :used_twice)
  expect with_reset(["-S"]) fails :bad_tool("-S", :used_twice)
  expect with_reset(["-x", "none"]) fails :bad_tool("-x", :used_twice)
  expect with_reset(["-z", "off"]) fails :bad_tool("-z", :used_twice)
  expect with_reset(["+z"]) fails :bad_tool("+z", :no_option_prefix)
  expect with_reset(["-Z", "\0"]) fails :bad_tool("\0", :would_be_misread)
}

test "a reset can't be a switch that would swallow the operand after it" {
  tool = Tool { ..cc, options: [Option { name: "-x", takes: :text, scope: :sticky(["-x"]) }] }
  expect lines(tool, Job { operands: [] }) fails :bad_tool("-x", :used_twice)
}

const ld = Tool {
  command: ["ld"],
  options: [
    Option { name: "-l", takes: :list, spelling: :joined, scope: :after_operands },
    Option { name: "-w", scope: :bracketed(["-W"]) },
  ],
}

test "a bracketed option is reset after the last operand, within the limit" {
  whole = Setting.on("-w")
  job = Job { ..job_of([[whole], [], [whole]]), settings: [Setting.list("-l", ["m"])] }
  expect lines(ld, job, Limit.bytes(25)) == ["ld -w a -W b -w c -W -lm"]
  expect lines(ld, job, Limit.bytes(24)) == ["ld -w a -W b -lm", "ld -w c -W -lm"]
  expect lines(ld, job, Limit.bytes(14)) fails :too_long(0)
}

test "a bracketed option couldn't be reset after a marker" {
  tool = Tool { ..ld, options: ld.options[1..], operands: :after_marker("--") }
  expect lines(tool, Job { operands: [] }) fails :bad_tool("-w", :follows_marker)
}

test "an item of a list can't spell the list's reset" {
  tool = Tool {
    ..cc,
    options: [Option { name: "-e", takes: :list, scope: :sticky(["-e", "none"]) }],
  }

  job = job_of([[Setting.list("-e", ["1", "none"])]])
  expect lines(tool, job) fails :bad_setting(some(0), "-e", :would_be_misread)
}

// Plans a, b and c for a tool whose -a has this reset. Only b is without -a.
fn around_reset(reset: List<Text>, style: OperandStyle = :after_marker("--")) -> List<Text> {
  options = [
    Option { name: "-O", takes: :text, spelling: :joined },
    Option { name: "--std", takes: :text, spelling: :equals },
    Option { name: "-a", scope: :sticky(reset) },
    Option { name: "-s", scope: :sticky(["-S", "-T"]) },
  ]
  job = job_of([[Setting.on("-a")], [], [Setting.on("-a")]])
  lines(Tool { command: ["cc"], options, operands: style }, job)
}

test "no later word of a reset can be another switch" {
  word = each("--", "-O", "-a", "-s", "-S", "-T")
  expect around_reset(["-A", word]) fails :bad_tool(named, :used_twice) and named == word
}

test "no word of a reset can be another switch with a value" {
  expect around_reset(each(["-Ox"], ["-A", "-Ox"])) fails :bad_tool("-Ox", :used_twice)
  expect around_reset(["--std=c"]) fails :bad_tool("--std=c", :used_twice)
  expect around_reset(["-ix"], :introduced_by("-i", :joined)) fails :bad_tool("-ix", :used_twice)
  expect around_reset(["-i=x"], :escaped_by("-i", :equals)) fails :bad_tool("-i=x", :used_twice)
}

test "a reset can have switches and values of its own" {
  reset: List<Text> = each(["-A", "off"], ["-A", "-"], ["-A", "-B", "-A", "-C"], ["--stdc"])
  expect around_reset(reset) == ["cc -a a {reset.join(" ")} b -a c"]
}

test "a reset can begin with another switch if its own option does" {
  options = [
    Option { name: "-W", takes: :list, spelling: :joined },
    Option { name: "-Wl,-Bstatic", scope: :sticky(["-Wl,-Bdynamic"]) },
  ]
  job = Job {
    ..job_of([[Setting.on("-Wl,-Bstatic")], []]),
    settings: [Setting.list("-W", ["all"])],
  }

  expect lines(Tool { ..cc, options }, job) == ["cc -Wall -Wl,-Bstatic a -Wl,-Bdynamic b"]
}

test "a reset can begin with the option for operands if its own option does" {
  options = [Option { name: "-inline", scope: :sticky(["-inline-off"]) }]
  tool = Tool { ..cc, options, operands: :introduced_by("-i", :joined) }
  expect lines(tool, job_of([[Setting.on("-inline")], []])) == ["cc -inline -ia -inline-off -ib"]
}

fn with_own_reset(name: Str, spelling: Spelling, reset: List<Text>) -> List<Text> {
  option = Option { name, takes: :text, spelling, scope: :sticky(reset) }
  lines(Tool { ..cc, options: [option] }, job_of([[Setting.text(name, "c")], []]))
}

test "a reset by the option's own value can't add an operand, or swallow one" {
  expect with_own_reset("-x", :separate, ["-x", "--"]) == ["cc -x c a -x -- b"]
  expect with_own_reset("-x", :joined, ["-xnone"]) == ["cc -xc a -xnone b"]
  expect with_own_reset("-x", :separate, ["-x", "none", "z"]) fails :bad_tool(
    "z",
    :no_option_prefix,
  )
  expect with_own_reset("-x", :joined, ["-xnone", "z"]) fails :bad_tool("z", :no_option_prefix)
  expect with_own_reset("-x", :separate, ["-X", "-x"]) fails :bad_tool("-x", :used_twice)
  expect with_own_reset("-", :joined, ["-", "none"]) fails :bad_tool("-", :used_twice)
}

test "a value can't spell a later word of another option's reset" {
  options = [
    Option { name: "-", takes: :text, spelling: :joined },
    Option { name: "-s", scope: :sticky(["-S", "-T"]) },
  ]
  job = Job { settings: [Setting.text("-", "T")], operands: paths(["a"]) }
  expect lines(Tool { ..cc, options }, job) fails :bad_setting(none, "-", :would_be_misread)
}

test "an item of a list can't be a value in the list's reset, however that's written" {
  reset: List<Text> = each(["-e", "none"], ["-enone", "-F"], ["-F", "-e", "none"])
  option = Option { name: "-e", takes: :list, spelling: :joined, scope: :sticky(reset) }
  tool = Tool { ..cc, options: [option] }
  expect lines(tool, job_of([[Setting.list("-e", ["1", "2"])]])) == ["cc -e1 -e2 a"]

  job = job_of([[Setting.list("-e", ["1", "none"])]])
  expect lines(tool, job) fails :bad_setting(some(0), "-e", :would_be_misread)
}

test "a trailing operand doesn't get the last operand's setting, wherever the work is split" {
  job = Job { ..job_of([[c], []]), trailing: [Operand.path("lib.a")] }
  expect lines(cc, job) == ["cc -x c a -x none b lib.a"]
  expect lines(cc, job, Limit.bytes(24)) == ["cc -x c a -x none lib.a", "cc b lib.a"]
}

test "a setting that can't be reset before the trailing operands is refused" {
  job = Job { ..job_of([[], [Setting.text("-C", "/p")]]), trailing: [Operand.path("z")] }
  expect lines(cc, job) fails :stays_on(1, "-C")
  expect lines(cc, Job { ..job, settings: [Setting.list("-k", ["1"])] }) fails :stays_on(0, "-k")

  expect lines(cc, Job { ..job, operands: [Operand.literal("-a", [c])] }) fails :stays_on(0, "-x")
  operands = [Operand.path("-a", [c]), Operand.literal("-b", [Setting.on("-n")])]
  expect lines(cc, Job { ..job, operands }) == ["cc -x c ./-a -x none -n -- -b z"]
}

test "an item can't be the value of a reset that's spelled another way than the list is" {
  option = Option { name: "--skip", takes: :list, scope: :sticky(["--skip=none"]) }
  job = job_of([[Setting.list("--skip", ["p", "none"])]])
  expect lines(Tool { ..cc, options: [option] }, job) fails :bad_setting(
    some(0),
    "--skip",
    :would_be_misread,
  )
}
