// How options that stay in force are written between operands.

import arglist { Job, Limit, Operand, Option, Setting, Tool }
import ./fixtures { sticky_cc }
import ./helpers { job_of, lines }

const as_c = Setting.text("-x", "c")

test "a sticky switch is only written where its setting changes" {
  job = job_of([[], [as_c], [as_c], [Setting.text("-x", "ada")], [Setting.on("-s")], []])
  expect lines(sticky_cc, job) == ["cc a -x c b c -x ada d -x none -s e -S f"]
}

test "a split restates what's in force, and needs no reset" {
  job = job_of([[as_c], [as_c], [as_c], [], []])
  expect lines(sticky_cc, job, Limit.bytes(12)) == ["cc -x c a b", "cc -x c c", "cc d e"]
}

test "an operand can turn off a sticky setting of the job's" {
  job = Job { ..job_of([[], [Setting.off("-x")], []]), settings: [as_c] }
  expect lines(sticky_cc, job) == ["cc -x c a -x none b -x c c"]
}

test "a switch with no reset is undone by a new invocation" {
  job = job_of([[], [Setting.text("-C", "/p")], [Setting.text("-C", "/q")], []])
  expect lines(sticky_cc, job) == ["cc a -C /p b -C /q c", "cc d"]
  expect lines(sticky_cc, Job { ..job, is_indivisible: true }) fails :needs_split(3, :setting("-C"))
}

test "of two settings that would split a job, the refusal names the one that's declared first" {
  options = [
    Option { name: "-a", scope: each(:one_way, :invocation) },
    Option { name: "-b", scope: each(:one_way, :invocation) },
  ]
  settings: List<Setting> =
    each([Setting.on("-a"), Setting.on("-b")], [Setting.on("-b"), Setting.on("-a")])
  job = Job { ..job_of([settings, []]), is_indivisible: true }
  expect lines(Tool { command: ["t"], options }, job) fails :needs_split(1, :setting("-a"))
}

fn lists_of(option: Str) -> Job {
  job_of([
    [Setting.list(option, ["1"])],
    [Setting.list(option, ["1", "2"])],
    [Setting.list(option, ["2"])],
  ])
}

test "a sticky list grows in place, and starts again to lose a value" {
  expect lines(sticky_cc, lists_of("-e")) == ["cc -e1 a -e2 b -E -e2 c"]
  expect lines(sticky_cc, lists_of("-k")) == ["cc -k1 a -k2 b", "cc -k2 c"]
}

test "an option for the next operand is repeated, and stays beside it" {
  job = job_of([[Setting.on("-n"), as_c], [Setting.on("-n"), as_c], [as_c]])
  expect lines(sticky_cc, job) == ["cc -x c -n a -n b c"]
  expect lines(sticky_cc, job, Limit.bytes(16)) == ["cc -x c -n a", "cc -x c -n b c"]
}

test "the marker waits for an operand that needs it, and no switch follows it" {
  job = Job {
    operands: [
      Operand.literal("a"),
      Operand.literal("-b", [as_c]),
      Operand.literal("-c", [as_c]),
      Operand.literal("d"),
      Operand.literal("e", [as_c]),
      Operand.literal("-f", [as_c]),
    ],
  }

  expect lines(sticky_cc, job) == ["cc a -x c -- -b -c", "cc d -x c e -- -f"]
  expect lines(sticky_cc, Job { ..job, is_indivisible: true }) fails :needs_split(3, :marker)
}

test "a path gets its prefix where the marker could cost a split" {
  job = Job { operands: [Operand.path("-a"), Operand.path("b", [as_c])] }
  expect lines(sticky_cc, job) == ["cc ./-a -x c b"]
  expect lines(Tool { ..sticky_cc, path_prefix: none }, job) == ["cc -- -a", "cc -x c b"]
}

const ld = Tool {
  command: ["ld"],
  options: [
    Option { name: "-l", takes: :list, spelling: :joined, scope: :after_operands },
    Option { name: "-w", scope: :bracketed(["-W"]) },
  ],
}

test "a bracketed option is reset after the last operand, within the limit" {
  whole = Setting.on("-w")
  job = Job { ..job_of([[whole], [], [whole]]), settings: [Setting.list("-l", ["m"])] }
  expect lines(ld, job, Limit.bytes(25)) == ["ld -w a -W b -w c -W -lm"]
  expect lines(ld, job, Limit.bytes(24)) == ["ld -w a -W b -lm", "ld -w c -W -lm"]
  expect lines(ld, job, Limit.bytes(14)) fails :too_long(0)
}

test "a bracketed option couldn't be reset after a marker" {
  tool = Tool { ..ld, options: ld.options[1..], operands: :after_marker("--") }
  expect lines(tool, Job { operands: [] }) fails :bad_tool("-w", :follows_marker)
}

test "a trailing operand doesn't get the last operand's setting, wherever the work is split" {
  job = Job { ..job_of([[as_c], []]), trailing: [Operand.path("lib.a")] }
  expect lines(sticky_cc, job) == ["cc -x c a -x none b lib.a"]
  expect lines(sticky_cc, job, Limit.bytes(24)) == ["cc -x c a -x none lib.a", "cc b lib.a"]
}

test "a setting that can't be reset before the trailing operands is refused" {
  job = Job { ..job_of([[], [Setting.text("-C", "/p")]]), trailing: [Operand.path("z")] }
  expect lines(sticky_cc, job) fails :stays_on(1, "-C")
  expect lines(sticky_cc, Job { ..job, settings: [Setting.list("-k", ["1"])] }) fails :stays_on(
    0,
    "-k",
  )

  expect lines(sticky_cc, Job { ..job, operands: [Operand.literal("-a", [as_c])] }) fails :stays_on(
    0,
    "-x",
  )
  operands = [Operand.path("-a", [as_c]), Operand.literal("-b", [Setting.on("-n")])]
  expect lines(sticky_cc, Job { ..job, operands }) == ["cc -x c ./-a -x none -n -- -b z"]
}
