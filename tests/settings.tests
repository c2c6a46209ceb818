import arglist { Job, Limit, Operand, Option, Setting, Tool }
import ./helpers { lines, paths }

const cc = Tool {
  command: ["cc"],
  options: [
    Option { name: "-l", takes: :list, spelling: :joined, scope: :after_operands },
    Option { name: "-c" },
    Option { name: "-O", takes: :integer(0, 3), spelling: :joined },
    Option { name: "--std", takes: :one_of(["c99", "c11"]), spelling: :equals },
    Option { name: "--sysroot", takes: :text, spelling: :equals },
    Option { name: "-o", takes: :text },
    Option { name: "-W", takes: :list, spelling: :joined },
    Option { name: "-Wl,", takes: :text, spelling: :joined },
    Option { name: "-Werror" },
  ],
}

fn with_settings(settings: List<Setting>) -> List<Text> {
  lines(cc, Job { settings, operands: paths(["a"]) })
}

test "options are spelled and ordered as the tool describes them" {
  settings = [
    Setting.text("-o", "-out"),
    Setting.list("-l", ["m", "z"]),
    Setting.text("--std", "c11"),
    Setting.integer("-O", 3),
    Setting.on("-c"),
  ]
  expect with_settings(settings) == ["cc -c -O3 --std=c11 -o -out a -lm -lz"]
}

test "an option that's off, or an empty list, isn't written" {
  expect with_settings([Setting.off("-c"), Setting.off("-O"), Setting.list("-l", [])]) == ["cc a"]
}

test "options are repeated after a split, and count against the limit" {
  job = Job { settings: [Setting.on("-c"), Setting.list("-l", ["m"])], operands: paths(["a", "b"]) }
  expect lines(cc, job, Limit.bytes(14)) == ["cc -c a b -lm"]
  expect lines(cc, job, Limit.bytes(13)) == ["cc -c a -lm", "cc -c b -lm"]
  expect lines(cc, job, Limit.bytes(11)) fails :too_long(0)
}

test "operands that differ in an option of the whole invocation don't share one" {
  job = Job {
    settings: [Setting.integer("-O", 2)],
    operands: [
      Operand.path("a"),
      Operand.path("b", [Setting.integer("-O", 2)]),
      Operand.path("c", [Setting.off("-O")]),
      Operand.path("d"),
      Operand.path("e", [Setting.list("-l", ["m"])]),
    ],
  }

  expect lines(cc, job) == ["cc -O2 a b", "cc c", "cc -O2 d", "cc -O2 e -lm"]
  expect lines(cc, Job { ..job, is_indivisible: true }) fails :needs_split(2, :setting("-O"))
}

test "a setting has to suit its option" {
  expect with_settings([Setting.on("-g")]) fails :bad_setting(none, "-g", :unknown_option)
  expect with_settings([Setting.on("-o")]) fails :bad_setting(none, "-o", :wrong_type)
  expect with_settings([Setting.text("-O", "2")]) fails :bad_setting(none, "-O", :wrong_type)
  expect with_settings([Setting.integer("-O", each(-1, 4))]) fails :bad_setting(
    none,
    "-O",
    :not_allowed,
  )
  expect with_settings([Setting.text("--std", "c")]) fails :bad_setting(none, "--std", :not_allowed)

  twice = Operand.path("b", [Setting.on("-c"), Setting.off("-c")])
  job = Job { operands: [Operand.path("a"), twice] }
  expect lines(cc, job) fails :bad_setting(some(1), "-c", :given_twice)
}

test "a value can't swallow the next argument, spell another option or hold a NUL" {
  bad = Setting.list("-W", ["all", each("", "l,-s", "error", "a\0")])
  expect with_settings([bad]) fails :bad_setting(none, "-W", :would_be_misread)

  good = [
    Setting.text("--sysroot", ""),
    Setting.list("-W", ["error=x"]),
    Setting.text("-Wl,", "-s"),
  ]
  expect with_settings(good) == ["cc --sysroot= -Werror=x -Wl,-s a"]
}

test "a longer switch only captures a value that's attached as its own would be" {
  tool = Tool {
    command: ["cc"],
    options: [
      Option { name: "-f", takes: :list, spelling: :joined },
      Option { name: "-fuse", takes: :text, spelling: :equals },
      Option { name: "-file", takes: :text },
    ],
  }

  good = Job { settings: [Setting.list("-f", ["user", "ilex"])], operands: paths(["a"]) }
  expect lines(tool, good) == ["cc -fuser -filex a"]

  bad = Job { ..good, settings: [Setting.list("-f", [each("use=x", "ile")])] }
  expect lines(tool, bad) fails :bad_setting(none, "-f", :would_be_misread)
}

test "a value can't spell the marker" {
  tool = Tool {
    command: ["head"],
    options: [Option { name: "-", takes: :text, spelling: :joined }],
    operands: :after_marker("--"),
  }

  job = Job { settings: [Setting.text("-", "-")], operands: paths(["a"]) }
  expect lines(tool, job) fails :bad_setting(none, "-", :would_be_misread)
}

test "options that can't be told from operands or from each other are refused" {
  job = Job { operands: [] }
  twice = Tool { ..cc, options: [Option { name: "-c" }, Option { name: "-c", takes: :text }] }
  expect lines(twice, job) fails :bad_tool("-c", :used_twice)
  expect lines(Tool { ..cc, operands: :escaped_by("-o", :separate) }, job) fails :bad_tool(
    "-o",
    :used_twice,
  )
  expect lines(Tool { ..cc, options: [Option { name: "+x" }] }, job) fails :bad_tool(
    "+x",
    :no_option_prefix,
  )
  expect lines(Tool { ..cc, operands: :after_marker("--") }, job) fails :bad_tool(
    "-l",
    :follows_marker,
  )
}

test "a value can't spell the option for operands, which would add one" {
  tool = Tool {
    command: ["tar"],
    options: [Option { name: "-", takes: :text, spelling: :joined }],
    operands: each(:escaped_by("--add", :equals), :introduced_by("--add", :joined)),
  }

  job = Job { settings: [Setting.text("-", each("-add", "-add=b"))], operands: paths(["a"]) }
  expect lines(tool, job) fails :bad_setting(none, "-", :would_be_misread)
}

test "a value after an equals sign can't spell another switch either" {
  options = [
    Option { name: "--color", takes: :text, spelling: :equals },
    Option { name: "--color=no" },
  ]
  job = Job { settings: [Setting.text("--color", "no")], operands: paths(["a"]) }
  expect lines(Tool { ..cc, options }, job) fails :bad_setting(none, "--color", :would_be_misread)
}
