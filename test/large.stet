// Plans jobs of a million operands, in shapes that would take hours if any step were quadratic.

import arglist { FileSupport, Job, Limit, ListSupport, Operand, Option, Setting, Tool }

const count = 1_000_000

fn compiler() -> Tool {
  options = [
    Option { name: "-I", takes: :list, spelling: :joined },
    Option { name: "-x", takes: :text, scope: :sticky(["-x", "none"]) },
    Option { name: "--label", takes: :integer(0, count), spelling: :equals, scope: :next_operand },
    Option { name: "-w", scope: :bracketed(["-W"]) },
  ]
  unused = List.filled_by(50, number => Option { name: "--unused-{number}" })
  Tool { command: ["cc"], options: options + unused, argument_files: FileSupport { syntax: :gnu } }
}

fn measure(title: Str, job: Job, limit: Limit, tool: Tool = compiler()) {
  start = Clock.monotonic()
  planned = arglist.plan(tool, job, limit)
  Console.print("{title}: {planned.size} invocations in {(Clock.monotonic() - start).ms()} ms")

  texts = planned.flat_map(one => one.arguments + one.files.map(file => file.contents))
  if texts.sum(text => text.count("src/")) != count {
    panic("{title}: an operand is lost or repeated")
  }
}

fn main() {
  plain = List.filled_by(count, number => Operand.path("src/{number}.c"))
  measure("plain", Job { operands: plain }, Limit.linux(2_000_000))
  measure("one at a time", Job { operands: plain }, Limit.bytes(16))

  // Each name begins as the stem's files do, so all of it has to be compared.
  wary = Tool {
    ..compiler(),
    always_prefixes_paths: true,
    argument_files: FileSupport { syntax: :gnu, expands_base_names: true },
  }

  near_misses = List.filled_by(count, number => Operand.path("all.{number}.src/x.args"))
  measure(
    "prefixed and checked",
    Job { operands: near_misses, file_stem: "all" },
    Limit.windows(),
    wary,
  )

  includes = Setting.list("-I", List.filled_by(5_000, number => "include/{number}"))
  varied = List.filled_by(count, number => {
    language = if number % 3 == 0 { Setting.off("-x") } else { Setting.text("-x", "c") }
    Operand.path("src/{number} é.c", [language, Setting.integer("--label", number)])
  })

  job = Job { settings: [includes, Setting.on("-w")], operands: varied }
  measure("with settings", job, Limit.linux(2_000_000))
  measure("in a file", Job { ..job, is_indivisible: true, file_stem: "all" }, Limit.windows())

  own = [Setting.text("-x", "ada"), Setting.on("-w"), Setting.integer("--label", 0)]
  framed = Job {
    ..job,
    leading: [Operand.path("head", own)],
    trailing: [Operand.path("tail", own)],
  }

  measure("between fixed operands", framed, Limit.linux(2_000_000))
  measure("in a file between fixed operands", Job { ..framed, file_stem: "all" }, Limit.windows())

  support = ListSupport {
    name: "-T",
    ending: :line_feed,
    special_beginnings: ["-"],
    kind: :positional,
  }

  positional = Tool { ..compiler(), argument_files: none, operand_lists: support }
  languages = List.filled_by(count, number => {
    Operand.path("src/{number}.c", [Setting.text("-x", "language {number / 10}")])
  })

  measure(
    "in many lists",
    Job { operands: languages, file_stem: "all" },
    Limit.windows(),
    positional,
  )

  sole = Tool { command: ["sort"], operand_lists: ListSupport { ..support, kind: :sole } }
  measure(
    "in one list",
    Job { operands: plain, is_indivisible: true, file_stem: "all" },
    Limit.windows(),
    sole,
  )

  padded = List.filled_by(
    count,
    number => Operand.path("src/{number}{if number % 5 == 0 { " " } else { ".c" }}"),
  )
  measure("in and out of lists", Job { operands: padded, file_stem: "all" }, Limit.bytes(30), sole)
}
