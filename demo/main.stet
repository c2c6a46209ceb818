// Plans a compile and a link with gcc, under limits that are small enough to show what happens.

import arglist { FileSupport, Job, Limit, Operand, Option, Setting, Tool }

const gcc = Tool {
  command: ["gcc"],
  options: [
    Option { name: "-c" },
    Option { name: "-O", takes: :integer(0, 3), spelling: :joined },
    Option { name: "-o", takes: :text },
    Option { name: "-x", takes: :one_of(["c", "c++"]), scope: :sticky(["-x", "none"]) },
    Option { name: "-Wl,--whole-archive", scope: :bracketed(["-Wl,--no-whole-archive"]) },
    Option { name: "-l", takes: :list, spelling: :joined, scope: :after_operands },
  ],
  argument_files: FileSupport { syntax: :gnu, expands_base_names: true },
}

fn show(title: Str, job: Job, limit: Limit) {
  Console.print(title)
  planned = arglist.plan(gcc, job, limit) catch refusal {
    Console.print("  refused: {refusal}")
    return
  }

  for invocation in planned {
    span = invocation.operands
    Console.print("  operands {span.from}..{span.to}: {invocation.arguments.join(" ")}")
    for file in invocation.files {
      Console.print("    {file.path} holds: {file.contents.lines().join(" ")}")
    }
  }
}

fn main() {
  as_c = Setting.text("-x", "c")
  compile = Job {
    settings: [Setting.on("-c"), Setting.integer("-O", 2)],
    operands: [
      Operand.path("main.c"),
      Operand.path("lexer.inc", [as_c]),
      Operand.path("parser.inc", [as_c]),
      Operand.path("-odd.c"),
      Operand.path("debug.c", [Setting.integer("-O", 0)]),
    ],
  }

  show("Compiling:", compile, Limit.bytes(1000))
  show("Compiling in 40 bytes:", compile, Limit.bytes(40))

  link = Job {
    settings: [Setting.text("-o", "my app"), Setting.list("-l", ["m"])],
    operands: [
      Operand.path("main.o"),
      Operand.path("plugins.a", [Setting.on("-Wl,--whole-archive")]),
    ],
    is_indivisible: true,
  }

  show("Linking in 40 bytes:", link, Limit.bytes(40))
  show("Linking in 40 bytes, with a file:", Job { ..link, file_stem: "link" }, Limit.bytes(40))
}
